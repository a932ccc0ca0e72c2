// Places along the trail.
import ./given_numbers { PlainNumber }

// A length of trail, in the trail's own unit.
pub type Distance = Decimal(1)

// How far a place is from the start of the trail.
pub type Marker = Distance where 0 <= it <= 99_999, "Enter a number from 0 to 99,999, such as 12.5."

pub fn as_marker(number: PlainNumber) -> Marker { Distance.units(number.units) }
pub fn read_marker(text: Str) -> Marker? { as_marker(try given_numbers.read_plain(text)) }

pub table Unit | short: Str | marker_word: Str {
  miles        | "mi"       | "Mile"
  kilometers   | "km"       | "Km"
}

// As in "12.5 mi".
pub fn Unit.length(self, distance: Distance) -> Text { "{distance} {@short}" }

// As in "Mile 12.5".
pub fn Unit.place(self, marker: Distance) -> Text { "{@marker_word} {marker}" }

// As in "mile 12.5".
pub fn Unit.place_in_sentence(self, marker: Distance) -> Text { @place(marker).lower_ascii() }
