// The words that the server and the page both use for water.
import fields
import time

pub table SourceKind | label: Str {
  spring             | "Spring"
  creek              | "Creek"
  lake               | "Lake or pond"
  tank               | "Tank or trough"
  tap                | "Tap"
}

pub table Flow | label: Str {
  flowing      | "Flowing"
  dry          | "Dry"
}

pub type Note = Text where it.char_count() <= 500, "Keep this to 500 characters."

// The limit catches a year that's typed with two digits.
pub type ReportDay = time.Date where it.year >= 1950, "Check the year."

// What a report says, apart from who made it.
pub data Sighting { flow: Flow, day: ReportDay, note: Note }

pub Sighting is fields.Fields

// A sighting without its note, for work that needs all of a source's at once.
pub data Reading { flow: Flow, day: time.Date }

pub fn Sighting.reading(self) -> Reading { Reading { flow: @flow, day: @day } }

// Later readings rank higher. If two from one day disagree, it's safer to believe the dry one.
pub fn Reading.rank(self) -> (Int, Bool) { (@day.day_number(), @flow is :dry) }

// Gives the position of the latest. Of two that rank the same, that's the later in the list.
pub fn find_latest(readings: [Reading]) -> Int? {
  claim (result is none) == readings.is_empty()

  // No dry report is hidden behind a flowing one, unless that's from a later day.
  claim if result is some(at) {
    0 <= at < readings.size and every other in readings {
      other.day.day_number() <= readings[at].day.day_number()
        and (other.day.day_number() < readings[at].day.day_number()
          or other.flow == :flowing
          or readings[at].flow == :dry)
    }
  }

  var found: Int? = none
  for at, reading in readings {
    if not (found is some(best) and reading.rank() < readings[best].rank()) { found = at }
  }

  found
}

pub const recent_days = 7

pub fn is_recent(day: time.Date, today: time.Date) -> Bool {
  claim result == (today.day_number() - day.day_number() <= 7)

  today.day_number() - day.day_number() <= recent_days
}
