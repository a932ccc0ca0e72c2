// The words that the server and the page both use for water.
import fields
import time

pub table SourceKind | label: Str {
  spring             | "Spring"
  creek              | "Creek"
  lake               | "Lake or pond"
  tank               | "Tank or trough"
  tap                | "Tap"
}

pub table Flow | label: Str {
  flowing      | "Flowing"
  dry          | "Dry"
}

pub type Note = Text where it.char_count() <= 500, "Keep this to 500 characters."

// The limit catches a year that's typed with two digits.
pub type ReportDay = time.Date where it.year >= 1950, "Check the year."

// What a report says, apart from who made it.
pub data Sighting { flow: Flow, day: ReportDay, note: Note }

pub Sighting is fields.Fields

// Later sightings rank higher. If two from one day disagree, it's safer to believe the dry one.
pub fn Sighting.rank(self) -> (Int, Bool) { (@day.day_number(), @flow is :dry) }

// Of two that rank the same, this gives the one that comes later in the list.
pub fn latest(sightings: [Sighting]) -> Sighting? {
  claim (result is none) == sightings.is_empty()
  claim if result is some(chosen) { sightings.has(chosen) }

  // No dry report is hidden behind a flowing one, unless that's from a later day.
  claim if result is some(chosen) {
    every other in sightings {
      other.day.day_number() <= chosen.day.day_number()
        and (other.day.day_number() < chosen.day.day_number()
          or other.flow == :flowing
          or chosen.flow == :dry)
    }
  }

  var found: Sighting? = none
  for sighting in sightings {
    if not (found is some(best) and sighting.rank() < best.rank()) { found = sighting }
  }

  found
}

pub const recent_days = 7

pub fn is_recent(day: time.Date, today: time.Date) -> Bool {
  claim result == (today.day_number() - day.day_number() <= 7)

  today.day_number() - day.day_number() <= recent_days
}
