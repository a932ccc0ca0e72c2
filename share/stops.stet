// A source as the guide shows it.
import time
import ./evidence { Evidence }
import ./markers { Distance, Marker }
import ./water { Reading, Sighting, SourceKind }

pub data Stop {
  key id: Text,
  name: Text,
  marker: Marker,
  kind: SourceKind,
  latest: Sighting?,
  hint: Hint? = none,
  description: Text = "",  // The steward's own.
  directions: NewestDirections = NewestDirections {},
}

// The hikers' two newest, with the newer first, and how many there are in all.
pub data NewestDirections { texts: List<Text> = [], total: Int = 0 }

// Says that another source, which has dried up sooner in the past, was recently seen flowing.
pub data Hint {
  source_id: Text,
  name: Text,
  distance: Distance,
  flowing_on: time.Date,
  evidence: Evidence,
}

// What's known of a source today. It's `unsure` if the latest report is old, or there's none,
// even if there's a hint.
pub type Status = flowing | dry | unsure

pub fn status_of(latest: Reading?, today: time.Date) -> Status {
  reading = latest else return :unsure
  if not water.is_recent(reading.day, today) { return :unsure }
  if reading.flow is :flowing { :flowing } else { :dry }
}

pub fn Stop.status(self, today: time.Date) -> Status { status_of(@latest?.reading(), today) }

// The stop as it's shown on a day that may be later than the one when it was fetched.
pub fn Stop.aged_to(self, today: time.Date) -> Stop {
  claim result == Stop { ..self, hint: result.hint }
  claim if @hint is some(hint) and today.day_number() - hint.flowing_on.day_number() <= 7 {
    result.hint == hint
  } else {
    result.hint is none
  }

  if @hint is some(hint) and not water.is_recent(hint.flowing_on, today) {
    return Stop { ..self, hint: none }
  }

  self
}
