// A source as the guide shows it.
import time
import ./evidence { Evidence }
import ./markers { Distance, Marker }
import ./water { Sighting, SourceKind }

pub data Stop {
  key id: Text,
  name: Text,
  marker: Marker,
  kind: SourceKind,
  latest: Sighting?,
  hint: Hint? = none,
  description: Text = "",  // The steward's own.
  directions: NewestDirections = NewestDirections {},
}

// The hikers' two newest, with the newer first, and how many there are in all.
pub data NewestDirections { texts: List<Text> = [], total: Int = 0 }

// Says that another source, which has dried up sooner in the past, was recently seen flowing.
pub data Hint {
  source_id: Text,
  name: Text,
  distance: Distance,
  flowing_on: time.Date,
  evidence: Evidence,
}

// What's known of a source today. It's `unsure` if the latest report is old, or there's none,
// even if there's a hint.
pub type Status = flowing | dry | unsure

pub fn Stop.status(self, today: time.Date) -> Status {
  sighting = @latest else return :unsure
  if not water.is_recent(sighting.day, today) { return :unsure }
  if sighting.flow is :flowing { :flowing } else { :dry }
}
