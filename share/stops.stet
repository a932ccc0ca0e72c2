// A source as the guide shows it.
import time
import ./markers { Marker }
import ./water { Sighting, SourceKind }

pub data Stop { key id: Text, name: Text, marker: Marker, kind: SourceKind, latest: Sighting? }

// What's known of a source today. It's `unsure` if the latest report is old, or there's none.
pub type Status = flowing | dry | unsure

pub fn status_of(latest: Sighting?, today: time.Date) -> Status {
  sighting = latest else return :unsure
  if not water.is_recent(sighting.day, today) { return :unsure }
  if sighting.flow is :flowing { :flowing } else { :dry }
}

pub fn Stop.status(self, today: time.Date) -> Status { status_of(@latest, today) }
