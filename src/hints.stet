// Finding a hint for a source that nobody has seen lately.
import time
import ../share/evidence
import ../share/markers { Distance }
import ../share/stops { Hint, Stop }
import ../share/weeks { Weeks }

// A source with its history. Its stop has no hint, so one hint can't lead to another.
pub data Watched { stop: Stop, weeks: Weeks }

// Gives the hint from the nearest source that can give one.
pub fn hint_for(this: Watched, everyone: [Watched], today: time.Date) -> Hint? {
  claim is_best(result, this, everyone, today)

  if this.stop.status(today) is not :unsure { return none }
  everyone.filter_map(other => hint_from(other, this, today)).min_by(hint => hint.distance)
}

fn hint_from(other: Watched, this: Watched, today: time.Date) -> Hint? {
  if other.stop.status(today) is not :flowing { return none }
  found = evidence.compare(this.weeks, other.weeks, today)
  if found.verdict() is not :dries_sooner { return none }
  Hint {
    source_id: other.stop.id,
    name: other.stop.name,
    distance: distance_between(this.stop, other.stop),
    flowing_on: (try other.stop.latest).day,
    evidence: found,
  }
}

pub fn distance_between(first: Stop, second: Stop) -> Distance {
  (first.marker - second.marker).abs()
}

// There's a hint just if some source may vouch for this one, and it tells of the nearest that may.
pub spec fn is_best(offered: Hint?, this: Watched, everyone: [Watched], today: time.Date) -> Bool {
  if offered is some(hint) {
    (any other in everyone {
      may_vouch(other, this, today) and tells_of(hint, other, this, today)
    })
      and every other in everyone {
        if may_vouch(other, this, today) {
          hint.distance <= (other.stop.marker - this.stop.marker).abs()
        }
      }
  } else {
    every other in everyone { not may_vouch(other, this, today) }
  }
}

// This source has no recent report, and the other, which dries up sooner, was just seen flowing.
pub spec fn may_vouch(other: Watched, this: Watched, today: time.Date) -> Bool {
  not (this.stop.latest is some(own) and today.day_number() - own.day.day_number() <= 7)
    and other.stop.latest is some(theirs)
    and theirs.flow == :flowing
    and today.day_number() - theirs.day.day_number() <= 7
    and evidence.compare(this.weeks, other.weeks, today).verdict() == :dries_sooner
}

// All that the hint shows is true of this other source.
spec fn tells_of(hint: Hint, other: Watched, this: Watched, today: time.Date) -> Bool {
  hint.source_id == other.stop.id
    and hint.name == other.stop.name
    and hint.distance == (other.stop.marker - this.stop.marker).abs()
    and hint.flowing_on == other.stop.latest?.day
    and hint.evidence == evidence.compare(this.weeks, other.weeks, today)
}
