// A source's history beside its neighbors', so that a hiker can see why it has a hint, or hasn't.
import time
import ../share/evidence { Evidence }
import ../share/markers { Distance }
import ../share/water { Reading }
import ../share/weeks { WeekFlow }
import ./hints { Watched }

pub data SharedWeek { key monday: time.Date, this: WeekFlow, other: WeekFlow }

// `weeks` has the past weeks in which both were reported, from the earliest.
pub data Comparison {
  key source_id: Text,
  name: Text,
  distance: Distance,
  latest: Reading?,
  evidence: Evidence,
  weeks: List<SharedWeek>,
}

const most_shown = 6

// The nearest sources that share a week with this one. The one that gives its hint comes first,
// however far away it is.
pub fn nearest(
  this: Watched,
  everyone: [Watched],
  hint_from: Text?,
  today: time.Date,
) -> List<Comparison> {
  var found = everyone
    .filter_map(other => compare(this, other, today))
    .sorted_by(it => (it.source_id != hint_from, it.distance))
  found.truncate(most_shown)
  found
}

fn compare(this: Watched, other: Watched, today: time.Date) -> Comparison? {
  if other.stop.id == this.stop.id { return none }
  shared = this.weeks.filter_map((monday, flow) => {
    if monday >= today.monday() { return none }
    SharedWeek { monday, this: flow, other: try other.weeks.get(monday) }
  })

  if shared.is_empty() { return none }
  Comparison {
    source_id: other.stop.id,
    name: other.stop.name,
    distance: hints.distance_between(this.stop, other.stop),
    latest: other.stop.latest?.reading(),
    evidence: evidence.compare(this.weeks, other.weeks, today),
    weeks: shared.sorted_by(it => it.monday),
  }
}
