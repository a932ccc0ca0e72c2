// The guide: every source in walking order, with what's known of it today.
import time
import server/backend { Now }
import ../share/markers { Unit }
import ../share/stops { Stop }
import ../share/water
import ../share/weeks
import ./comparisons { Comparison }
import ./hints { Watched }
import ./sources { ListedSource }
import ./state { State }
import ./trail { TrailDetails }

pub data Guide { trail: TrailDetails, today: time.Date, stops: List<Stop> }

// Gives none until the trail has a source. It's the same for everyone, so the server works it out
// once for all the pages that are open.
export query whole(now: Now, db: State) -> Guide? by anyone {
  (today, everyone) = (db.today(now), watch_all(db))
  if everyone.is_empty() { return none }
  stops = everyone.map(it => with_hint(it, everyone, today))
  Guide { trail: try trail.details_of(db), today, stops }
}

pub data SourcePage {
  stop: Stop,
  is_retired: Bool,
  comparisons: List<Comparison>,
  unit: Unit,
  today: time.Date,
}

export query source(now: Now, db: State, id: Text) -> SourcePage by anyone {
  (found, today) = (sources.find(db, id), db.today(now))
  this = watch(db, found)
  others = if found.is_retired { List<Watched>() } else { watch_all(db) }
  stop = with_hint(this, others, today)
  SourcePage {
    stop,
    is_retired: found.is_retired,
    comparisons: comparisons.nearest(this, others, stop.hint?.source_id, today),
    unit: db.trail?.unit else panic("every source is on the trail"),
    today,
  }
}

pub fn watch_all(db: State) -> List<Watched> { sources.in_guide(db).map(it => watch(db, it)) }

fn watch(db: State, listed: ListedSource) -> Watched {
  sources.SourceDetails { name, marker, kind, description } = listed.details
  sightings = db.sightings(listed.id)
  stop = Stop {
    id: listed.id,
    name,
    marker,
    kind,
    latest: water.latest(sightings),
    description,
    directions: db.directions_texts(listed.id),
  }

  Watched { stop, weeks: weeks.by_week(sightings) }
}

fn with_hint(this: Watched, everyone: [Watched], today: time.Date) -> Stop {
  Stop { ..this.stop, hint: hints.hint_for(this, everyone, today) }
}
