// The guide: every source in walking order, with what's known of it today.
import time
import server/backend { Now }
import ../share/markers { Unit }
import ../share/stops { Stop }
import ../share/water
import ./sources { ListedSource }
import ./state { State }
import ./trail { TrailDetails }

pub data Guide { trail: TrailDetails, today: time.Date, stops: List<Stop> }

// Gives none until the trail has a source. It's the same for everyone, so the server works it out
// once for all the pages that are open.
export query whole(now: Now, db: State) -> Guide? by anyone {
  stops = sources.in_guide(db).map(source => stop_at(db, source))
  if stops.is_empty() { return none }
  Guide { trail: try trail.details_of(db), today: db.today(now), stops }
}

pub data SourcePage {
  stop: Stop,
  description: Text,
  is_retired: Bool,
  unit: Unit,
  today: time.Date,
}

export query source(now: Now, db: State, id: Text) -> SourcePage by anyone {
  found = sources.find(db, id)
  SourcePage {
    stop: stop_at(db, found),
    description: found.details.description,
    is_retired: found.is_retired,
    unit: db.trail?.unit else panic("every source is on the trail"),
    today: db.today(now),
  }
}

fn stop_at(db: State, listed: ListedSource) -> Stop {
  sources.SourceDetails { name, marker, kind, .. } = listed.details
  Stop { id: listed.id, name, marker, kind, latest: water.latest(db.sightings(listed.id)) }
}
