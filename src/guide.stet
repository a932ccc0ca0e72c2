// The guide: every source in walking order, with what's known of it today.
import time
import server/backend { Now }
import ../share/stops { Stop }
import ../share/water
import ./sources
import ./state { State }
import ./trail { TrailDetails }

pub data Guide { trail: TrailDetails, today: time.Date, stops: List<Stop> }

// Gives none until the trail has a source. It's the same for everyone, so the server works it out
// once for all the pages that are open.
export query whole(now: Now, db: State) -> Guide? by anyone {
  stops = sources.in_guide(db).map(source => Stop {
    id: source.id,
    name: source.details.name,
    marker: source.details.marker,
    kind: source.details.kind,
    latest: water.latest(db.sightings(source.id)),
  })

  if stops.is_empty() { return none }
  Guide { trail: try trail.details_of(db), today: db.today(now), stops }
}
