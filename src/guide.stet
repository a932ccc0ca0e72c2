// The guide: every source in walking order, with what's known of it today.
part saved_hints
part proofs/same_guide

import time
import server/backend { Now }
import ../share/evidence { Evidence }
import ../share/markers { Unit }
import ../share/stops { Hint, Stop }
import ../share/water { Flow, Sighting }
import ../share/weeks { Weeks }
import ./comparisons { Comparison }
import ./hints { Watched }
import ./sources { ListedSource }
import ./state { State }
import ./trail { TrailDetails }

pub data Guide { trail: TrailDetails, today: time.Date, stops: List<Stop> }

// Gives none until the trail has a source. It's the same for everyone, so the server works it out
// once for all the pages that are open.
export query whole(now: Now, db: State) -> Guide? by anyone {
  claim succeeds
    and (result is none) == (db.trail is none or every id: Text { not is_open(db, id) })
  claim if succeeds and result is some(guide) {
    guide.today == db.today(now) and guide.trail == trail.details_of(db)
  }

  claim if succeeds and result is some(guide) { lists_open_sources(guide.stops, db) }
  claim if succeeds and result is some(guide) {
    every stop in guide.stops {
      is_as_saved(stop, db) and has_due_hint(stop, db, guide.today)
    }
  }

  (today, everyone) = (db.today(now), watch_all(db))
  if everyone.is_empty() { return none }
  stops = everyone.map(it => with_hint(it, everyone, today))
  prove every i, stop in stops { has_due_hint(stop, db, today) } by {
    hint_is_due(stop, everyone[i], everyone, db, today)
  }

  Guide { trail: try trail.details_of(db), today, stops }
}

pub data SourcePage {
  stop: Stop,
  is_retired: Bool,
  comparisons: List<Comparison>,
  unit: Unit,
  today: time.Date,
  zone: Text,
}

export query source(now: Now, db: State, id: Text) -> SourcePage by anyone {
  claim succeeds == (db.sources.row(id) is not none)
  claim if succeeds {
    result.today == db.today(now) and result.is_retired == not is_open(db, id)
  }

  claim if succeeds { result.stop.id == id and is_as_saved(result.stop, db) }
  claim if succeeds and result.is_retired { result.stop.hint is none }
  claim if succeeds and not result.is_retired { has_due_hint(result.stop, db, result.today) }

  (found, today) = (sources.find(db, id), db.today(now))
  this = watch(db, found)
  others = if found.is_retired { List<Watched>() } else { watch_all(db) }
  stop = with_hint(this, others, today)
  prove if not found.is_retired { has_due_hint(stop, db, today) } by {
    hint_is_due(stop, this, others, db, today)
  }

  SourcePage {
    stop,
    is_retired: found.is_retired,
    comparisons: comparisons.nearest(this, others, stop.hint?.source_id, today),
    unit: db.trail?.unit else panic("every source is on the trail"),
    today,
    zone: db.zone(),
  }
}

pub fn watch_all(db: State) -> List<Watched> {
  claim lists_open_sources(result.map(it => it.stop), db)
  claim every it in result { is_as_saved(it.stop, db) and has_saved_weeks(it, db) }
  spec listed = sources.in_guide(db)
  claim result.size == listed.size and every i in 0..listed.size {
    watch(db, listed[i]) returns _ and identical(watch(db, listed[i]), result[i])
  }

  sources.in_guide(db).map(it => watch(db, it))
}

fn watch(db: State, listed: ListedSource) -> Watched {
  proved require listed.is_as_saved(db)
  claim result.stop.id == listed.id and result.stop.marker == listed.details.marker
  claim is_as_saved(result.stop, db)
  claim has_saved_weeks(result, db)

  sources.SourceDetails { name, marker, kind, description } = listed.details
  state.History { readings, latest } = db.history(listed.id)
  stop = Stop {
    id: listed.id,
    name,
    marker,
    kind,
    latest,
    description,
    directions: db.directions_texts(listed.id),
  }

  Watched { stop, weeks: weeks.by_week(readings) }
}

fn with_hint(this: Watched, everyone: [Watched], today: time.Date) -> Stop {
  Stop { ..this.stop, hint: hints.hint_for(this, everyone, today) }
}

// ## What the guide has to say, in terms of the saved rows

spec fn is_open(db: State, id: Str) -> Bool { db.sources.row(id)?.is_retired == false }

// Each source that isn't retired comes once, in walking order.
spec fn lists_open_sources(stops: [Stop], db: State) -> Bool {
  (every stop in stops { is_open(db, stop.id) })
    and (every id: Text {
      if is_open(db, id) {
        any stop in stops { stop.id == id }
      }
    })
    and every i in 0..stops.size {
      every j in i + 1..stops.size {
        stops[i].marker <= stops[j].marker and stops[i].id != stops[j].id
      }
    }
}

spec fn is_as_saved(stop: Stop, db: State) -> Bool {
  db.sources.row(stop.id) is some(saved)
    and stop.name == saved.name
    and stop.marker == saved.marker
    and stop.kind == saved.kind
    and stop.description == saved.description
    and if stop.latest is some(shown) {
      is_latest(db, stop.id, shown)
    } else {
      every other: Sighting { not db.counts(stop.id, other) }
    }
}

// Every other report that counts is from an earlier day, or is from that day and no drier.
spec fn is_latest(db: State, id: Str, shown: Sighting) -> Bool {
  db.counts(id, shown) and every other: Sighting {
    if db.counts(id, other) {
      other.day.day_number() < shown.day.day_number()
        or (other.day.day_number() == shown.day.day_number()
          and (other.flow == :flowing or shown.flow == :dry))
    }
  }
}

spec fn has_saved_weeks(source: Watched, db: State) -> Bool {
  every week: time.Date {
    (source.weeks.get(week) is some(:flowing | :mixed))
        == was_reported(db, source.stop.id, :flowing, week)
      and (source.weeks.get(week) is some(:dry | :mixed))
        == was_reported(db, source.stop.id, :dry, week)
  }
}

spec fn was_reported(db: State, id: Str, flow: Flow, week: time.Date) -> Bool {
  any report: Sighting {
    db.counts(id, report) and report.flow == flow and report.day.monday() == week
  }
}
