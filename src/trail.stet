// The trail itself, as its stewards describe it.
import calls { Edit }
import text_search
import time
import tzdata
import server/backend { Now, Staff, Tx }
import ../share/markers { Unit }
import ./state { PlaceName, State, TrailLength }

// The zone is only none in a form where it hasn't been chosen yet.
pub data TrailDetails { name: PlaceName, length: TrailLength, unit: Unit = :miles, zone: Text? }

// Gives none until a steward has described the trail.
export query details(db: State) -> TrailDetails? by anyone { details_of(db) }

export query today(now: Now, db: State) -> time.Date by anyone { db.today(now) }

pub fn details_of(db: State) -> TrailDetails? {
  state.Trail { name, length, unit, zone } = try db.trail
  TrailDetails { name, length, unit, zone }
}

export mutation describe(
  _: Staff,
  edit db: State,
  edit tx: Tx,
  change: Edit<TrailDetails?>,
) -> TrailDetails? {
  TrailDetails { name, length, unit, zone } =
    change.over(details_of(db)) else fail calls.invalid("Describe the trail first.")
  zone_name = zone else ""
  if tzdata.load(zone_name) is none {
    fail calls.invalid("Choose the trail's time zone from the list.", field: "zone")
  }

  if db.sources.all().values().first_where(source => source.marker > length) is some(beyond) {
    fail calls.invalid("The trail has to reach {beyond.name}, at {beyond.marker}.", field: "length")
  }

  is_new_zone = zone_name != db.zone()
  db.trail = state.Trail { name, length, unit, zone: zone_name }
  if is_new_zone and db.last_day() is some(last) and last > db.today(tx.now) {
    date = "{last.day} {time.month_names[last.month - 1]} {last.year}"
    fail calls.invalid(
      "A report or directions are dated {date}. That day has to come in {zone_name} first.",
      field: "zone",
    )
  }

  details_of(db)
}

export query find_zones(_: Staff, typed: Text) -> List<Text> {
  var found = tzdata.names().filter(name => text_search.contains(name, typed.replace(" ", "_")))
  found.truncate(20)
  found
}
