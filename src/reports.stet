// Hikers' reports of flowing or dry.
import calls { Edit, Seen }
import server/backend { Now, Staff, Tx, User }
import ../share/water { Sighting }
import ./state { Reason, ShownReport, State }

export mutation add(
  _: User,
  edit db: State,
  edit tx: Tx,
  source_id: Text,
  sighting: Sighting,
) -> Text {
  db.add_report(edit tx, source_id, sighting)
}

export mutation update(
  _: User,
  edit db: State,
  edit tx: Tx,
  id: Text,
  change: Edit<Sighting>,
) -> Sighting {
  sighting = change.over(db.own_report(tx, id).sighting())
  db.change_report(tx, id, sighting)
  sighting
}

export mutation delete(_: User, edit db: State, edit tx: Tx, id: Text, seen: Seen<Sighting>) {
  seen.check_unchanged(db.own_report(tx, id).sighting())
  db.delete_report(tx, id)
}

export mutation set_aside(
  _: Staff,
  edit db: State,
  edit tx: Tx,
  id: Text,
  seen: Seen<Sighting>,
  reason: Reason,
) {
  db.judge_report(tx, id, seen, reason)
}

export mutation count_again(_: Staff, edit db: State, edit tx: Tx, id: Text, seen: Seen<Sighting>) {
  db.judge_report(tx, id, seen, none)
}

// Gives the latest first.
export query on_source(
  user: User?,
  now: Now,
  db: State,
  source_id: Text,
) -> List<ShownReport> by anyone {
  db.reports_on(db.viewer(user, now), source_id).sorted_by(it => it.sighting.rank()).reversed()
}
