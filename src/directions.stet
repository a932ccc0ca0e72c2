// Hikers' directions for finding a source.
import calls { Edit, Seen }
import server/backend { Tx, User }
import ./state { DirectionsText, ShownDirections, State }

export query to_source(user: User?, db: State, source_id: Text) -> List<ShownDirections> by anyone {
  db.directions_to(db.viewer(user), source_id)
}

export mutation add(
  _: User,
  edit db: State,
  edit tx: Tx,
  source_id: Text,
  text: DirectionsText,
) -> Text {
  db.add_directions(edit tx, source_id, text)
}

export mutation update(
  _: User,
  edit db: State,
  edit tx: Tx,
  id: Text,
  change: Edit<DirectionsText>,
) -> DirectionsText {
  db.change_directions(edit tx, id, change)
}

export mutation delete(_: User, edit db: State, edit tx: Tx, id: Text, seen: Seen<DirectionsText>) {
  db.delete_directions(tx, id, seen)
}
