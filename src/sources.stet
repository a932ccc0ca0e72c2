// The steward's list of water sources.
import calls { Edit, Seen }
import server/backend { Staff, Tx }
import ../share/markers { Marker }
import ../share/water { Note, SourceKind }
import ./pasted_sources
import ./state { PlaceName, State }

pub data SourceDetails {
  name: PlaceName,
  marker: Marker,
  kind: SourceKind = :spring,
  description: Note,
}

pub data ListedSource { key id: Text, details: SourceDetails, is_retired: Bool }

pub fn ListedSource.new(id: Str, saved: state.Source) -> ListedSource {
  state.Source { name, marker, kind, description, is_retired } = saved
  ListedSource { id, details: SourceDetails { name, marker, kind, description }, is_retired }
}

pub fn find(db: State, id: Str) -> ListedSource {
  ListedSource(id, db.sources.get(id) else fail calls.not_found("There's no such source."))
}

// Sources at the same marker stay in the order that they were added.
fn in_walking_order(db: State) -> List<ListedSource> {
  db.sources.all()
    .map(row => ListedSource(row.key(), row.value()))
    .sorted_by(it => it.details.marker)
}

pub fn in_guide(db: State) -> List<ListedSource> {
  in_walking_order(db).filter(it => not it.is_retired)
}

export query list(_: Staff, db: State) -> List<ListedSource> { in_walking_order(db) }

export mutation add(_: Staff, edit db: State, edit tx: Tx, details: SourceDetails) -> Text {
  id = tx.new_id()
  save(edit db, id, details, is_retired: false)
  id
}

// Returns how many were new. The rest are left alone, so a longer list can be pasted over a
// shorter.
export mutation add_pasted(_: Staff, edit db: State, edit tx: Tx, text: Text) -> Int {
  var listed = Set.of(db.sources.all().values().map(it => (it.marker, Text(it.name))))
  var added = 0
  for details in pasted_sources.parse(text, trail_length(db)) {
    if not listed.add((details.marker, details.name)) { continue }
    save(edit db, tx.new_id(), details, is_retired: false)
    added += 1
  }

  added
}

export mutation update(
  _: Staff,
  edit db: State,
  id: Text,
  change: Edit<SourceDetails>,
) -> SourceDetails {
  source = find(db, id)
  details = change.over(source.details)
  save(edit db, id, details, is_retired: source.is_retired)
  details
}

export mutation set_retired(_: Staff, edit db: State, seen: Seen<ListedSource>, is_retired: Bool) {
  source = find(db, seen.value.id)
  seen.check_unchanged(source)
  save(edit db, source.id, source.details, is_retired: is_retired)
}

fn save(edit db: State, id: Str, details: SourceDetails, is_retired: Bool) {
  SourceDetails { name, marker, kind, description } = details
  check_on_trail(db, marker)
  db.sources.put(id, state.Source { name, marker, kind, description, is_retired })
}

fn check_on_trail(db: State, marker: Marker) {
  length = trail_length(db)
  if marker > length {
    fail calls.invalid("The trail ends at {length}.", field: "marker")
  }
}

fn trail_length(db: State) -> Marker {
  db.trail?.length else fail calls.invalid("Describe the trail first.")
}
