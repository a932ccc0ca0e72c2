// The steward's list of water sources.
import calls { Edit, Seen }
import server/backend { Staff, Tx }
import ../share/markers { Marker }
import ../share/water { Note, SourceKind }
import ./pasted_sources
import ./state { PlaceName, State }

pub data SourceDetails {
  name: PlaceName,
  marker: Marker,
  kind: SourceKind = :spring,
  description: Note,
}

pub data ListedSource { key id: Text, details: SourceDetails, is_retired: Bool }

pub fn ListedSource.new(id: Str, saved: state.Source) -> ListedSource {
  state.Source { name, marker, kind, description, is_retired } = saved
  ListedSource { id, details: SourceDetails { name, marker, kind, description }, is_retired }
}

pub spec fn ListedSource.is_as_saved(self, db: State) -> Bool {
  db.sources.row(@id) is some(saved)
    and saved.name == @details.name
    and saved.marker == @details.marker
    and saved.kind == @details.kind
    and saved.description == @details.description
    and saved.is_retired == @is_retired
}

pub fn find(db: State, id: Str) -> ListedSource {
  claim succeeds == (db.sources.row(id) is not none)
  claim if succeeds { result.id == id and result.is_as_saved(db) }

  ListedSource(id, db.sources.get(id) else fail calls.not_found("There's no such source."))
}

// Sources at the same marker stay in the order that they were added.
fn in_walking_order(db: State) -> List<ListedSource> {
  db.sources.all()
    .to_list()
    .map(((id, saved)) => ListedSource(id, saved))
    .sorted_by(it => it.details.marker)
}

pub fn in_guide(db: State) -> List<ListedSource> {
  claim every listed in result { listed.is_as_saved(db) and not listed.is_retired }
  claim every id: Text {
    if db.sources.row(id) is some(saved) and not saved.is_retired {
      any listed in result { listed.id == id }
    }
  }

  claim every i in 0..result.size {
    every j in i + 1..result.size {
      result[i].details.marker <= result[j].details.marker and result[i].id != result[j].id
    }
  }

  in_walking_order(db).filter(it => not it.is_retired)
}

export query list(_: Staff, db: State) -> List<ListedSource> { in_walking_order(db) }

export mutation add(_: Staff, edit db: State, edit tx: Tx, details: SourceDetails) -> Text {
  id = tx.new_id()
  save(edit db, id, details, is_retired: false)
  id
}

// Returns how many were new. The rest are left alone, so a longer list can be pasted over a
// shorter.
export mutation add_pasted(_: Staff, edit db: State, edit tx: Tx, text: Text) -> Int {
  var listed = Set.of(db.sources.all().values().map(it => (it.marker, Text(it.name))))
  var added = 0
  for details in pasted_sources.parse(text, trail_length(db)) {
    if not listed.add((details.marker, details.name)) { continue }
    save(edit db, tx.new_id(), details, is_retired: false)
    added += 1
  }

  added
}

export mutation update(
  _: Staff,
  edit db: State,
  id: Text,
  change: Edit<SourceDetails>,
) -> SourceDetails {
  source = find(db, id)
  details = change.over(source.details)
  save(edit db, id, details, is_retired: source.is_retired)
  details
}

export mutation set_retired(_: Staff, edit db: State, seen: Seen<ListedSource>, is_retired: Bool) {
  source = find(db, seen.value.id)
  seen.check_unchanged(source)
  save(edit db, source.id, source.details, is_retired: is_retired)
}

fn save(edit db: State, id: Str, details: SourceDetails, is_retired: Bool) {
  SourceDetails { name, marker, kind, description } = details
  check_on_trail(db, marker)
  db.sources.put(id, state.Source { name, marker, kind, description, is_retired })
}

fn check_on_trail(db: State, marker: Marker) {
  length = trail_length(db)
  if marker > length {
    fail calls.invalid("The trail ends at {length}.", field: "marker")
  }
}

fn trail_length(db: State) -> Marker {
  db.trail?.length else fail calls.invalid("Describe the trail first.")
}
