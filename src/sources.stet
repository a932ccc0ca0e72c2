// The steward's list of water sources.
import server/backend { Staff, Tx }
import ../share/markers { Marker }
import ../share/water { SourceKind }
import ./state { Note, PlaceName, State }

pub data SourceDetails { name: PlaceName, marker: Marker, kind: SourceKind, description: Note }
pub data ListedSource { key id: Text, details: SourceDetails }

fn SourceDetails.new(saved: state.Source) -> SourceDetails {
  state.Source { name, marker, kind, description } = saved
  SourceDetails { name, marker, kind, description }
}

// Gives the sources in walking order. Those at the same marker stay in the order they were added.
export query list(db: State) -> List<ListedSource> by anyone {
  db.sources.all()
    .map(row => ListedSource { id: row.key(), details: SourceDetails(row.value()) })
    .sorted_by(source => source.details.marker)
}

export mutation add(_: Staff, edit db: State, edit tx: Tx, details: SourceDetails) -> Text {
  SourceDetails { name, marker, kind, description } = details
  id = tx.new_id()
  db.sources.insert(id, state.Source { name, marker, kind, description })
  id
}
