// The reports that came in last, from the whole trail.
part of state

const most_listed = 50

pub data NewReport {
  report: ShownReport,
  source_name: Text,
  marker: Marker,
  came_in_on: time.Date,
  came_in_at: time.TimeOfDay?,  // Only its author and stewards get this.
}

// The newest comes first.
pub fn State.newest_reports(self, viewer: Viewer) -> List<NewReport> {
  @newest_ids().map(id => @new_report(viewer, id))
}

// Ids sort in the order that their reports came in. Going back through the whole table could mean
// passing any number on retired sources, so this takes the last few from each of the others.
fn State.newest_ids(self) -> List<Text> {
  open = @sources.all().keys().filter(id => not @is_retired(id))
  var ids = open.flat_map(id => @newest_ids_on(id)).sorted().reversed()
  ids.truncate(most_listed)
  ids
}

fn State.newest_ids_on(self, source_id: Str) -> List<Text> {
  @reports.all_with_key(it => it.source, source_id).reversed().limit(most_listed).keys()
}

fn State.new_report(self, viewer: Viewer, id: Str) -> NewReport {
  report = @shown_report(viewer, id)
  source = @sources.get(report.source_id) else panic("a source is never deleted")
  came_in = @on_trail(made_at(id))
  NewReport {
    report,
    source_name: source.name,
    marker: source.marker,
    came_in_on: came_in.date,
    // The time is no more secret than the id that it's read from, and no less.
    came_in_at: if report.id is not none { came_in.time } else { none },
  }
}

// An id from `Tx.new_id` begins with the microseconds since 1970, in hex.
fn made_at(id: Str) -> Moment {
  micros = id.first_bytes(14).parse_digits(16) else panic("an id begins with its time")
  Moment.from_ms(micros / 1_000)
}
