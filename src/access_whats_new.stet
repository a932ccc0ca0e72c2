// The reports that came in last, from the whole trail.
part of state

const most_listed = 50

pub data NewReport { report: ShownReport, source_name: Text, marker: Marker }

// The newest comes first.
pub fn State.newest_reports(self, viewer: Viewer) -> List<NewReport> {
  @newest_ids().map(id => @new_report(viewer, id))
}

// Ids sort in the order that their reports came in. Going back through the whole table could mean
// passing any number on retired sources, so this takes the last few from each of the others.
fn State.newest_ids(self) -> List<Text> {
  open = @sources.all().keys().filter(id => not @is_retired(id))
  var ids = open.flat_map(id => @newest_ids_on(id)).sorted().reversed()
  ids.truncate(most_listed)
  ids
}

fn State.newest_ids_on(self, source_id: Str) -> List<Text> {
  @reports.all_with_key(it => it.source, source_id).reversed().limit(most_listed).keys()
}

fn State.new_report(self, viewer: Viewer, id: Str) -> NewReport {
  report = @shown_report(viewer, id)
  source = @sources.get(report.source_id) else panic("a source is never deleted")
  NewReport { report, source_name: source.name, marker: source.marker }
}
