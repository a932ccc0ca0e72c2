// Who may see and change reports.
part of state

pub data ShownReport {
  id: Text?,  // Only its author and stewards get this.
  source_id: Text,
  sighting: Sighting,
  byline: Byline,
  set_aside: Text?,
}

pub fn Report.sighting(self) -> Sighting { Sighting { flow: @flow, day: @day, note: @note } }

fn Report.reading(self) -> Reading { Reading { flow: @flow, day: @day } }

fn State.shown_report(self, viewer: Viewer, id: Str) -> ShownReport {
  report = @listed_report(id)
  byline = @byline(viewer, report.author_id)
  ShownReport {
    id: viewer.id_to_show(id, report.author_id),
    source_id: report.source_id,
    sighting: report.sighting(),
    byline,
    set_aside: @set_aside.get(id),
  }
}

// Whether a saved report on this source says just this, and hasn't been set aside.
pub spec fn State.counts(self, source_id: Str, sighting: Sighting) -> Bool {
  any id: Text {
    @reports.row(id) is some(report)
      and report.source_id == source_id
      and says(report, sighting)
      and @set_aside.row(id) is none
  }
}

spec fn says(report: Report, sighting: Sighting) -> Bool {
  report.flow == sighting.flow and report.day == sighting.day and report.note == sighting.note
}

// There may be any number of reports, so only the latest comes with its note.
pub data History { readings: List<Reading>, latest: Sighting? }

// What's been seen at a source, apart from the reports that are set aside. Anyone may know this.
pub fn State.history(self, source_id: Str) -> History {
  claim every reading in result.readings {
    any sighting: Sighting {
      @counts(source_id, sighting) and is_read_from(reading, sighting)
    }
  }

  claim every sighting: Sighting {
    if @counts(source_id, sighting) {
      any reading in result.readings { is_read_from(reading, sighting) }
    }
  }

  claim if result.latest is some(shown) {
    @counts(source_id, shown)
      and water.find_latest(result.readings) is some(at)
      and is_read_from(result.readings[at], shown)
  } else {
    result.readings.is_empty()
  }

  ids = @counted_ids(source_id)
  readings = ids.map(id => @listed_report(id).reading())
  prove every i, id in ids {
    @reports.row(id) is some(report)
      and @counts(source_id, report.sighting())
      and is_read_from(readings[i], report.sighting())
  }

  at = water.find_latest(readings) else return History { readings, latest: none }
  History { readings, latest: @listed_report(ids[at]).sighting() }
}

fn State.counted_ids(self, source_id: Str) -> List<Text> {
  claim every id: Text {
    result.has(id) == (@reports.row(id)?.source_id == source_id and @set_aside.row(id) is none)
  }

  @report_ids_on(source_id).filter(id => not @set_aside.has(id))
}

spec fn is_read_from(reading: Reading, sighting: Sighting) -> Bool {
  reading.flow == sighting.flow and reading.day == sighting.day
}

fn State.report_ids_on(self, source_id: Str) -> List<Text> {
  claim every id: Text { result.has(id) == (@reports.row(id)?.source_id == source_id) }
  claim result.strictly_sorted((a, b) => a < b)

  @reports.all_with_key(it => it.source, source_id).keys()
}

fn State.listed_report(self, id: Str) -> Report {
  @reports.get(id) else panic("an index lists only saved rows")
}

const page_size = 100

// `number` counts from 1, and `total` is how many reports are on all of the pages.
pub data ReportPage { reports: List<ShownReport>, number: Int, is_last: Bool, total: Int }

// The latest reports come first. A number that has no page gives the nearest that does.
pub fn State.reports_on(self, viewer: Viewer, source_id: Str, wanted_page: Int) -> ReportPage {
  claim result.reports.size <= 100

  ids = @report_ids_from_latest(source_id)
  last = max(ids.size.ceil_div(page_size), 1)
  number = wanted_page.clamp(1, last)
  on_page = ids[(number - 1) * page_size..min(number * page_size, ids.size)]
  ReportPage {
    reports: on_page.map(id => @shown_report(viewer, id)),
    number,
    is_last: number == last,
    total: ids.size,
  }
}

fn State.report_ids_from_latest(self, source_id: Str) -> List<Text> {
  ids_from_latest(@report_ids_on(source_id).map(id => (@listed_report(id).reading().rank(), id)))
}

pub fn State.own_reports(self, viewer: Viewer) -> List<ShownReport> {
  author_id = viewer.id else return []
  @report_ids_by(author_id).map(id => @shown_report(viewer, id))
}

fn State.report_ids_by(self, author_id: Str) -> List<Text> {
  claim every id: Text { result.has(id) == (@reports.row(id)?.author_id == author_id) }
  claim result.strictly_sorted((a, b) => a < b)

  @reports.all_with_key(it => it.author, author_id).keys()
}

// Anyone can call an export with any id, whatever the page shows them.
pub fn State.own_report(self, tx: Tx, id: Str) -> Report {
  report = @find_report(id)
  if report.author_id != tx.user_id {
    fail calls.forbidden("You can only change your own reports.")
  }

  report
}

pub fn State.add_report(edit self, edit tx: Tx, source_id: Str, sighting: Sighting) -> Text {
  claim succeeds
    == ((old self).sources.row(source_id)?.is_retired == false
      and (old self).may_date(old tx, none, source_id, sighting.day)
      and (old self).has_room(old tx))
  claim if succeeds {
    @has_report(result, source_id, tx.user_id, sighting)
      and @reports.differs_only_at(old @reports, result)
  }

  @check_is_open(source_id)
  id = tx.new_id()
  report = @checked_report(tx, id, source_id, sighting)
  @count_new_report(tx)
  @reports.insert(id, report)
  id
}

const daily_reports = 300

fn State.count_new_report(edit self, tx: Tx) {
  key = (tx.user_id, @today(tx.now))
  added = @reports_added.get(key) else 0
  if added >= daily_reports and not roles.is_steward(tx.role) {
    fail calls.invalid(
      "You've added {daily_reports} reports today, which is the most for one day. Try again tomorrow."
    )
  }

  @reports_added.put(key, added + 1)
}

spec fn State.has_room(self, tx: Tx) -> Bool {
  tx.role >= Role.steward.rank() or (@reports_added.row((tx.user_id, @today(tx.now))) else 0) < 300
}

pub fn State.change_report(edit self, tx: Tx, id: Str, sighting: Sighting) {
  spec earlier = (old self).reports.row(id)
  claim succeeds
    == (earlier is some(report)
      and report.author_id == tx.user_id
      and (old self).may_date(tx, id, report.source_id, sighting.day))
  claim if succeeds and earlier is some(report) {
    @has_report(id, report.source_id, tx.user_id, sighting)
  }

  claim @reports.differs_only_at(old @reports, id) and identical(@set_aside, old @set_aside)

  @reports.put(id, @checked_report(tx, id, @own_report(tx, id).source_id, sighting))
}

pub fn State.delete_report(edit self, tx: Tx, id: Str) {
  claim succeeds == ((old self).reports.row(id)?.author_id == tx.user_id)
  claim if succeeds {
    @reports.row(id) is none and @reports.differs_only_at(old @reports, id)
  }

  _ = @own_report(tx, id)
  @reports.remove(id)
  @set_aside.remove(id)
}

// The day has come, and the hiker has no report on this source for it but the one being edited.
spec fn State.may_date(self, tx: Tx, edited_id: Str?, source_id: Str, day: time.Date) -> Bool {
  day <= @today(tx.now) and every id: Text {
    if @reports.row(id) is some(report) and id != edited_id {
      not (report.source_id == source_id and report.author_id == tx.user_id and report.day == day)
    }
  }
}

spec fn State.has_report(
  self,
  id: Str,
  source_id: Str,
  author_id: Str,
  sighting: Sighting,
) -> Bool {
  @reports.row(id) is some(report)
    and report.source_id == source_id
    and report.author_id == author_id
    and says(report, sighting)
}

// What a steward's decision on a report depends on.
pub data Standing { sighting: Sighting, set_aside: Text? }

// With no reason, the report counts again.
pub fn State.judge_report(edit self, tx: Tx, id: Str, seen: Seen<Standing>, reason: Reason?) {
  if not roles.is_steward(tx.role) { fail calls.forbidden("Only a steward can do that.") }
  seen.check_unchanged(Standing {
    sighting: @find_report(id).sighting(),
    set_aside: @set_aside.get(id),
  })

  if reason is some(given) { @set_aside.put(id, given) } else { @set_aside.remove(id) }
}

fn State.find_report(self, id: Str) -> Report {
  @reports.get(id) else fail calls.not_found("That report has been deleted.")
}

// The row to save under `id`, in the name of whoever is making the change.
fn State.checked_report(self, tx: Tx, id: Str, source_id: Str, sighting: Sighting) -> Report {
  Sighting { flow, day, note } = sighting
  if day > @today(tx.now) {
    fail calls.invalid("That day hasn't come yet on the trail.", field: "day")
  }

  if @report_of_visit(source_id, tx.user_id, day) is some(other_id) and other_id != id {
    fail calls.invalid(
      "You've already reported on this source for that day. Edit that report instead.",
      field: "day",
    )
  }

  Report { source_id, author_id: tx.user_id, flow, day, note }
}

// The id of this hiker's report on this source for this day.
fn State.report_of_visit(self, source_id: Str, author_id: Str, day: time.Date) -> Text? {
  claim every id: Text {
    (result == id)
      == (@reports.row(id) is some(report)
        and report.source_id == source_id
        and report.author_id == author_id
        and report.day == day)
  }

  @reports.find(it => it.visit, (source_id, author_id, day))?.0
}
