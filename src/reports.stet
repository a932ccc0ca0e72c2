// Hikers' reports of flowing or dry.
import calls { Edit, Seen }
import fields
import time
import server/backend { Now, Staff, Tx, User }
import ../share/markers { Distance, Unit }
import ../share/water { Sighting }
import ./state { WhatsNewRow, Reason, ReportPage, ShownReport, Standing, State }

export mutation add(
  _: User,
  edit db: State,
  edit tx: Tx,
  source_id: Text,
  sighting: Sighting,
) -> Text {
  db.add_report(edit tx, source_id, sighting)
}

export mutation update(
  _: User,
  edit db: State,
  edit tx: Tx,
  id: Text,
  change: Edit<Sighting>,
) -> Sighting {
  sighting = change.over(db.own_report(tx, id).sighting())
  db.change_report(tx, id, sighting)
  sighting
}

export mutation delete(_: User, edit db: State, edit tx: Tx, id: Text, seen: Seen<Sighting>) {
  seen.check_unchanged(db.own_report(tx, id).sighting())
  db.delete_report(tx, id)
}

export mutation set_aside(
  _: Staff,
  edit db: State,
  edit tx: Tx,
  id: Text,
  seen: Seen<Standing>,
  reason: Reason,
) {
  db.judge_report(tx, id, seen, reason)
}

export mutation count_again(_: Staff, edit db: State, edit tx: Tx, id: Text, seen: Seen<Standing>) {
  db.judge_report(tx, id, seen, none)
}

export query on_source(
  user: User?,
  db: State,
  source_id: Text,
  page: Int = 1,
) -> ReportPage by anyone {
  db.reports_on(db.viewer(user), source_id, page)
}

pub data WhatsNew { rows: List<WhatsNewRow>, unit: Unit }

export query newest(user: User?, db: State) -> WhatsNew by anyone {
  claim succeeds and result.rows.size <= 50 and db.has_as_newest(user, result.rows)

  WhatsNew { rows: db.whats_new_rows(db.viewer(user)), unit: db.unit() }
}

pub data OwnReport {
  id: Text,
  source_id: Text,
  source_name: Text,
  marker: Distance,
  sighting: Sighting,
  is_set_aside: Bool,
}

pub OwnReport is fields.Fields

pub data OwnReports { reports: List<OwnReport>, unit: Unit, today: time.Date, zone: Text }

export query mine(user: User, now: Now, db: State) -> OwnReports {
  reports = db.own_reports(db.viewer(user)).map(report => with_source(db, report))
  OwnReports { reports, unit: db.unit(), today: db.today(now), zone: db.zone() }
}

fn with_source(db: State, report: ShownReport) -> OwnReport {
  source = db.sources.get(report.source_id) else panic("a source is never deleted")
  OwnReport {
    id: report.id else panic("a report's author is given its id"),
    source_id: report.source_id,
    source_name: source.name,
    marker: source.marker,
    sighting: report.sighting,
    is_set_aside: report.set_aside is not none,
  }
}
