// What the server saves, and the rules that it follows. Rows are held in memory, and each change is
// synced to a log on disk before the reply is sent. The access files say who may see and do what.
part access
part access_clearing_up
part access_directions
part access_reports
part access_whats_new
part hidden_authors
part proofs/same_rows

import calls { Edit, Seen }
import time
import tzdata
import zone { LocalTime }
import server/backend { Staff, Tx, User }
import server/members
import server/saved_state
import server/store
import ../share/markers { Marker, Unit }
import ../share/stops { NewestDirections }
import ../share/water { Flow, Note, Reading, ReportDay, Sighting, SourceKind }
import ./roles { Role }

// A form shows the message that follows each `where`.
pub type UserName = Text
  where not it.is_blank() and it.char_count() <= 100, "Enter a name of up to 100 characters."

pub type PlaceName = Text
  where not it.is_blank() and it.char_count() <= 80, "Enter a name of up to 80 characters."

pub type TrailLength = Marker where it > 0, "Enter the trail's length, such as 84.5."

// The zone is an IANA name. It decides which day it is on the trail.
pub data Trail { name: PlaceName, length: TrailLength, unit: Unit, zone: Text }

pub data Source {
  name: PlaceName,
  marker: Marker,
  kind: SourceKind,
  description: Note,
  is_retired: Bool = false,
}

pub data Report { source_id: Text, author_id: Text, flow: Flow, day: ReportDay, note: Note }

pub data ReportIndexes {
  source: store.Index<Text>,
  author: store.Index<Text>,
  visit: store.Index<(Text, Text, time.Date)>,
}

pub ReportIndexes is store.Indexes<Text, Report> {
  fn add_keys(edit self, _id: Text, report: Report) {
    @source.add(report.source_id)
    @author.add(report.author_id)
    @visit.add_unique((report.source_id, report.author_id, report.day))
  }
}

pub type Reason = Text
  where not it.is_blank() and it.char_count() <= 200, "Give a reason of up to 200 characters."

pub type DirectionsText = Text
  where not it.is_blank() and it.char_count() <= 1_000,
    "Write directions of up to 1,000 characters."

pub data Directions {
  source_id: Text,
  author_id: Text,
  text: DirectionsText,
  day: time.Date,       // When they were last written.
  revision: Text = "",  // Sorts after that of every earlier save. Early releases saved none.
}

pub data DirectionsIndexes {
  source: store.Index<Text>,
  author: store.Index<Text>,
  writer: store.Index<(Text, Text)>,
}

pub DirectionsIndexes is store.Indexes<Text, Directions> {
  fn add_keys(edit self, _id: Text, directions: Directions) {
    @source.add(directions.source_id)
    @author.add(directions.author_id)
    @writer.add_unique((directions.source_id, directions.author_id))
  }
}

pub type State {
  // By user id. Show these to others, and not email addresses.
  pub names: store.Table<Text, UserName> = store.Table(),
  pub trail: Trail? = none,
  pub sources: store.Table<Text, Source> = store.Table(),  // by id
  reports: store.Table<Text, Report, store.InMemory, ReportIndexes> = store.Table(),
  set_aside: store.Table<Text, Reason> = store.Table(),  // by the id of a report that doesn't count
  directions: store.Table<Text, Directions, store.InMemory, DirectionsIndexes> = store.Table(),

  // How many reports each user added on each day, including any that they've since deleted. Past
  // days are kept, since a change of time zone can bring one back.
  reports_added: store.Table<(Text, time.Date), Int> = store.Table(),
}

pub State is store.Tables

pub const database = saved_state.Database<State>.new()

// Users sign in with an email address that they've shown is theirs. Their session is in a cookie.
pub const store_options: saved_state.Options = saved_state.Options {
  members: members.Options {
    token_transport: :cookie,
    names: :confirmed_emails,
    // An admin who leaves can be removed by another, so any admin can demote or disable the rest.
    top_role: Role.admin.rank(),
  },
}

pub State is saved_state.Stored {
  keeps_members = true
  keeps_jobs = true
  staff_role = Role.steward.rank()  // The lowest rank for an export that takes `Staff`.

  // This runs after every change, whichever mutation, job or sign-up made it. If a rule is broken,
  // nothing is saved. It's proved that no mutation breaks one, and state.tests breaks each on
  // purpose.
  fn rules(before: State, after: State, edit tx: Tx) {
    State { names, trail, sources, reports, set_aside, directions, reports_added } = after
    is_steward = tx.role >= Role.steward.rank()

    own_name = names.all_changes(before.names, (member_id, _, _) => member_id == tx.user_id)
    kept_names = tx.keeps_rule("only a steward can set someone else's name", own_name or is_steward)
    proved require kept_names

    same_trail = trail == before.trail
    kept_trail = tx.keeps_rule("only a steward describes the trail", same_trail or is_steward)
    proved require kept_trail

    by_steward =
      sources.all_changes(before.sources, (_, _, later) => is_steward and later is not none)
    kept_sources = tx.keeps_rule("only a steward changes a source, and none is deleted", by_steward)
    proved require kept_sources

    own_reports = reports.all_changes(before.reports, (_, earlier, later) => {
      is_own_change(tx.user_id, earlier?.author_id, later?.author_id)
    })

    kept_reports = tx.keeps_rule("only its author makes, changes or deletes a report", own_reports)
    proved require kept_reports

    in_past =
      reports.all_new_values(before.reports, it => it.day, day => day <= after.today(tx.now))
    kept_days = tx.keeps_rule("no report is dated after today", in_past)
    proved require kept_days

    // Another zone can put the date back.
    still_in_past = after.zone() == before.zone()
      or not (after.last_day() is some(last) and last > after.today(tx.now))
    kept_zone = tx.keeps_rule("a new zone leaves nothing dated after today", still_in_past)
    proved require kept_zone

    // If a change both added and deleted reports, the table's growth wouldn't say how many it
    // added.
    adds_none = reports.all_changes(before.reports, (_, earlier, _) => earlier is not none)
    deletes_none = reports.all_changes(before.reports, (_, _, later) => later is not none)
    are_counted = adds_none
      or (deletes_none
        and reports.total_change(before.reports, _ => 1)
          <= reports_added.total_change(before.reports_added, count => count))
    kept_count = tx.keeps_rule("each report that's added is counted", are_counted)
    proved require kept_count

    within_limit = reports_added.all_changes(before.reports_added, (key, earlier, later) => {
      key == (tx.user_id, after.today(tx.now))
        and later is some(count)
        and count > (earlier else 0)
        and (is_steward or count <= 300)
    })

    kept_limit = tx.keeps_rule("a hiker's count for today only rises, up to 300", within_limit)
    proved require kept_limit

    // A reason is deleted along with its report.
    may_judge = set_aside.all_changes(before.set_aside, (id, _, reason) => {
      is_steward or (reason is none and not reports.has(id))
    })

    kept_reasons =
      tx.keeps_rule("only a steward sets a report aside, or counts it again", may_judge)
    proved require kept_reasons

    own_directions = directions.all_changes(before.directions, (_, earlier, later) => {
      is_own_change(tx.user_id, earlier?.author_id, later?.author_id)
        or (is_steward and later is none)
    })

    kept_directions = tx.keeps_rule(
      "only their author writes directions, though a steward may delete them",
      own_directions,
    )
    proved require kept_directions

    freshly_dated = directions.all_changes(before.directions, (_, _, later) => {
      later is none or later?.day == after.today(tx.now)
    })

    kept_dates = tx.keeps_rule("directions are dated the day that they're written", freshly_dated)
    proved require kept_dates

    open_for_reports =
      reports.all_new_values(before.reports, it => it.source_id, id => not after.is_retired(id))
    open_for_directions = directions.all_new_values(
      before.directions,
      it => it.source_id,
      id => not after.is_retired(id),
    )
    kept_retired = tx.keeps_rule(
      "a retired source takes no new reports or directions",
      open_for_reports and open_for_directions,
    )
    proved require kept_retired
  }

  // These hold of all the rows, so they're also tested when a new release starts.
  fn invariants(before: State, after: State, edit checks: saved_state.Checks) {
    State { trail, sources, reports, directions, .. } = after

    placed_on_trail =
      sources.all_new_values(before.sources, it => it.marker, it => after.reaches(it))
    still_on_trail =
      trail == before.trail or sources.all().values().all(it => after.reaches(it.marker))
    kept_places =
      checks.keeps_rule("every source is on the trail", placed_on_trail and still_on_trail)
    proved require kept_places

    has_source = reports.all_new_values(before.reports, it => it.source_id, id => sources.has(id))
      and directions.all_new_values(before.directions, it => it.source_id, id => sources.has(id))
    kept_has_source =
      checks.keeps_rule("reports and directions are about sources that exist", has_source)
    proved require kept_has_source
  }
}

// A row has no author before it's added, or after it's removed.
fn is_own_change(user_id: Str, author_before: Text?, author_after: Text?) -> Bool {
  (author_before is none or author_before == user_id)
    and (author_after is none or author_after == user_id)
}

fn State.is_retired(self, source_id: Str) -> Bool { @sources.get(source_id)?.is_retired == true }

fn State.reaches(self, marker: Marker) -> Bool { @trail is some(trail) and marker <= trail.length }

// The latest day of any report, set aside or not, or any directions.
pub fn State.last_day(self) -> time.Date? {
  claim every day: time.Date {
    @has_nothing_after(day) == not (result is some(last) and last > day)
  }

  report_days = @reports.all().keys().map(id => @listed_report(id).reading().day)
  (report_days + @directions.all().keys().map(id => @listed_directions(id).day)).max()
}

spec fn State.has_nothing_after(self, day: time.Date) -> Bool {
  every id: Text {
    not (@reports.row(id) is some(report) and report.day > day)
      and not (@directions.row(id) is some(directions) and directions.day > day)
  }
}

pub fn State.zone(self) -> Text { @trail?.zone else "UTC" }
pub fn State.unit(self) -> Unit { @trail?.unit else :miles }

// The date on the trail, which may not be the server's or the reader's.
pub fn State.today(self, now: Moment) -> time.Date {
  claim if @trail is some(trail) { result == tzdata.load(trail.zone)?.to_local(now).date }

  @on_trail(now).date
}

// What the calendar and a clock on the trail show at this moment.
fn State.on_trail(self, moment: Moment) -> LocalTime {
  zone = tzdata.load(@zone()) else panic("a trail's zone is checked as it's saved")
  zone.to_local(moment)
}
