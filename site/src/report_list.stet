// A source's reports, with the latest first.
import locale
import time
import ../../src/state { ReportPage, ShownReport }
import ./bylines { Author, author }
import ./report_form { OwnReportButtons }
import ./set_aside { SetAsideButton }
import ./sightings { FlowBadge }

const first_few = 6

// `on.turn` is given the number of the page to turn to.
pub view ReportList(listed: ReportPage, today: time.Date?, is_steward: Bool, on.turn: Int) {
  var shows_more = false
  live is_cut_short = listed.number == 1 and listed.total > first_few and not @shows_more

  // This row stays when newer reports push it down, since it may have a dialog open.
  var last_used: Text? = none

  fn turn_to(number: Int) {
    @shows_more = true
    on.turn(number)
  }

  if listed.total == 0 {
    <p class="empty">"Nobody has reported on this source yet."</p>
  }
  <ul class="list reports">
    for i, report in listed.reports key (report.id else "{i}") {
      is_in_use = report.id is not none and report.id == @last_used
      if @is_cut_short and i >= first_few and not is_in_use { continue }
      <ReportRow
        report={report}
        today={today}
        is_steward={is_steward}
        on.focusin={@last_used = report.id}
      />
    }
  </ul>
  if @is_cut_short {
    <button on.click={@shows_more = true}>
      if listed.is_last {
        "Show all {listed.total} reports"
      } else {
        "Show more of {listed.total.with_commas()} reports"
      }
    </button>
  } else if listed.total > listed.reports.size {
    <div class="row">
      <button disabled={listed.number == 1} on.click={turn_to(listed.number - 1)}>
        "Newer reports"
      </button>
      <button disabled={listed.is_last} on.click={turn_to(listed.number + 1)}>
        "Older reports"
      </button>
    </div>
  }
}

view ReportRow(report: ShownReport, today: time.Date?, is_steward: Bool, ...li) {
  live sighting = report.sighting
  live date = locale.date(@sighting.day)

  <li class.set-aside={report.set_aside is not none} ...>
    <div class="entry">
      <p class="latest">
        <FlowBadge flow={@sighting.flow}/>
        <span class="age">"{@date} · " <Author byline={report.byline}/></span>
      </p>
      <ReportNotes report={report}/>
    </div>
    if report.byline.is_mine and report.id is some(id) {
      <OwnReportButtons id={id} sighting={@sighting} what="your report of {@date}" today={today}/>
    }
    if is_steward and report.id is some(id) {
      <SetAsideButton
        id={id}
        report={report}
        what="the report of {@date} from {author(report.byline)}"
      />
    }
  </li>
}

// What its author wrote, and why it's set aside if it is.
pub view ReportNotes(report: ShownReport) {
  if not report.sighting.note.is_blank() { <p class="note">{report.sighting.note}</p> }
  if report.set_aside is some(reason) {
    <p class="note warning">"Set aside by a steward: {reason}"</p>
  }
}
