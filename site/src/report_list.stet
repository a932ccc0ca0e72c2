// A source's reports, with the latest first.
import locale
import time
import ../../src/state { Byline, ShownReport }
import ./report_form { OwnReportButtons }
import ./set_aside { SetAsideButton }
import ./sightings { FlowBadge }

const first_few = 6

pub view ReportList(reports: List<ShownReport>, today: time.Date, is_steward: Bool) {
  var shows_all = false

  if reports.is_empty() {
    <p class="empty">"Nobody has reported on this source yet."</p>
  }
  <ul class="list reports">
    for i, report in reports if @shows_all or i < first_few {
      <ReportRow report={report} today={today} is_steward={is_steward}/>
    }
  </ul>
  if reports.size > first_few and not @shows_all {
    <button on.click={@shows_all = true}>"Show all {reports.size} reports"</button>
  }
}

view ReportRow(report: ShownReport, today: time.Date, is_steward: Bool) {
  live sighting = report.sighting
  live date = locale.date(@sighting.day)

  <li class.set-aside={report.set_aside is not none}>
    <div class="entry">
      <p class="latest">
        <FlowBadge flow={@sighting.flow}/>
        <span class="age">"{@date} · {author(report.byline)}"</span>
      </p>
      if not @sighting.note.is_blank() { <p class="note">{@sighting.note}</p> }
      if report.set_aside is some(reason) {
        <p class="note warning">"Set aside by a steward: {reason}"</p>
      }
    </div>
    if report.byline.is_mine {
      <OwnReportButtons
        id={report.id}
        sighting={@sighting}
        what="your report of {@date}"
        today={today}
      />
    }
    if is_steward {
      <SetAsideButton report={report} what="the report of {@date} from {author(report.byline)}"/>
    }
  </li>
}

pub fn author(byline: Byline) -> Text {
  if byline.is_mine { "you" } else { byline.name else "a hiker" }
}
