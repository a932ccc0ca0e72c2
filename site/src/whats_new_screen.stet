// The reports that came in last, from the whole trail.
import locale
import ../../share/markers { Unit }
import ../../src/reports
import ../../src/state { WhatsNewRow }
import ./bylines { Author }
import ./layout { Layout }
import ./report_list { ReportNotes }
import ./session { OpenToAnyone }
import ./sightings { FlowBadge }

// Its dates are written in full, so they stay true with no signal.
view WhatsNewScreen() at "/whats-new" in Layout {
  live newest = await Server.reports.newest()

  // Only a row with an id has a name or a time, and each of a steward's has one.
  if @newest.rows.all(it => it.report.id is none) { <OpenToAnyone/> }
  <title>"What's new"</title>
  <hgroup>
    <h1>"What's new"</h1>
    <p>
      "The reports that came in last, newest day first, by the trail's clock. "
      "So that nobody can be followed, only its author and the stewards see who sent one, and at what time. "
      "For everyone but stewards, a day's reports are in walking order."
    </p>
  </hgroup>
  if @newest.rows.is_empty() { <p class="empty">"There are no reports yet."</p> }
  <ol class="list newest">
    for i, row in @newest.rows key (row.report.id else "{i}") {
      <Row row={row} unit={@newest.unit}/>
    }
  </ol>
}

view Row(row: WhatsNewRow, unit: Unit) {
  live report = row.report

  <li class.set-aside={@report.set_aside is not none}>
    <div class="entry">
      <h2>
        <a href="/sources/{@report.source_id}">{row.source_name}</a>
        " "
        <small class="muted">{unit.place(row.marker)}</small>
      </h2>
      <p class="latest">
        <FlowBadge flow={@report.sighting.flow}/>
        <span class="age">"Seen on {locale.date(@report.sighting.day)}"</span>
      </p>
      <ReportNotes report={@report}/>
      <p class="age came-in">
        "Came in from "
        <Author byline={@report.byline}/>
        " on {locale.date(row.came_in_on)}"
        if row.came_in_at is some(at) { " at {locale.time(at)}" }
      </p>
    </div>
  </li>
}
