// A hiker's own reports, from all along the trail.
import locale
import extra/data_table { DataTable }
import ../../src/reports { OwnReports }
import ./layout { Layout }
import ./report_form { OwnReportButtons }
import ./sightings { FlowBadge }
import ./trail_date { trail_date }

view MyReportsScreen() at "/my-reports" in Layout {
  live mine = await Server.reports.mine()

  <title>"My reports"</title>
  <hgroup>
    <h1>"My reports"</h1>
    <p>
      "A dry report teaches the guide as much as a flowing one, and so does one from years ago."
    </p>
  </hgroup>
  <ReportTable mine={@mine}/>
}

view ReportTable(mine: OwnReports) {
  live date = trail_date(mine.today, mine.zone)
  live columns = [
    data_table.column("source_name", "Source"),
    data_table.column("marker", mine.unit.marker_word),
    data_table.column("sighting.day", "Day"),
    data_table.column("sighting.flow", "Found", filter: true),
    data_table.column("sighting.note", "Note", sortable: false, cell_class: "wrap"),
    data_table.actions_column("Actions", width: 140),
  ]
  live table = data_table.table(mine.reports, it => it.id, @columns, default_sort: "-sighting.day")

  <DataTable
    table={@table}
    label="My reports"
    empty="The reports that you make will be listed here."
  >
    view cell(report, field) {
      match field {
        "source_name" => <a href="/sources/{report.source_id}">{report.source_name}</a>
        "sighting.day" => "{locale.date(report.sighting.day)}"
        "sighting.flow" => {
          <FlowBadge flow={report.sighting.flow}/>
          if report.is_set_aside { " " <span class="badge warning">"Set aside"</span> }
        }
        "actions" => {
          what = "your report on {report.source_name} of {locale.date(report.sighting.day)}"
          <OwnReportButtons
            id={report.id}
            sighting={report.sighting}
            what={what}
            today={@date.today}
          />
        }
        else => "{@table.cell_text(report, field)}"
      }
    }
  </DataTable>
}
