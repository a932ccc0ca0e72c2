// The guide's list of sources, drawn along a line that stands for the trail.
import ../../share/stops { Stop }
import ../../src/guide { Guide }
import ./layout { ask_to_sign_in }
import ./report_form { NewReportDialog }
import ./sightings { LatestReport }

pub view StopList(guide: Guide, is_signed_in: Bool) {
  var reporting_on: Stop? = none

  fn start_report(stop: Stop) {
    if is_signed_in { @reporting_on = stop } else { ask_to_sign_in() }
  }

  <ol class="stops" aria-label="Water sources">
    for stop in guide.stops {
      <StopRow stop={stop} guide={guide} on.report={start_report(stop)}/>
    }
  </ol>
  if @reporting_on is some(stop) {
    <NewReportDialog
      source_id={stop.id}
      name={stop.name}
      today={guide.today}
      on.close={@reporting_on = none}
    />
  }
}

view StopRow(stop: Stop, guide: Guide, on.report) {
  <li class="stop">
    <span class="marker number">{stop.marker}</span>
    <span class="rail"><span class="dot is-{stop.status(guide.today).name}"></span></span>
    <div class="about">
      <div class="title">
        <h3><a href="/sources/{stop.id}">{stop.name}</a></h3>
        <small>{stop.kind.label}</small>
      </div>
      <LatestReport latest={stop.latest} today={guide.today}/>
    </div>
    <button class="small" aria-label="Report on {stop.name}" on.click={on.report()}>
      "Report"
    </button>
  </li>
}
