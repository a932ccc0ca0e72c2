// All that's known of one source.
import icons { Icon }
import time
import ../../src/account
import ../../src/directions
import ../../src/guide { SourcePage }
import ../../src/reports
import ./comparison_list { ComparisonList }
import ./directions_list { DirectionsList }
import ./hint_box { HintBox }
import ./layout { Layout, ask_to_sign_in }
import ./report_form { NewReportDialog }
import ./report_list { ReportList }
import ./session { OpenToAnyone }
import ./sightings { LatestReport }
import ./trail_date { NotYetLoaded, trail_date }

view SourceScreen(id: Text, edit reports_page: Int = 1) at "/sources/{id}" in Layout {
  live page = await Server.guide.source(id)
  live listed = await Server.reports.on_source(id, @reports_page)
  live written = await Server.directions.to_source(id)
  live me = await Server.account.me()
  live date = trail_date(@page.today, @page.zone)

  // Only a row with an id has a name.
  if @listed.reports.all(it => it.id is none) and @written.all(it => it.id is none) {
    <OpenToAnyone/>
  }
  <title>{@page.stop.name}</title>
  if @date.today is none { <NotYetLoaded/> }
  <SourceHeader page={@page} today={@date.today} is_signed_in={@me is not none}/>
  if @page.is_retired {
    <p class="alert warning">"A steward has retired this source, so it isn't in the guide."</p>
  }
  <div class="columns">
    <div class="stack">
      <div class="card entry summary">
        <h2>"Latest report"</h2>
        <LatestReport latest={@page.stop.latest} today={@date.today}/>
        if @date.today is some(today) {
          <HintBox stop={@page.stop.aged_to(today)} unit={@page.unit} today={today}/>
        }
      </div>
      <div class="card entry">
        <h2>"Directions"</h2>
        <DirectionsList
          source_id={id}
          written={@written}
          is_open={not @page.is_retired}
          is_signed_in={@me is not none}
        />
      </div>
    </div>
    <div class="card entry">
      <h2>"Reports"</h2>
      <ReportList
        listed={@listed}
        today={@date.today}
        is_steward={@me?.is_steward == true}
        on.turn={@reports_page = value}
      />
    </div>
  </div>
  if not @page.is_retired and @date.today is some(today) {
    <section>
      <hgroup>
        <h2>"Springs that run with it"</h2>
        <p>"Its nearest neighbors, in the past weeks when both were reported."</p>
      </hgroup>
      <ComparisonList
        name={@page.stop.name}
        comparisons={@page.comparisons}
        unit={@page.unit}
        today={today}
      />
    </section>
  }
}

view SourceHeader(page: SourcePage, today: time.Date?, is_signed_in: Bool) {
  var is_reporting = false
  live stop = page.stop

  <header>
    <hgroup>
      <h1>{@stop.name}</h1>
      <p>"{page.unit.place(@stop.marker)} · {@stop.kind.label}"</p>
      if not @stop.description.is_blank() { <p class="note">{@stop.description}</p> }
    </hgroup>
    if not page.is_retired {
      <button
        class="primary"
        on.click={if is_signed_in { @is_reporting = true } else { ask_to_sign_in() }}
      >
        <Icon name={icons.plus}/>
        "Add a report"
      </button>
    }
  </header>
  if @is_reporting and today is some(date) {
    <NewReportDialog
      source_id={@stop.id}
      name={@stop.name}
      today={date}
      on.close={@is_reporting = false}
    />
  }
}
