// The guide's list of sources, drawn along a line that stands for the trail.
import icons { Icon }
import time
import ../../share/nights { Night }
import ../../share/stops { Stop }
import ./hint_box { HintBox }
import ./layout { ask_to_sign_in }
import ./plan { Carry, Plan }
import ./report_form { NewReportDialog }
import ./sightings { LatestReport, short_date }
import ./stretch_drawing { Dot }

pub view StopList(plan: Plan, is_signed_in: Bool) {
  var reporting_on: Stop? = none

  fn start_report(stop: Stop) {
    if is_signed_in { @reporting_on = stop } else { ask_to_sign_in() }
  }

  if plan.stops.is_empty() { <p class="empty">"No source is listed in this stretch."</p> }
  <ol class="stops" aria-label="Water sources">
    if plan.outlook.trip is some(trip) { <StartRow date={trip.start_date} plan={plan}/> }
    for i, stop in plan.stops {
      <NightRows nights={plan.nights_before(i)} plan={plan}/>
      <StopRow stop={stop} carry={plan.carry_from(i)} plan={plan} on.report={start_report(stop)}/>
    }
    <NightRows nights={plan.nights_before(plan.stops.size)} plan={plan}/>
  </ol>
  if @reporting_on is some(stop) {
    <NewReportDialog
      source_id={stop.id}
      name={stop.name}
      today={plan.outlook.today}
      on.close={@reporting_on = none}
    />
  }
}

// The line below a row is the trail after it.
view StopRow(stop: Stop, carry: Carry?, plan: Plan, on.report) {
  live too_old_at = plan.outlook.too_old_at(stop)

  <li class="stop" class.driest={plan.is_driest_after(stop.marker)}>
    <span class="marker number">{stop.marker}</span>
    <span class="rail"><Dot stop={stop} plan={plan}/></span>
    <div class="about">
      <StopTitle stop={stop}/>
      if plan.outlook.trip is some(trip) {
        <p class="arrival">"Arrive {short_date(trip.date_at(stop.marker), plan.outlook.today)}"</p>
      }
      <LatestReport latest={stop.latest} today={plan.outlook.today}/>
      if @too_old_at is some(days) {
        <p class="too-old">
          "This report will be {days.with_commas()} days old when you arrive, so it isn't counted as water."
        </p>
      }
      <HintBox stop={stop} unit={plan.unit} today={plan.outlook.today}/>
      if carry is some(onward) { <CarryLine carry={onward} plan={plan}/> }
    </div>
    <Finding stop={stop}/>
    <button class="small screen-only" aria-label="Report on {stop.name}" on.click={on.report()}>
      "Report"
    </button>
  </li>
}

// All that can be said of these stops without knowing which day it is.
pub view UnagedStopList(stops: List<Stop>) {
  <ol class="stops" aria-label="Sources">
    for stop in stops {
      <li class="stop">
        <span class="marker number">{stop.marker}</span>
        <span class="rail"></span>
        <div class="about">
          <StopTitle stop={stop}/>
          <LatestReport latest={stop.latest} today={none}/>
        </div>
        <Finding stop={stop}/>
      </li>
    }
  </ol>
}

view StopTitle(stop: Stop) {
  <div class="title">
    <h3><a href="/sources/{stop.id}">{stop.name}</a></h3>
    <small>{stop.kind.label}</small>
  </div>
}

view StartRow(date: time.Date, plan: Plan) {
  <li class="start" class.driest={plan.is_driest_after(plan.stretch.start)}>
    <span class="marker number">{plan.stretch.start}</span>
    <span class="rail"><Icon name={icons.footprints}/></span>
    <div class="about">
      <p class="latest">"Set off on {short_date(date, plan.outlook.today)}"</p>
      if plan.carry_from_start() is some(first) { <CarryLine carry={first} plan={plan}/> }
    </div>
  </li>
}

view NightRows(nights: List<Night>, plan: Plan) {
  for night in nights key night.marker {
    <li class="night" class.driest={plan.is_driest_after(night.marker)}>
      <span class="marker number">{night.marker}</span>
      <span class="rail"><Icon name={icons.tent}/></span>
      <div class="about">
        <p class="latest">
          "Night of {short_date(night.date, plan.outlook.today)}"
          if night.is_dry { <span class="badge is-dry">"Dry camp"</span> }
        </p>
      </div>
    </li>
  }
}

// How to find the source. It's here, and not only on the source's own page, so that it's printed.
view Finding(stop: Stop) {
  <div class="finding">
    if not stop.description.is_blank() { <p>{stop.description}</p> }
    for i, text in stop.directions.texts key i {
      <p><Icon name={icons.signpost}/>{text}</p>
    }
    if stop.directions.total > stop.directions.texts.size {
      <a href="/sources/{stop.id}">"All {stop.directions.total} directions"</a>
    }
  </div>
}

view CarryLine(carry: Carry, plan: Plan) {
  live goal = carry.goal else "the end of your stretch"
  live end = plan.ends_of(carry.span).1

  <p class="carry">
    <Icon name={icons.arrow_down}/>"Carry {plan.unit.length(carry.span.length())} to {@goal}"
    if plan.outlook.trip is some(trip) {
      " ({plan.unit.place_in_sentence(@end)}), "
      "arriving {short_date(trip.date_at(@end), plan.outlook.today)}"
    }
  </p>
  if plan.load(carry.span) is some(load) {
    <p class="load" class.too-heavy={load.is_too_heavy()}>
      <strong>"Leave with {load.liters} liters"</strong>
      if load.dry_camps > 0 {
        ", allowing for {load.dry_camps.with_noun("dry camp", "dry camps")}"
      }
      "."
      if load.is_too_heavy() {
        <strong>" Too heavy: that's {load.excess} liters more than you can hold."</strong>
      }
    </p>
  }
}
