// The first screen: the trail's water, in walking order.
import browser { window }
import icons { Icon }
import locale
import time
import ../../share/given_numbers { GivenNumber }
import ../../share/outlooks { Outlook }
import ../../share/stops { Stop }
import ../../share/stretches { Stretch }
import ../../share/trips { GivenTrip }
import ../../src/account
import ../../src/guide { Guide }
import ./how_it_works { HowItWorks }
import ./kept_guide
import ./layout { Layout }
import ./links { FollowLinksIfOutOfDate }
import ./plan { Plan }
import ./plan_summary { PlanSummary }
import ./session { OpenToAnyone }
import ./stop_list { StopList, UnagedStopList }
import ./stretch_drawing { StretchDrawing }
import ./stretch_picker { StretchPicker }
import ./trail_date { NotYetLoaded, trail_date }
import ./trip_picker { TripPicker }
import ./trip_summary { TripSummary }

// The stretch and the trip are kept in the address, so that they can be bookmarked or sent to
// someone at home. No query takes them, so they can be changed with no signal.
view GuideScreen(
  edit from: GivenNumber = :empty,
  edit to: GivenNumber = :empty,
  edit start: Text = "",
  edit daily: GivenNumber = :empty,
  edit liters: GivenNumber = :empty,
  edit camp: GivenNumber = :empty,
  edit room: GivenNumber = :empty,
) at "/" in Layout {
  live kept = kept_guide.follow()
  live asked = Server.account.me()
  live me = session.unless_ended(@asked else none)
  live given = GivenTrip {
    start_date: @start,
    days_walk: @daily,
    per_day: @liters,
    per_dry_camp: @camp,
    room: @room,
  }

  <OpenToAnyone/>
  <FollowLinksIfOutOfDate refusal={@kept.failure}/>

  // Stet says so itself if there's no signal.
  if @kept.latest is not :not_yet
      and @kept.failure is some(error)
      and error.kind is not :unreachable {
    <p class="alert warning" role="alert">
      "This guide couldn't be brought up to date. {error.message}"
    </p>
  }
  match @kept.latest {
    :listed(guide) => {
      stretch = Stretch.between(@from, @to, guide.trail.length)
      <WaterGuide guide={guide} stretch={stretch} given={@given} is_signed_in={@me is not none}>
        <StretchPicker from={edit @from} to={edit @to} trail={guide.trail}/>
        <TripPicker
          start_date={edit @start}
          days_walk={edit @daily}
          per_day={edit @liters}
          per_dry_camp={edit @camp}
          room={edit @room}
          faults={@given.faults(stretch)}
          unit={guide.trail.unit}
        />
      </WaterGuide>
    }
    :no_sources => <EmptyGuide is_steward={@me?.is_steward == true}/>
    :not_yet => if @kept.failure is some(error) {
      <h1>{error.message}</h1>
    } else {
      <p class="muted" role="status">"The guide hasn't finished loading."</p>
    }
  }
}

// What the screen says of the water. With no stretch, it has neither a plan nor unaged stops.
data Contents {
  is_unfinished: Bool = false,
  is_trip_uncounted: Bool = false,
  plan: Plan? = none,
  unaged_stops: List<Stop>? = none,
}

// With no today, it has only what no new day could make false.
fn Contents.new(guide: Guide, stretch: Stretch?, given: GivenTrip, today: time.Date?) -> Contents {
  day = today else return Contents {
    is_unfinished: true,
    unaged_stops: stretch.map(walked => walked.stops_passed(guide.stops)),
  }

  Contents {
    is_trip_uncounted: not given.faults(stretch).is_empty(),
    plan: stretch.map(walked => Plan(guide, walked, Outlook {
      today: day,
      trip: given.along(walked),
    })),
  }
}

// Its children are the boxes in which the stretch and the trip are given. They're outside every
// branch, so that they keep their focus and their typing when the rest changes.
view WaterGuide(
  guide: Guide,
  stretch: Stretch?,
  given: GivenTrip,
  is_signed_in: Bool,
  children: view(),
) {
  live date = trail_date(guide.today, guide.trail.zone else panic("a saved trail has a zone"))
  live shown = Contents(guide, stretch, given, @date.today)

  <title>"{guide.trail.name} water guide"</title>
  if @shown.is_unfinished { <NotYetLoaded/> }
  <GuideHeader name={guide.trail.name} planned={@shown.plan} fetched_on={guide.today}/>
  <div class="card stack">
    if @shown.is_trip_uncounted {
      <p class="alert warning" role="status">
        "Your trip isn't counted, since a value is missing or can't be used. This is the guide for today."
      </p>
    }
    if @shown.plan is some(plan) {
      <PlanSummary plan={plan}/>
      if plan.outlook.trip is some(trip) { <TripSummary trip={trip} plan={plan}/> }
      <StretchDrawing plan={plan}/>
    } else if stretch is none {
      <p class="muted" role="status">"No stretch is shown until both of its ends can be read."</p>
    }
    children()
  </div>
  if @shown.plan is some(plan) { <StopList plan={plan} is_signed_in={is_signed_in}/> }
  if @shown.unaged_stops is some(stops) { <UnagedStopList stops={stops}/> }
  if not @shown.is_unfinished { <HowItWorks/> }
}

view GuideHeader(name: Text, planned: Plan?, fetched_on: time.Date) {
  <header>
    <hgroup>
      <h1>{name}</h1>
      if planned is some(plan) {
        stretch = plan.stretch
        <p>
          "{plan.unit.place(stretch.start)} to {stretch.end} · "
          "{plan.unit.length(stretch.span().length())} · water as of {locale.date(fetched_on)}"
        </p>
      }
    </hgroup>
    <div class="row screen-only">
      <a class="button" href="/whats-new"><Icon name={icons.history}/>"What's new"</a>
      <button class="wide-only" on.click={window.print()}>
        <Icon name={icons.printer}/>"Print"
      </button>
    </div>
  </header>
}

view EmptyGuide(is_steward: Bool) {
  <div class="empty">
    <Icon name={icons.droplets}/>
    <h1>"No water is listed yet"</h1>
    <p>
      "This will be a trail's water guide, which learns from hikers' reports which springs dry up first."
    </p>
    <p>"It opens once a trail steward has listed its first source."</p>
    if is_steward {
      <a class="button primary" href="/steward">"Start the guide"</a>
    }
  </div>
}
