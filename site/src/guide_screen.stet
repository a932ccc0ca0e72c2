// The first screen: the trail's water, in walking order.
import browser { window }
import icons { Icon }
import locale
import time
import ../../share/ends { End }
import ../../share/stretches { Stretch }
import ../../src/account
import ../../src/guide { Guide }
import ./how_it_works { HowItWorks }
import ./layout { Layout }
import ./plan { Plan }
import ./plan_summary { PlanSummary }
import ./stop_list { StopList }
import ./stretch_drawing { StretchDrawing }
import ./stretch_picker { StretchPicker }
import ./trail_date { trail_date }

// The stretch is kept in the address, so that it can be bookmarked or sent to someone at home.
view GuideScreen(edit from: End = :empty, edit to: End = :empty) at "/" in Layout {
  live whole = await Server.guide.whole()
  live me = await Server.account.me()

  if @whole is some(guide) {
    <WaterGuide guide={guide} from={edit @from} to={edit @to} is_signed_in={@me is not none}/>
  } else {
    <EmptyGuide is_steward={@me?.is_steward == true}/>
  }
}

view WaterGuide(guide: Guide, edit from: End, edit to: End, is_signed_in: Bool) {
  live date = trail_date(guide.today, guide.trail.zone else panic("a saved trail has a zone"))
  live planned = Stretch.between(@from, @to, guide.trail.length)
    .map(stretch => Plan(guide, stretch, @date.today))

  <title>"{guide.trail.name} water guide"</title>
  <GuideHeader name={guide.trail.name} planned={@planned} fetched_on={guide.today}/>
  <div class="card stack">
    if @planned is some(plan) {
      <PlanSummary plan={plan}/>
      <StretchDrawing plan={plan}/>
    } else {
      <p class="muted" role="status">"No stretch is shown until both of its ends can be read."</p>
    }
    <StretchPicker from={edit @from} to={edit @to} trail={guide.trail}/>
  </div>
  if @planned is some(plan) { <StopList plan={plan} is_signed_in={is_signed_in}/> }
  <HowItWorks/>
}

view GuideHeader(name: Text, planned: Plan?, fetched_on: time.Date) {
  <header>
    <hgroup>
      <h1>{name}</h1>
      if planned is some(plan) {
        stretch = plan.stretch
        <p>
          "{plan.unit.place(stretch.start)} to {stretch.end} · "
          "{plan.unit.length(stretch.span().length())} · water as of {locale.date(fetched_on)}"
        </p>
      }
    </hgroup>
    <button class="screen-only wide-only" on.click={window.print()}>
      <Icon name={icons.printer}/>"Print"
    </button>
  </header>
}

view EmptyGuide(is_steward: Bool) {
  <div class="empty">
    <Icon name={icons.droplets}/>
    <h1>"No water is listed yet"</h1>
    <p>
      "This will be a trail's water guide, which learns from hikers' reports which springs dry up first."
    </p>
    <p>"It opens once a trail steward has listed its first source."</p>
    if is_steward {
      <a class="button primary" href="/steward">"Start the guide"</a>
    }
  </div>
}
