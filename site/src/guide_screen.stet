// The first screen: the trail's water, in walking order.
import browser { window }
import icons { Icon }
import locale
import ../../share/markers { Marker }
import ../../src/account
import ../../src/guide
import ./how_it_works { HowItWorks }
import ./layout { Layout }
import ./plan { Plan }
import ./plan_summary { PlanSummary }
import ./stop_list { StopList }
import ./stretch_drawing { StretchDrawing }
import ./stretch_picker { StretchPicker }

// The stretch is kept in the address, so that it can be bookmarked or sent to someone at home.
view GuideScreen(edit from: Marker? = none, edit to: Marker? = none) at "/" in Layout {
  live whole = await Server.guide.whole()
  live me = await Server.account.me()

  if @whole is some(guide) {
    plan = Plan(guide, @from, @to)
    <title>"{guide.trail.name} water guide"</title>
    <GuideHeader name={guide.trail.name} plan={plan}/>
    <div class="card stack">
      <PlanSummary plan={plan}/>
      <StretchDrawing plan={plan}/>
      <StretchPicker from={edit @from} to={edit @to} trail={guide.trail}/>
    </div>
    <StopList plan={plan} is_signed_in={@me is not none}/>
    <HowItWorks/>
  } else {
    <EmptyGuide is_steward={@me?.is_steward == true}/>
  }
}

view GuideHeader(name: Text, plan: Plan) {
  live stretch = plan.stretch

  <header>
    <hgroup>
      <h1>{name}</h1>
      <p>
        "{plan.unit.place(@stretch.start)} to {@stretch.end} · "
        "{plan.unit.length(@stretch.span().length())} · water as of {locale.date(plan.today)}"
      </p>
    </hgroup>
    <button class="screen-only wide-only" on.click={window.print()}>
      <Icon name={icons.printer}/>"Print"
    </button>
  </header>
}

view EmptyGuide(is_steward: Bool) {
  <div class="empty">
    <Icon name={icons.droplets}/>
    <h1>"No water is listed yet"</h1>
    <p>
      "This will be a trail's water guide, which learns from hikers' reports which springs dry up first."
    </p>
    <p>"It opens once a trail steward has listed its first source."</p>
    if is_steward {
      <a class="button primary" href="/steward">"Start the guide"</a>
    }
  </div>
}
