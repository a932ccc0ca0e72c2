// The first screen: the trail's water, in walking order.
import icons { Icon }
import ../../src/account
import ../../src/guide { Guide }
import ./layout { Layout }
import ./stop_list { StopList }

view GuideScreen() at "/" in Layout {
  live whole = await Server.guide.whole()
  live me = await Server.account.me()

  if @whole is some(guide) {
    <title>"{guide.trail.name} water guide"</title>
    <hgroup><h1>{guide.trail.name}</h1></hgroup>
    <StopList guide={guide} is_signed_in={@me is not none}/>
  } else {
    <EmptyGuide is_steward={@me?.is_steward == true}/>
  }
}

view EmptyGuide(is_steward: Bool) {
  <div class="empty">
    <Icon name={icons.droplets}/>
    <h1>"No water is listed yet"</h1>
    <p>"The guide opens once a trail steward has listed its first source."</p>
    if is_steward {
      <a class="button primary" href="/steward">"Start the guide"</a>
    }
  </div>
}
