// What the screens share.
import avatar { Avatar }
import icons { Icon }
import router
import widgets/dialog
import widgets/toasts
import widgets/tooltips
import ../../src/account { Profile }
import ./session
import ./sign_in { SignInAgain, SignInForm }

var is_signing_in = false

// Signing in loads the same address afresh, so a visitor keeps their place.
pub fn ask_to_sign_in() { @is_signing_in = true }

pub fn stop_signing_in() { @is_signing_in = false }

// Goes around every screen.
pub view Layout(children: view()) {
  live me = await Server.account.me()

  task live { await Server.follow_changes() }

  task watch_session {
    restart on @me is none

    session.note(@me is not none)
  }

  // Signing in again may need no reload.
  task close_sign_in {
    restart on session.has_ended, session.hides_screen

    stop_signing_in()
  }

  <title>"Springs That Run Together"</title>
  if session.hides_screen { <SignInAgain/> }

  // An invisible screen keeps its typing and its scroll position.
  <div class="shell" class.signed-out={session.hides_screen}>
    <TopBar me={session.unless_ended(@me)}/>
    <main class="flow"><SessionNotice/> children()</main>
  </div>
  if @is_signing_in {
    <dialog.Dialog aria-label="Sign in or join" class="sign-in" on.close={stop_signing_in()}>
      <SignInForm/>
    </dialog.Dialog>
  }
  <dialog.ConfirmDialog/>
  <toasts.ToastList/>
  <tooltips.Tooltips/>

  // The last title wins, and the screen's may be private.
  if session.hides_screen { <title>"Sign in again"</title> }
}

pub view SessionNotice() {
  if session.has_ended {
    <div class="alert row screen-only session-notice">
      <p role="status">"Your session has ended. You can still read the guide."</p>
      <button type="button" class="small end" on.click={ask_to_sign_in()}>"Sign in again"</button>
    </div>
  }
}

view TopBar(me: Profile?) {
  <header>
    <a class="brand" href="/"><Icon name={icons.droplets}/>"Springs That Run Together"</a>
    <nav>
      <NavLink to="/" icon={icons.route} label="Guide"/>
      <NavLink to="/seasons" icon={icons.calendar_range} label="Seasons"/>
      if me is not none {
        <NavLink to="/my-reports" icon={icons.notebook_pen} label="My reports"/>
      }
      if me?.is_steward == true {
        <NavLink to="/steward" icon={icons.signpost} label="Sources"/>
        <NavLink to="/people" icon={icons.users} label="People"/>
      }
    </nav>
    <div class="row">
      if me is some(profile) {
        <a class="account-link" href="/account" aria-label="Your account">
          <Avatar name={profile.name}/>
        </a>
      } else {
        <button class="small" on.click={ask_to_sign_in()}>"Sign in or join"</button>
      }
    </div>
  </header>
}

view NavLink(to: Href, icon: icons.Drawing, label: Str) {
  live is_current = "/{router.segments().join("/")}" == "{to}"

  <a href={to} aria-current={if @is_current { "page" }}>
    <Icon name={icon}/>{label}
  </a>
}

// An input and its label. If what's typed is refused, Stet puts the reason after the label, inside
// the div.
pub view Field(label: Str, ...input) {<div><label>{label} <input .../></label></div>}
