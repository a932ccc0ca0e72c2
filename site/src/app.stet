// The page. Each screen is a view with an address. To add one, write it in a file of its own and
// import that file here.
import calls { CallError }
import ./layout { Layout }
import ./account_screen
import ./guide_screen
import ./links { FollowLinksIfOutOfDate }
import ./people_screen
import ./reset_screens
import ./steward_screen
import ./source_screen
import ./my_reports_screen
import ./seasons_screen
import ./whats_new_screen
import ./session { OpenToAnyone }
import ./sign_in { SignInForm }

// This takes a screen's place if there's no such address, or if a query that the screen awaits is
// refused.
view ErrorPage(error: CallError) at else in Layout {
  if error.kind is :signed_out {
    // If a session has ended, the layout is already offering a sign-in.
    if not session.has_ended { <SignInForm/> }
  } else {
    <OpenToAnyone/>
    <FollowLinksIfOutOfDate refusal={error}/>
    <h1>{error.message}</h1>
    <a href="/">"Go to the guide"</a>
  }
}
