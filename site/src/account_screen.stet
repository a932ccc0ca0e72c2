// A user's own account.
import widgets/dialog
import ../../src/account
import ./kept_guide
import ./layout { Field, Layout }
import ./signal

view AccountScreen() at "/account" in Layout {
  live name = await Server.account.my_name()
  var is_changed = false

  <title>"Your account"</title>
  <header>
    <hgroup><h1>"Your account"</h1><p>"Signed in as {@name}"</p></hgroup>
    <button on.click={await sign_out()}>"Sign out"</button>
  </header>
  <form
    class="card short-form"
    on.submit={
      @is_changed = false
      await Server.account.change_password(form)
      form.reset()
      @is_changed = true
    }
  >
    <Field
      label="Current password"
      name="old_password"
      type="password"
      required
      autocomplete="current-password"
    />
    <Field
      label="New password"
      name="new_password"
      type="password"
      required
      autocomplete="new-password"
    />
    <button class="primary">"Change password"</button>
    <p role="status">
      if @is_changed { "Your password has been changed." }
    </p>
  </form>
}

// Signing out blanks the page, and only the server can fill it again.
fn sign_out() {
  if kept_guide.has_guide and not await signal.is_there() {
    is_sure = await dialog.confirm(
      "Sign out with no signal?",
      detail: "The guide will be gone until you have one again.",
      accept: "Sign out anyway",
      is_destructive: true,
    )
    if not is_sure { return }
  }

  // This waits for unfinished saves itself, and holds even if the tab is closed meanwhile.
  Server.sign_out("/")
}
