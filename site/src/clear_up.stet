// The dialog in which a steward clears up after a disabled account.
import calls
import widgets/dialog
import widgets/toasts
import ../../src/people { Person }
import ../../src/state { Leftovers }
import ./layout { Field }

pub view ClearUpDialog(person: Person, on.close) {
  live left = Server.people.left_by(person.id)

  <dialog.Dialog aria-label="Clear up after this account" on.close={on.close()}>
    <hgroup><h2>"Clear up after {person.name}?"</h2><p class="note">{person.email}</p></hgroup>
    if @left is some(leftovers) {
      <ClearUpForm account_id={person.id} left={leftovers} on.close={on.close()}/>
    } else {
      <p role="status">{@left.failure?.message else "Counting…"}</p>
      <footer><button on.click={on.close()}>"Cancel"</button></footer>
    }
  </dialog.Dialog>
}

view ClearUpForm(account_id: Text, left: Leftovers, on.close) {
  live decision = calls.deciding_on(left)

  <form
    on.submit={
      await Server.people.clear_up(account_id, @decision.seen, form)
      toasts.show("Nothing from that account counts now.", kind: :success)
      on.close()
    }
  >
    <p>
      "This sets aside {left.reports.with_noun("report", "reports")}, and deletes "
      "{left.directions.with_noun("set", "sets")} of directions."
    </p>
    <p>"Everyone will see your reason on each report. The directions can't be brought back."</p>
    <Field label="Reason" name="reason" required autofocus/>
    <footer>
      <button type="button" on.click={on.close()}>"Cancel"</button>
      <button class="primary">"Clear up"</button>
    </footer>
  </form>
}
