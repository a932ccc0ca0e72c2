// A steward's button for a report that seems to be wrong.
import calls
import widgets/dialog
import ../../src/reports
import ../../src/state { ShownReport, Standing }
import ./layout { Field }

// `what` tells this report from the others on the screen.
pub view SetAsideButton(id: Text, report: ShownReport, what: Text) {
  live decision =
    calls.deciding_on(Standing { sighting: report.sighting, set_aside: report.set_aside })
  var is_asking = false

  if report.set_aside is none {
    <button class="ghost small" aria-label="Set aside {what}" on.click={@is_asking = true}>
      "Set aside"
    </button>
  } else {
    <button
      class="ghost small"
      aria-label="Count {what} again"
      on.click={await Server.reports.count_again(id, @decision.seen)}
    >
      "Count it again"
    </button>
  }
  if @is_asking {
    <dialog.Dialog aria-label="Set this report aside" on.close={@is_asking = false}>
      <h2>"Set this report aside?"</h2>
      <p>"It stays on this page with your reason, but the guide and its hints ignore it."</p>
      <form
        on.submit={
          await Server.reports.set_aside(id, @decision.seen, form)
          @is_asking = false
        }
      >
        <Field label="Reason" name="reason" required autofocus/>
        <footer>
          <button type="button" on.click={@is_asking = false}>"Cancel"</button>
          <button class="primary">"Set it aside"</button>
        </footer>
      </form>
    </dialog.Dialog>
  }
}
