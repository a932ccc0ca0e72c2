// The buttons and dialogs with which a hiker makes, edits and deletes a report.
import calls
import editing { Draft }
import icons { Icon }
import time
import widgets/dialog
import widgets/toasts
import ../../share/water { Flow, Sighting }
import ./bylines { WhoSeesYourName }
import ./layout { SessionNotice }
import ./sightings { flow_icon }
import ../../src/reports

pub view NewReportDialog(source_id: Text, name: Text, today: time.Date, on.close) {
  var draft = Draft<Sighting>.blank().preset((edit new) => new.day.set(today))

  <dialog.Dialog aria-label="Report on {name}" on.close={on.close()}>
    <h2>"How was {name}?"</h2>
    <SessionNotice/>
    <form
      edits={edit @draft}
      key={source_id}
      on.submit={
        _ = await Server.reports.add(source_id, form)
        form.reset()
        toasts.show("Thank you. Your report is in the guide.", kind: :success)
        on.close()
      }
    >
      <SightingFields sighting={edit @draft} today={today}/>
      <footer>
        <button type="button" on.click={on.close()}>"Cancel"</button>
        <button class="primary">"Send report"</button>
      </footer>
    </form>
  </dialog.Dialog>
}

// Edit and Delete, for one of the hiker's own reports. `what` tells it from the others on the
// screen.
pub view OwnReportButtons(id: Text, sighting: Sighting, what: Text, today: time.Date?) {
  live decision = calls.deciding_on(sighting)
  var is_editing = false

  <div class="row row-buttons">
    <button class="ghost small" aria-label="Edit {what}" on.click={@is_editing = true}>
      "Edit"
    </button>
    <button
      class="ghost small"
      aria-label="Delete {what}"
      on.click={
        if await dialog.confirm("Delete {what}?", accept: "Delete it", is_destructive: true) {
          await Server.reports.delete(id, @decision.seen)
        }
      }
    >
      "Delete"
    </button>
  </div>
  if @is_editing and today is some(date) {
    <EditReportDialog id={id} saved={sighting} today={date} on.close={@is_editing = false}/>
  }
}

view EditReportDialog(id: Text, saved: Sighting, today: time.Date, on.close) {
  var draft = Draft.of(saved)

  <dialog.Dialog aria-label="Edit your report" on.close={on.close()}>
    <h2>"Edit your report"</h2>
    <form
      edits={edit @draft}
      key={id}
      on.submit={
        await Server.reports.update(id, form)
        on.close()
      }
    >
      <SightingFields sighting={edit @draft} today={today}/>
      <footer>
        <button type="button" on.click={on.close()}>"Cancel"</button>
        <button class="primary">"Save"</button>
      </footer>
    </form>
  </dialog.Dialog>
}

// Neither flow is chosen to begin with, so that nobody reports water by accident.
view SightingFields(edit sighting: Draft<Sighting>, today: time.Date) {
  <fieldset class="flow-choices" aria-label="What you found">
    for flow in Flow.all {
      <label class="is-{flow.name}">
        <input type="radio" name="flow" value={flow.name} checked={edit @sighting.flow} required/>
        <Icon name={flow_icon(flow)}/>
        {flow.label}
      </label>
    }
  </fieldset>
  <label>
    "Day you were there" <input type="date" value={edit @sighting.day} max={today} required/>
  </label>
  <label>
    "Note (optional)"
    <textarea value={edit @sighting.note} placeholder="How strong was it? How clear?"></textarea>
  </label>
  <WhoSeesYourName/>
}
