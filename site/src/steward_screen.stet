// Where a steward looks after the trail and its sources.
import widgets/dialog
import ../../src/sources
import ../../src/trail { TrailDetails }
import ./layout { Layout }
import ./source_form { NewSourceDialog, PasteDialog }
import ./source_table { SourceTable }
import ./trail_form { TrailForm }

view StewardScreen() at "/steward" in Layout {
  live described = await Server.trail.details()
  live listed = await Server.sources.list()

  <title>"Trail and sources"</title>
  if @described is some(details) {
    <TrailHeader details={details}/>
    <SourceTable listed={@listed} unit={details.unit}/>
  } else {
    <hgroup>
      <h1>"Start your guide"</h1>
      <p>"Describe the trail, and then list its water."</p>
    </hgroup>
    <div class="card short-form"><TrailForm saved={none} on.close={}/></div>
  }
}

type Task = edit_trail | paste_list | add_source

view TrailHeader(details: TrailDetails) {
  var open_task: Task? = none

  <header>
    <hgroup>
      <h1>"Trail and sources"</h1>
      <p>"{details.name} · {details.unit.length(details.length)} · {details.zone else ""}"</p>
    </hgroup>
    <button on.click={@open_task = :edit_trail}>"Edit the trail"</button>
    <button on.click={@open_task = :paste_list}>"Paste a list"</button>
    <button class="primary" on.click={@open_task = :add_source}>"Add a source"</button>
  </header>
  match @open_task {
    some(:edit_trail) => {
      <dialog.Dialog aria-label="The trail" on.close={@open_task = none}>
        <h2>"The trail"</h2>
        <TrailForm saved={details} on.close={@open_task = none}/>
      </dialog.Dialog>
    }
    some(:paste_list) => <PasteDialog unit={details.unit} on.close={@open_task = none}/>
    some(:add_source) => <NewSourceDialog unit={details.unit} on.close={@open_task = none}/>
    none => {}
  }
}
