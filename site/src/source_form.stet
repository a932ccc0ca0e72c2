// The dialogs in which a steward adds sources or edits one.
import editing { Draft }
import widgets/dialog
import widgets/toasts
import ../../share/markers { Unit }
import ../../share/water { SourceKind }
import ../../src/sources { ListedSource, SourceDetails }
import ./layout { Field }

pub view NewSourceDialog(unit: Unit, on.close) {
  var draft = Draft<SourceDetails>.blank()

  <dialog.Dialog aria-label="Add a source" on.close={on.close()}>
    <h2>"Add a source"</h2>
    <form
      edits={edit @draft}
      key={1}
      on.submit={
        _ = await Server.sources.add(form)
        form.reset()
        toasts.show("The source is in the guide.", kind: :success)
        on.close()
      }
    >
      <SourceFields source={edit @draft} unit={unit}/>
      <footer>
        <button type="button" on.click={on.close()}>"Cancel"</button>
        <button class="primary">"Add to the guide"</button>
      </footer>
    </form>
  </dialog.Dialog>
}

pub view PasteDialog(unit: Unit, on.close) {
  <dialog.Dialog aria-label="Paste a list" on.close={on.close()}>
    <h2>"Paste a list"</h2>
    <form
      on.submit={
        added = await Server.sources.add_pasted(form)
        form.reset()
        toasts.show("Added {added.with_noun("new source", "new sources")}.", kind: :success)
        on.close()
      }
    >
      <p class="muted">
        "Put each source on a line: its {unit.marker_word.lower_ascii()}, its name, its kind (spring, creek, "
        "lake, tank or tap), and a description if you like. Use commas, or copy from a spreadsheet."
      </p>
      <label>
        "Sources to add"
        <textarea
          name="text"
          style.min-height="10rem"
          placeholder="8.3, Bathtub Spring, spring, A pipe below the trail"
          required
          autofocus
        ></textarea>
      </label>
      <footer>
        <button type="button" on.click={on.close()}>"Cancel"</button>
        <button class="primary">"Add them all"</button>
      </footer>
    </form>
  </dialog.Dialog>
}

pub view EditSourceDialog(source: ListedSource, unit: Unit, on.close) {
  var draft = Draft.of(source.details)

  <dialog.Dialog aria-label="Edit this source" on.close={on.close()}>
    <h2>"Edit this source"</h2>
    <form
      edits={edit @draft}
      key={source.id}
      on.submit={
        await Server.sources.update(source.id, form)
        on.close()
      }
    >
      <SourceFields source={edit @draft} unit={unit}/>
      <footer>
        <button type="button" on.click={on.close()}>"Cancel"</button>
        <button class="primary">"Save"</button>
      </footer>
    </form>
  </dialog.Dialog>
}

view SourceFields(edit source: Draft<SourceDetails>, unit: Unit) {
  <Field label="Name" value={edit @source.name} required autofocus/>
  <div class="field-pair">
    <Field label={unit.marker_word} inputmode="decimal" value={edit @source.marker} required/>
    <label>
      "Kind"
      <select value={edit @source.kind}>
        for kind in SourceKind.all { <option value={kind.name}>{kind.label}</option> }
      </select>
    </label>
  </div>
  <label>"Description" <textarea value={edit @source.description}></textarea></label>
}
