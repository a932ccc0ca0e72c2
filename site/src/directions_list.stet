// Hikers' directions to a source, and the forms for the reader's own.
import calls
import editing { Draft }
import locale
import widgets/dialog
import ../../src/directions
import ../../src/state { DirectionsText, ShownDirections }
import ./bylines { Author, WhoSeesYourName, author }
import ./layout { ask_to_sign_in }

pub view DirectionsList(
  source_id: Text,
  written: List<ShownDirections>,
  is_open: Bool,
  is_signed_in: Bool,
) {
  var is_adding = false

  if written.is_empty() { <p class="muted">"Nobody has said how to find it yet."</p> }
  <ul class="list directions">
    for i, shown in written key (shown.id else "{i}") { <DirectionsRow shown={shown}/> }
  </ul>
  if @is_adding {
    <NewDirections source_id={source_id} on.close={@is_adding = false}/>
  } else if is_open and not written.any(it => it.byline.is_mine) {
    <div>
      <button on.click={if is_signed_in { @is_adding = true } else { ask_to_sign_in() }}>
        "Add directions"
      </button>
    </div>
  }
}

view DirectionsRow(shown: ShownDirections) {
  live decision = calls.deciding_on(shown.text)
  var is_editing = false

  <li>
    if @is_editing and shown.id is some(id) {
      <DirectionsEditor id={id} saved={shown.text} on.close={@is_editing = false}/>
    } else {
      <div class="entry">
        <p class="note">{shown.text}</p>
        <span class="age">"{locale.date(shown.day)} · " <Author byline={shown.byline}/></span>
      </div>
      if shown.byline.is_mine {
        <button class="ghost small" aria-label="Edit your directions" on.click={@is_editing = true}>
          "Edit"
        </button>
      }
      if shown.id is some(id) {
        <button
          class="ghost small"
          aria-label="Delete directions from {author(shown.byline)}"
          on.click={
            if await dialog.confirm(
              "Delete these directions?",
              accept: "Delete them",
              is_destructive: true,
            ) {
              await Server.directions.delete(id, @decision.seen)
            }
          }
        >
          "Delete"
        </button>
      }
    }
  </li>
}

view NewDirections(source_id: Text, on.close) {
  <form
    on.submit={
      _ = await Server.directions.add(source_id, form)
      form.reset()
      on.close()
    }
  >
    <label>
      "Your directions"
      <textarea
        name="text"
        placeholder="Where do you leave the trail, and what do you look for?"
        required
        autofocus
      ></textarea>
    </label>
    <FormEnd on.cancel={on.close()}/>
  </form>
}

view DirectionsEditor(id: Text, saved: DirectionsText, on.close) {
  var draft = Draft.of(saved)

  <form
    edits={edit @draft}
    key={id}
    on.submit={
      await Server.directions.update(id, form)
      on.close()
    }
  >
    <label>"Your directions" <textarea value={edit @draft} required autofocus></textarea></label>
    <FormEnd on.cancel={on.close()}/>
  </form>
}

view FormEnd(on.cancel) {
  <WhoSeesYourName/>
  <div class="row">
    <button class="primary">"Save directions"</button>
    <button type="button" on.click={on.cancel()}>"Cancel"</button>
  </div>
}
