// The form in which a steward describes the trail.
import editing { Draft }
import widgets/combobox { Option }
import ../../share/markers { Unit }
import ../../src/trail { TrailDetails }
import ./layout { Field }

// `saved` is none for a new guide, whose form can't be closed.
pub view TrailForm(saved: TrailDetails?, on.close) {
  var draft = Draft.of(saved)
  var typed_zone = ""
  live zones = Server.trail.find_zones(@typed_zone)

  <form
    edits={edit @draft}
    key={1}
    on.submit={
      await Server.trail.describe(form)
      on.close()
    }
  >
    <Field label="Trail's name" value={edit @draft.name} required/>
    <div class="field-pair">
      <Field label="Length" inputmode="decimal" value={edit @draft.length} required/>
      <label>
        "Unit"
        <select value={edit @draft.unit}>
          for unit in Unit.all { <option value={unit.name}>{unit.name}</option> }
        </select>
      </label>
    </div>
    if saved is not none {
      <small>"Changing the unit doesn't convert the sources' markers."</small>
    }
    <label>
      "Time zone"
      <combobox.SelectField
        value={edit @draft.zone}
        options={@zones.map(names => names.map(zone_option))}
        saved={saved?.zone.map(zone_option)}
        placeholder="Type a big city, such as Denver"
        required
        on.search={@typed_zone = value}
      />
    </label>
    <footer>
      if saved is not none {
        <button type="button" on.click={on.close()}>"Cancel"</button>
      }
      <button class="primary">"Save the trail"</button>
    </footer>
  </form>
}

fn zone_option(name: Text) -> Option { Option { value: name, label: name } }
