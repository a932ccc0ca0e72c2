// The steward's table of sources, which includes the retired ones.
import calls
import fields
import extra/data_table { DataTable }
import widgets/dialog
import ../../share/markers { Distance, Unit }
import ../../src/sources { ListedSource }
import ./source_form { EditSourceDialog }

data SourceRow { id: Text, name: Text, marker: Distance, kind: Text, status: Text }

SourceRow is fields.Fields

fn SourceRow.new(source: ListedSource) -> SourceRow {
  SourceRow {
    id: source.id,
    name: source.details.name,
    marker: source.details.marker,
    kind: source.details.kind.label,
    status: if source.is_retired { "Retired" } else { "In the guide" },
  }
}

pub view SourceTable(listed: List<ListedSource>, unit: Unit) {
  var editing_id: Text? = none
  live columns = [
    data_table.column("name", "Source"),
    data_table.column("marker", unit.marker_word),
    data_table.column("kind", "Kind", filter: true),
    data_table.column("status", "Status", filter: true),
    data_table.actions_column("Actions", width: 180),
  ]
  live rows = listed.map(source => SourceRow(source))
  live table = data_table.table(@rows, row => row.id, @columns, default_sort: "marker")

  <DataTable table={@table} label="Sources" empty="Add the first source, and the guide opens.">
    view cell(row, field) {
      if field == "name" {
        <a href="/sources/{row.id}">{row.name}</a>
      } else if field != "actions" {
        {@table.cell_text(row, field)}
      } else if listed.first_where(it => it.id == row.id) is some(source) {
        <SourceButtons source={source} on.edit={@editing_id = row.id}/>
      }
    }
  </DataTable>
  if listed.first_where(it => it.id == @editing_id) is some(source) {
    <EditSourceDialog source={source} unit={unit} on.close={@editing_id = none}/>
  }
}

view SourceButtons(source: ListedSource, on.edit) {
  live name = source.details.name
  live decision = calls.deciding_on(source)

  <div class="row row-buttons">
    <button class="ghost small" aria-label="Edit {@name}" on.click={on.edit()}>"Edit"</button>
    if source.is_retired {
      <button
        class="ghost small"
        aria-label="Bring back {@name}"
        on.click={await Server.sources.set_retired(@decision.seen, false)}
      >
        "Bring back"
      </button>
    } else {
      <button
        class="ghost small"
        aria-label="Retire {@name}"
        on.click={
          if await confirm_retiring(@name) {
            await Server.sources.set_retired(@decision.seen, true)
          }
        }
      >
        "Retire"
      </button>
    }
  </div>
}

fn confirm_retiring(name: Text) -> Bool {
  detail = "It leaves the guide, but its reports are kept, and you can bring it back."
  await dialog.confirm("Retire {name}?", detail: detail, accept: "Retire it")
}
