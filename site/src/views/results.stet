// The table of results.
import fields
import icons { Icon }
import extra/data_table { column }
import ../result_store
import ../result_table { Record }
import ../settings { Setting, Settings }
import ./side_by_side { SideBySide }
import ./tally_figures { average_length }
import ./trial_form

data Row {
  number: Int,
  is_disturbed: Bool,
  settings: Settings,
  molecules: Int,
  linked: Text,
  average: Text,
  longest: Int,
  material: Text,
}

Row is fields.Fields

fn row_of(record: Record) -> Row {
  outcome = record.outcome
  Row {
    number: record.number,
    is_disturbed: outcome.is_disturbed,
    settings: outcome.settings,
    molecules: outcome.tally.molecules,
    linked: "{outcome.tally.linked_percent}%",
    average: average_length(outcome.tally),
    longest: outcome.tally.longest,
    material: outcome.material.label,
  }
}

// None of them sorts, since the newest result is always first.
fn columns() -> List<data_table.Column> {
  [column("number", "Trial", sortable: false)]
    + Setting.all.map(setting => column("settings.{setting.name}", setting.label, sortable: false))
    + [
      column("molecules", "Molecules", sortable: false),
      column("linked", "Linked", sortable: false, numeric: true),
      column("average", "Average length", sortable: false, numeric: true),
      column("longest", "Longest", sortable: false),
      column("material", "Material", sortable: false),
      data_table.actions_column("Copy or delete", width: 96),
    ]
}

pub view Results() {
  live rows = result_store.records.map(row_of)
  live table = data_table.table(@rows, row => "{row.number}", columns(), selectable: true)
  live chosen =
    result_store.records.filter(record => @table.selected.has("{record.number}")).reversed()

  <section id="results" class="results" tabindex="-1">
    <h2>"Results"</h2>
    if result_store.was_unreadable {
      <p class="alert warning" role="alert">
        "The earlier results couldn't be read, so the numbers start again."
      </p>
    }
    if result_store.cannot_store {
      <p class="alert warning" role="alert">
        "This browser can't store the results, so they'll last only until the page is reloaded. "
        "Until a result is stored, its number may change, or be given to another trial."
      </p>
    }
    <data_table.Table
      table={@table}
      label="Results"
      class="rows pin-first"
      cards={false}
      empty="No results yet. Start a trial, and let it run to its end."
    >
      view cell(row, field) {
        match field {
          "number" => {
            if row.is_disturbed { <span class="badge warning">"Disturbed"</span> " " }
            <b>{row.number}</b>
          }
          "actions" => <RowButtons row={row}/>
          else => "{@table.cell_text(row, field)}"
        }
      }
    </data_table.Table>
    if not @rows.is_empty() { <SideBySide chosen={@chosen}/> }
  </section>
}

view RowButtons(row: Row) {
  <button
    class="icon ghost small"
    aria-label="Copy trial {row.number} into the settings"
    title="Copy into the settings"
    on.click={trial_form.fill(row.settings)}
  >
    <Icon name={icons.clipboard_copy}/>
  </button>
  <button
    class="icon ghost small"
    aria-label="Delete trial {row.number}"
    title="Delete"
    on.click={result_store.delete(row.number)}
  >
    <Icon name={icons.trash_2}/>
  </button>
}
