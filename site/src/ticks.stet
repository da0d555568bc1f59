// Ticks on a class's list that last through a search or a filter. The data table's own don't.
import extra/data_table
import extra/data_table/selection
import ../../src/roster { StudentRow }

pub helper ticks_among(rows: List<StudentRow>) {
  var chosen = selection.empty<StudentRow>()

  // As they are now, and not as they were when ticked.
  pub live ticked: List<StudentRow> = rows.filter(row => @chosen.picked.has(row.id))

  pub fn has(id: Str) -> Bool { @chosen.picked.has(id) }

  pub fn set(some_rows: [StudentRow], is_ticked: Bool) {
    @chosen.set(with_ids(some_rows), is_ticked)
  }

  // `extends` is for a click with Shift held, which changes a run of the rows that are `shown`.
  pub fn flip(shown: [StudentRow], id: Str, extends: Bool) {
    at = shown.find_where(row => row.id == id) else return
    @chosen.click(with_ids(shown), at, extends)
  }

  pub fn clear() { @chosen = selection.empty() }
}

fn with_ids(rows: [StudentRow]) -> List<(Text, StudentRow)> { rows.map(row => (row.id, row)) }

pub view TickBox(ticks: ticks_among, table: data_table.table<StudentRow>, row: StudentRow) {
  <label class="tick">
    <input
      type="checkbox"
      aria-label="Select {row.name}"
      checked={ticks.has(row.id)}
      on.click={ticks.flip(table.rows_at(table.positions), row.id, event.shift)}
    />
  </label>
}

// Its count includes the students that a search hides.
pub view TickBar(ticks: ticks_among, table: data_table.table<StudentRow>) {
  live shown = table.rows_at(table.positions)
  live matching = table.matching_rows()

  <div class="row tick-bar">
    <label class="tick">
      <input
        type="checkbox"
        aria-label="Select all rows shown"
        checked={not @shown.is_empty() and @shown.all(row => ticks.has(row.id))}
        disabled={@shown.is_empty()}
        on.change={ticks.set(@shown, checked)}
      />
    </label>
    <span class="muted" role="status">"{ticks.ticked.size} of {table.records.size} selected"</span>
    <button
      class="ghost small"
      disabled={@matching.all(row => ticks.has(row.id))}
      on.click={ticks.set(@matching, true)}
    >
      "Select all {@matching.size}"
    </button>
    <button class="ghost small" disabled={ticks.ticked.is_empty()} on.click={ticks.clear()}>
      <span>"Clear" <span class="wide-only">" selection"</span></span>
    </button>
  </div>
}
