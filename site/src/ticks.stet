// The ticks on a class's list. Until follow-up starts, they're the data table's own, which only a
// director gets. A search or a filter clears those, so that "Remove" never takes someone whom it
// hides. From then on, everyone gets ticks that last, which are kept and drawn here.
import extra/data_table { Column }
import extra/data_table/selection
import ../../src/roster { StudentRow }

pub helper ticked_list(
  rows: List<StudentRow>,
  columns: [Column],
  is_director: Bool,
  is_started: Bool,
) {
  var lasting = selection.empty<StudentRow>()

  pub live has_lasting_ticks = is_started

  pub live table = data_table.table(
    rows,
    row => row.id,
    columns,
    default_sort: "name",
    selectable: is_director and not @has_lasting_ticks,
  )

  // As they are now, and not as they were when ticked.
  pub live ticked: List<StudentRow> = if @has_lasting_ticks {
    rows.filter(row => has(row.id))
  } else {
    @table.selected_rows()
  }

  pub fn clear() {
    @table.clear_selection()
    @lasting = selection.empty()
  }

  // The rest is for the views below.
  pub live shown = @table.rows_at(@table.positions)

  pub fn has(id: Str) -> Bool { @lasting.picked.has(id) }

  pub fn set(some_rows: [StudentRow], is_ticked: Bool) {
    @lasting.set(with_ids(some_rows), is_ticked)
  }

  // `extends` is for a click with Shift held, which changes a run of the rows that are shown.
  pub fn flip(id: Str, extends: Bool) {
    at = @shown.find_where(row => row.id == id) else return
    @lasting.click(with_ids(@shown), at, extends)
  }
}

fn with_ids(rows: [StudentRow]) -> List<(Text, StudentRow)> { rows.map(row => (row.id, row)) }

// Goes around a student's name. The table's own ticks have a column to themselves.
pub view WithTickBox(list: ticked_list, row: StudentRow, children: view()) {
  if list.has_lasting_ticks {
    <span class="with-tick">
      <label class="tick">
        <input
          type="checkbox"
          aria-label="Select {row.name}"
          checked={list.has(row.id)}
          on.click={list.flip(row.id, event.shift)}
        />
      </label>
      children()
    </span>
  } else {
    children()
  }
}

// Its count includes the students that a search hides.
pub view TickBar(list: ticked_list) {
  live matching = list.table.matching_rows()

  if not list.has_lasting_ticks { return }

  <div class="row tick-bar">
    <label class="tick">
      <input
        type="checkbox"
        aria-label="Select all rows shown"
        checked={not list.shown.is_empty() and list.shown.all(row => list.has(row.id))}
        disabled={list.shown.is_empty()}
        on.change={list.set(list.shown, checked)}
      />
    </label>
    <span class="muted" role="status">
      "{list.ticked.size} of {list.table.records.size} selected"
    </span>
    <button
      class="ghost small"
      disabled={@matching.all(row => list.has(row.id))}
      on.click={list.set(@matching, true)}
    >
      "Select all {@matching.size}"
    </button>
    <button class="ghost small" disabled={list.ticked.is_empty()} on.click={list.clear()}>
      <span>"Clear" <span class="wide-only">" selection"</span></span>
    </button>
  </div>
}
