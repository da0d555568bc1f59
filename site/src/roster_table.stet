// The table of a class's students. A tutor gets only their own.
import icons { Icon }
import extra/data_table
import widgets/dialog
import ../../src/classes { ClassSummary }
import ../../src/contacts { Standing }
import ../../src/roster { StudentRow }
import ./pass_list_form { PassListDialog }
import ./roster_forms { AddStudentsDialog, AssignDialog }
import ./student_cells { StudentCell, StudentColumns }
import ./student_sheet { StudentSheet }
import ./ticks { TickBar, TickBox, ticks_among }

pub view Roster(summary: ClassSummary, rows: List<StudentRow>, is_director: Bool) {
  var is_adding = false
  var assigning: List<Text>? = none
  var open_id: Text? = none
  var confirming: List<Standing>? = none
  live usual = StudentColumns(is_director)
  live columns = [@usual.name, @usual.result, @usual.contact, @usual.tutor, @usual.last_contact]

  // Until follow-up starts, the ticks are the table's own. A search clears those, so that "Remove"
  // never takes someone whom it hides.
  live table = data_table.table(
    rows,
    row => row.id,
    @columns,
    default_sort: "name",
    selectable: is_director and not summary.is_started,
  )
  live lasting = ticks_among(rows)
  live selected = if summary.is_started { @lasting.ticked } else { @table.selected_rows() }
  live selected_ids = @selected.map(row => row.id)

  fn remove_selected() {
    ids = copy @selected_ids
    question = "Remove {ids.size.with_noun("student", "students")} from the list?"
    if await dialog.confirm(question, accept: "Remove them", is_destructive: true) {
      await Server.roster.remove(ids)
      @table.clear_selection()
    }
  }

  <section>
    <header>
      <h2>
        if is_director { "Students" } else { "Your students" }
      </h2>
      if is_director {
        <button on.click={@is_adding = true}><Icon name={icons.user_plus}/>"Add students"</button>
      }
    </header>
    <div class="stack roster">
      <data_table.Toolbar table={@table}>
        if is_director and not @selected_ids.is_empty() {
          <button on.click={@assigning = @selected_ids}>"Change tutor"</button>
          if not summary.is_started {
            <button on.click={await remove_selected()}>"Remove"</button>
          }
        }
        if summary.is_started {
          <button
            disabled={@selected.is_empty()}
            on.click={@confirming = pass_list_form.to_confirm(@selected)}
          >
            "Mark as passed"
          </button>
        }
      </data_table.Toolbar>
      if summary.is_started { <TickBar ticks={@lasting} table={@table}/> }
      <data_table.Table table={@table} label="Students" empty="Add everyone who took this class.">
        view cell(row, field) {
          if field == "name" and summary.is_started {
            <span class="with-tick">
              <TickBox ticks={@lasting} table={@table} row={row}/>
              <StudentCell row={row} field={field} on.open={@open_id = row.id}/>
            </span>
          } else {
            <StudentCell row={row} field={field} on.open={@open_id = row.id}/>
          }
        }
      </data_table.Table>
      <data_table.Footer table={@table}/>
    </div>
  </section>
  if @open_id is some(id) {
    <StudentSheet id={id} key={id} is_director={is_director} on.close={@open_id = none}/>
  }
  if @confirming is some(ticked) {
    <PassListDialog
      ticked={ticked}
      on.mark={
        @confirming = none
        @lasting.clear()
      }
      on.close={@confirming = none}
    />
  }
  if @is_adding {
    <AddStudentsDialog summary={summary} on.close={@is_adding = false}/>
  }
  if @assigning is some(student_ids) {
    <AssignDialog
      student_ids={student_ids}
      on.assign={
        @assigning = none
        @table.clear_selection()
        @lasting.clear()
      }
      on.close={@assigning = none}
    />
  }
}
