// The table of a class's students. A tutor gets only their own.
import icons { Icon }
import extra/data_table
import widgets/dialog
import ../../src/classes { ClassSummary }
import ../../src/contacts { Standing }
import ../../src/roster { StudentRow }
import ./pass_list_form { PassListDialog }
import ./roster_forms { AddStudentsDialog, AssignDialog }
import ./student_cells { StudentCell, StudentColumns }
import ./student_sheet { StudentSheet }
import ./ticks { TickBar, WithTickBox, ticked_list }

pub view Roster(summary: ClassSummary, rows: List<StudentRow>, is_director: Bool) {
  var is_adding = false
  var assigning: List<Text>? = none
  var open_id: Text? = none
  var confirming: List<Standing>? = none
  live usual = StudentColumns(is_director)
  live columns = [@usual.name, @usual.result, @usual.contact, @usual.tutor, @usual.last_contact]
  live list = ticked_list(rows, @columns, is_director, summary.is_started)
  live ticked_ids = @list.ticked.map(row => row.id)
  live may_change = is_director and not @ticked_ids.is_empty()

  fn remove_ticked() {
    ids = copy @ticked_ids
    question = "Remove {ids.size.with_noun("student", "students")} from the list?"
    if await dialog.confirm(question, accept: "Remove them", is_destructive: true) {
      await Server.roster.remove(ids)
      @list.clear()
    }
  }

  <section>
    <header>
      <h2>
        if is_director { "Students" } else { "Your students" }
      </h2>
      if is_director {
        <button on.click={@is_adding = true}><Icon name={icons.user_plus}/>"Add students"</button>
      }
    </header>
    <div class="stack roster">
      <data_table.Toolbar table={@list.table}>
        if @may_change {
          <button on.click={@assigning = @ticked_ids}>"Change tutor"</button>
        }
        if summary.is_started {
          <button
            disabled={@list.ticked.is_empty()}
            on.click={@confirming = pass_list_form.to_confirm(@list.ticked)}
          >
            "Mark as passed"
          </button>
        } else if @may_change {
          <button on.click={await remove_ticked()}>"Remove"</button>
        }
      </data_table.Toolbar>
      <TickBar list={@list}/>
      <data_table.Table
        table={@list.table}
        label="Students"
        empty="Add everyone who took this class."
      >
        view cell(row, field) {
          if field == "name" {
            <WithTickBox list={@list} row={row}>
              <StudentCell row={row} field={field} on.open={@open_id = row.id}/>
            </WithTickBox>
          } else {
            <StudentCell row={row} field={field} on.open={@open_id = row.id}/>
          }
        }
      </data_table.Table>
      <data_table.Footer table={@list.table}/>
    </div>
  </section>
  if @open_id is some(id) {
    <StudentSheet id={id} key={id} is_director={is_director} on.close={@open_id = none}/>
  }
  if @confirming is some(ticked) {
    <PassListDialog
      ticked={ticked}
      on.mark={
        @confirming = none
        @list.clear()
      }
      on.close={@confirming = none}
    />
  }
  if @is_adding {
    <AddStudentsDialog summary={summary} on.close={@is_adding = false}/>
  }
  if @assigning is some(student_ids) {
    <AssignDialog
      student_ids={student_ids}
      on.assign={
        @assigning = none
        @list.clear()
      }
      on.close={@assigning = none}
    />
  }
}
