// The table of a class's students. A tutor gets only their own.
import icons { Icon }
import extra/data_table { DataTable }
import ../../src/classes { ClassSummary }
import ../../src/roster { StudentRow }
import ./roster_forms { AddStudentsDialog }
import ./student_cells { StudentCell }

pub view Roster(summary: ClassSummary, rows: List<StudentRow>, is_director: Bool) {
  var is_adding = false
  live columns = [
    data_table.column("name", "Student"),
    data_table.column("phone", "Contact", sortable: false, also_shows: ["email"]),
    data_table.column("tutor", "Tutor", filter: is_director, hidden: not is_director),
  ]
  live table = data_table.table(rows, row => row.id, @columns, default_sort: "name")

  <section>
    <header>
      <h2>
        if is_director { "Students" } else { "Your students" }
      </h2>
      if is_director {
        <button on.click={@is_adding = true}><Icon name={icons.user_plus}/>"Add students"</button>
      }
    </header>
    <DataTable table={@table} label="Students" empty="Add everyone who took this class.">
      view cell(row, field) { <StudentCell row={row} field={field}/> }
    </DataTable>
  </section>
  if @is_adding {
    <AddStudentsDialog class_id={summary.id} on.close={@is_adding = false}/>
  }
}
