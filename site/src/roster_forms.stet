// The dialogs in which a director changes a class's list of students.
import calls
import widgets/dialog
import widgets/toasts
import ../../src/classes { ClassSummary }
import ../../src/namesakes { Clash }
import ../../src/people
import ../../src/records { StudentDetails }
import ../../src/roster
import ./layout { FormButtons }
import ./pasted_list
import ./pasted_list { PastedList }
import ./wording

pub view AddStudentsDialog(summary: ClassSummary, on.close) {
  var text = ""
  var clashes: List<Clash> = []
  var are_different = false
  live list = pasted_list.read(@text)

  // A tick only ever answers the question that was showing.
  fn ask_about(found: List<Clash>) {
    @clashes = found
    @are_different = false
  }

  fn add(tutor_id: Text) {
    if not @list.problems.is_empty() { fail calls.invalid("Mend the lines that are listed first.") }
    count = @list.students.size
    confirmed: List<Clash> = if @are_different { @clashes } else { [] }
    await Server.roster.add(summary.id, tutor_id, @list.students, confirmed) catch refusal {
      ask_about(
        if refusal.code == "namesakes" {
          await Server.roster.clashes(summary.id, @list.students)
        } else {
          []
        }
      )
      fail refusal
    }

    toasts.show("Added {count.with_noun("student", "students")}.", kind: :success)
    await on.close()
  }

  <dialog.Dialog aria-label="Add to the class list" class="roomy" on.close={on.close()}>
    // allow(unchecked-edit): it only adds students, and the saved ones that it shows aren't fields.
    <form data-never-store="" on.submit={await add(form)}>
      <h2>"Add to the class list"</h2>
      <label>
        "Students, one on each line"
        <textarea
          class="pasted"
          value={edit @text}
          on.input={ask_about([])}
          placeholder="Sam Lee, 555 0101, sam@example.com"
          required
        ></textarea>
      </label>
      <Preview list={@list}/>
      <TutorSelect/>
      if not @clashes.is_empty() {
        <NamesakeQuestion clashes={@clashes} are_different={edit @are_different}/>
      }
      if summary.is_started {
        <p class="alert warning">
          "Follow-up has started, so anyone you add can't be removed again."
        </p>
      }
      <FormButtons accept="Add to the list" on.cancel={on.close()}/>
    </form>
  </dialog.Dialog>
}

view Preview(list: PastedList) {
  unreachable =
    list.students.count(student => student.phone.is_empty() and student.email.is_empty())

  <div class="preview" role="status">
    if list.students.is_empty() and list.problems.is_empty() {
      <p class="muted">"Type or paste from a spreadsheet: a name, then a phone and an email."</p>
    } else {
      <p class="muted">
        "{list.students.size.with_noun("student", "students")} to add"
        if unreachable > 0 { ", {unreachable} with no phone or email" }
      </p>
      // A heading or a total that was pasted along with the list would be one of these.
      match list.students {
        [] => ""
        [only] => <p>"Their name is “{only.name}”."</p>
        [first, .., last] => <p>"The first is “{first.name}”, and the last is “{last.name}”."</p>
      }
    }
    for problem in list.problems { <p class="danger">{problem}</p> }
  </div>
}

view NamesakeQuestion(clashes: List<Clash>, edit are_different: Bool) {
  <fieldset class="namesakes">
    <legend>"These students share a name"</legend>
    <ul>
      for i, clash in clashes key i {
        <li>
          for j, student in clash.listed key j {
            <Namesake student={student} source="Already listed"/>
          }
          for j, student in clash.pasted key j { <Namesake student={student} source="To add"/> }
        </li>
      }
    </ul>
    <label>
      <input type="checkbox" checked={edit @are_different}/> "These are different people"
    </label>
    <p class="muted">
      "If any is the same person, take their line out, or they'll be counted twice."
    </p>
  </fieldset>
}

view Namesake(student: StudentDetails, source: Str) {
  <div>
    <span class="muted">"{source}: "</span>
    <strong>{student.name}</strong>
    if not student.phone.is_empty() { ", {student.phone}" }
    if not student.email.is_empty() { ", {student.email}" }
  </div>
}

// `student_ids` mustn't follow the list's ticks, which another director's change can clear.
pub view AssignDialog(student_ids: List<Text>, on.assign, on.close) {
  <dialog.Dialog aria-label="Choose a tutor" on.close={on.close()}>
    <form
      on.submit={
        await Server.roster.assign(student_ids, form)
        await on.assign()
      }
    >
      <h2>"Choose a tutor for {student_ids.size.with_noun("student", "students")}"</h2>
      <TutorSelect/>
      <p class="muted">
        "The new tutor sees all that's been recorded, and the old one sees none of it."
      </p>
      <FormButtons accept="Assign" on.cancel={on.close()}/>
    </form>
  </dialog.Dialog>
}

view TutorSelect() {
  live team = Server.people.list()

  <label>
    "Tutor who follows them up"
    <select name="tutor_id">
      <option value="">"No tutor yet"</option>
      for person in @team else [] if not person.is_disabled {
        <option value={person.id}>{wording.who(person)}</option>
      }
    </select>
  </label>
}
