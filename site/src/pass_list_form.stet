// The confirmation in which the ticked students are marked as passed.
import calls { Seen }
import locale
import widgets/dialog
import widgets/toasts
import ../../src/contacts { Standing }
import ../../src/roster { StudentRow }
import ./layout { FormButtons }

const how_to_correct = "To change a failure or an absence, open that student and say why."

// Returns what to confirm. If there's nobody to mark, it says so and returns none.
pub fn to_confirm(ticked: [StudentRow]) -> List<Standing>? {
  if ticked.all(row => row.outcome is :passed) {
    toasts.show("There's nobody to mark. Everyone who is ticked has already passed.")
    return none
  }

  if ticked.all(row => row.outcome.is_known) {
    toasts.show("There's nobody to mark. {how_to_correct}", duration: 10s)
    return none
  }

  var standings = ticked.map(row => Standing {
    student_id: row.id,
    name: row.name,
    outcome: row.outcome,
    contact_count: row.contact_count,
  })

  locale.sort_by(edit standings, it => it.name)
  standings
}

// `ticked` mustn't follow the list as it changes, so that what's sent is just what was read here.
pub view PassListDialog(ticked: List<Standing>, on.mark, on.close) {
  live named = ticked.filter(it => not it.outcome.is_known)
  live needing_notes = ticked.filter(it => it.outcome is :failed | :absent)

  fn mark() {
    // allow(unchecked-edit): no refresh changes it, and the server says whose record has changed.
    count = await Server.contacts.mark_passed(Seen.of(ticked)) catch refusal {
      // Stet itself shows a refusal over a changed record, even one that's caught.
      if refusal.code != "changed_elsewhere" {
        if refusal.kind is not :not_found { fail refusal }
        toasts.show(refusal.message, kind: :error, duration: 10s)
      }

      // This confirmation would only be refused again, so they go back to the list for a new one.
      await on.close()
      return
    }

    toasts.show("Marked {count.with_noun("student", "students")} as passed.", kind: :success)
    await on.mark()
  }

  <dialog.Dialog aria-label="Confirm the passes" class="pass-list" on.close={on.close()}>
    <form on.submit={await mark()}>
      <h2>"Mark {@named.size.with_noun("student", "students")} as passed?"</h2>
      <ul class="to-mark" aria-label="To be marked" tabindex="0">
        for student in @named key student.student_id { <li>{student.name}</li> }
      </ul>
      if not @needing_notes.is_empty() {
        <div class="alert warning">
          <div>
            <p>"These won't be marked. {how_to_correct}"</p>
            <ul class="not-marked" aria-label="Not to be marked" tabindex="0">
              for student in @needing_notes key student.student_id {
                <li>"{student.name}: {student.outcome.label}"</li>
              }
            </ul>
          </div>
        </div>
      }
      <FormButtons accept="Confirm" on.cancel={on.close()}/>
    </form>
  </dialog.Dialog>
}
