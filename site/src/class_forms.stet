// The dialogs in which a director sets up a class, and changes it.
import editing { Draft }
import router
import widgets/dialog
import ../../src/classes { ClassSummary }
import ../../src/records { ClassDetails }
import ./layout { Field, FormButtons }

pub view NewClassDialog(on.close) {
  var draft = Draft<ClassDetails>.blank()

  <dialog.Dialog aria-label="New class" on.close={on.close()}>
    <form
      edits={edit @draft}
      key="new"
      on.submit={
        id = await Server.classes.add(form)
        router.push("/classes/{id}")
      }
    >
      <h2>"New class"</h2>
      <ClassFields details={edit @draft}/>
      <FormButtons accept="Create class" on.cancel={on.close()}/>
    </form>
  </dialog.Dialog>
}

pub view EditClassDialog(summary: ClassSummary, on.close) {
  var draft = Draft.of(summary.details)

  <dialog.Dialog aria-label="Class details" on.close={on.close()}>
    <form
      edits={edit @draft}
      key={summary.id}
      on.submit={
        await Server.classes.update(summary.id, form)
        on.close()
      }
    >
      <h2>"Class details"</h2>
      <ClassFields details={edit @draft}/>
      <FormButtons accept="Save" on.cancel={on.close()}/>
    </form>
  </dialog.Dialog>
}

view ClassFields(edit details: Draft<ClassDetails>) {
  <Field label="Class name" value={edit @details.name} placeholder="Winter evening class" required/>
  <Field label="Exam" value={edit @details.exam} placeholder="Bar exam" required/>
  <div class="field-pair">
    <Field label="Exam date" type="date" value={edit @details.exam_date} required/>
    <Field label="Target pass rate (%)" inputmode="numeric" value={edit @details.target} required/>
  </div>
}
