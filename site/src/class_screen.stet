// One class.
import calls
import router
import widgets/dialog
import ../../src/account
import ../../src/classes { ClassSummary }
import ../../src/roster
import ./class_forms { EditClassDialog }
import ./figures_card { FiguresCard }
import ./layout { StaffLayout }
import ./publish_card { ClassPublishCard }
import ./roster_table { Roster }
import ./wording

view ClassScreen(id: Text) at "/classes/{id}" in StaffLayout {
  live me = await Server.account.me()
  live class = await Server.classes.one(id)
  live rows = await Server.roster.of_class(id)

  <title>{@class.details.name}</title>
  <header>
    <hgroup>
      <h1>{@class.details.name}</h1>
      <p>{wording.exam_line(@class.details.exam, @class.details.exam_date)}</p>
    </hgroup>
    if @me.is_director { <ClassButtons summary={@class}/> }
  </header>
  if @class.is_started {
    <div class="class-overview" class.with-aside={@me.is_director}>
      <FiguresCard summary={@class} is_director={@me.is_director}/>
      if @me.is_director {
        <ClassPublishCard class_id={id} tally={@class.tally}/>
      }
    </div>
  } else {
    <NotStarted summary={@class} is_director={@me.is_director}/>
  }
  <Roster summary={@class} rows={@rows} is_director={@me.is_director}/>
}

view ClassButtons(summary: ClassSummary) {
  live decision = calls.deciding_on(summary)
  var is_editing = false

  fn delete() {
    question = "Delete {summary.details.name}?"
    if await dialog.confirm(
      question,
      detail: "Its list of students goes too.",
      accept: "Delete",
      is_destructive: true,
    ) {
      await Server.classes.delete(@decision.seen)
      router.replace("/classes")
    }
  }

  <div class="row">
    if not summary.is_started {
      <button class="ghost" on.click={await delete()}>"Delete class"</button>
    }
    <button on.click={@is_editing = true}>"Edit class"</button>
  </div>
  if @is_editing {
    <EditClassDialog summary={summary} on.close={@is_editing = false}/>
  }
}

view NotStarted(summary: ClassSummary, is_director: Bool) {
  live decision = calls.deciding_on(summary)

  fn start() {
    question = "Lock the list of {summary.tally.listed().with_noun("student", "students")}?"
    detail =
      "This can't be undone. From now on, only a confirmed absence takes someone out of the total."
    if await dialog.confirm(question, detail: detail, accept: "Lock and start") {
      await Server.classes.start_follow_up(@decision.seen)
    }
  }

  <div class="card stack">
    <h2>"Follow-up hasn't started"</h2>
    if is_director {
      <p>
        "List everyone who took the class. Once the exam is over, start follow-up. That locks the list, so that nobody can be dropped for going quiet, and sends each tutor their students."
      </p>
      <div>
        <button class="primary" disabled={summary.tally.listed() == 0} on.click={await start()}>
          "Start follow-up"
        </button>
      </div>
    } else {
      <p>"These students will join your follow-up list when the director starts it."</p>
    }
  </div>
}
