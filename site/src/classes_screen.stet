// The classes that the user may see.
import icons { Icon }
import ../../src/account
import ../../src/classes { ClassSummary }
import ./class_forms { NewClassDialog }
import ./layout { StaffLayout }
import ./range_views { RangeAndTarget, Verdict }
import ./wording

view ClassesScreen() at "/classes" in StaffLayout {
  live me = await Server.account.me()
  live all_classes = await Server.classes.list()
  var is_adding = false

  <title>"Classes"</title>
  <header>
    <hgroup>
      <h1>"Classes"</h1>
      <p>"Each true pass rate lies somewhere in its range."</p>
    </hgroup>
    if @me.is_director {
      <button class="primary" on.click={@is_adding = true}>
        <Icon name={icons.plus}/>
        "New class"
      </button>
    }
  </header>
  if @all_classes.is_empty() { <p class="empty">"There are no classes yet."</p> }
  <div class="cards">
    for class in @all_classes { <ClassCard summary={class}/> }
  </div>
  if @is_adding { <NewClassDialog on.close={@is_adding = false}/> }
}

view ClassCard(summary: ClassSummary) {
  (tally, target) = (summary.tally, summary.details.target)

  <article class="card class-card">
    <hgroup>
      <h2><a href="/classes/{summary.id}">{summary.details.name}</a></h2>
      <p>{wording.exam_line(summary.details.exam, summary.details.exam_date)}</p>
    </hgroup>
    if summary.is_started {
      <RangeAndTarget tally={tally} target={target}/>
      if summary.is_whole_class {
        <Verdict tally={tally} target={target}/>
      } else {
        <p class="status">"Your own students only"</p>
      }
      <div class="row card-foot">
        <small class="muted progress">
          "{tally.unknown()} of {tally.total()} unknown · {tally.waiting} to chase"
        </small>
        <PublishedBadge summary={summary}/>
      </div>
    } else {
      <p class="status">"Follow-up hasn't started"</p>
      <small class="muted card-foot">
        if summary.is_whole_class {
          "{tally.listed().with_noun("student", "students")} listed · target {target}%"
        } else {
          "{tally.listed()} of your students listed · target {target}%"
        }
      </small>
    }
  </article>
}

view PublishedBadge(summary: ClassSummary) {
  published = summary.published else return

  if summary.is_whole_class and not summary.tally.backs(published) {
    <span class="badge danger end">"Published {wording.range(published)} is no longer backed"</span>
  } else {
    <span class="badge end">"Published {wording.range(published)}"</span>
  }
}
