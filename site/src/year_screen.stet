// One exam's year, for directors.
import editing { Draft }
import locale
import widgets/dialog
import ../../src/years { ClassInYear, YearSummary }
import ./figures_card { Counts, TargetAdvice }
import ./layout { Field, FormButtons, StaffLayout }
import ./publish_card { YearPublishCard }
import ./range_views { RangeAndTarget, Verdict }
import ./wording

// A saved exam may have any name, and some, such as "..", can't be part of a path.
view YearScreen(number: Int, exam: Text = "") at "/years/{number}" in StaffLayout {
  live summary = await Server.years.one((number, exam))
  live name = wording.year(@summary.exam, number)
  var is_editing = false

  <title>{@name}</title>
  <header>
    <hgroup>
      <h1>{@name}</h1>
      <p>"Everyone in {wording.classes(@summary.classes.size)}, up to today"</p>
    </hgroup>
    <button on.click={@is_editing = true}>"Set target"</button>
  </header>
  <div class="class-overview with-aside">
    <div class="card stack figures">
      <h2>"The true pass rate"</h2>
      <RangeAndTarget tally={@summary.tally} target={@summary.target}/>
      if @summary.target is some(target) {
        <Verdict tally={@summary.tally} target={target}/>
        <TargetAdvice tally={@summary.tally} target={target}/>
      }
      <Counts tally={@summary.tally}/>
    </div>
    <YearPublishCard key={@summary.year} year={@summary.year} tally={@summary.tally}/>
  </div>
  <section>
    <h2>"Classes"</h2>
    <ul class="list year-classes">
      for class in @summary.classes { <ClassRow member={class}/> }
    </ul>
  </section>
  if @is_editing {
    <TargetDialog summary={@summary} on.close={@is_editing = false}/>
  }
}

view TargetDialog(summary: YearSummary, on.close) {
  var draft = Draft.of(summary.target)

  <dialog.Dialog aria-label="The year's target" on.close={on.close()}>
    <form
      edits={edit @draft}
      key={summary.year}
      on.submit={
        await Server.years.set_target(summary.year, form)
        on.close()
      }
    >
      <h2>"The year's target"</h2>
      <Field label="Target pass rate (%)" inputmode="numeric" value={edit @draft}/>
      <p class="muted">"Leave it empty for no target."</p>
      <FormButtons accept="Save" on.cancel={on.close()}/>
    </form>
  </dialog.Dialog>
}

view ClassRow(member: ClassInYear) {
  <li>
    <div>
      <a href="/classes/{member.id}">{member.name}</a>
      <small>
        "{locale.date(member.exam_date)} · {member.tally.unknown()} of {member.tally.total()} unknown"
        if not member.is_started { " · Follow-up hasn't started" }
      </small>
    </div>
    if member.tally.range() is some(range) { <span class="number">{wording.range(range)}</span> }
  </li>
}
