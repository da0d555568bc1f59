// Every exam's years, for directors.
import ../../src/years { YearSummary }
import ./layout { StaffLayout }
import ./range_views { RangeAndTarget, Verdict }
import ./wording

view YearsScreen() at "/years" in StaffLayout {
  live all_years = await Server.years.list()

  <title>"Years"</title>
  <header>
    <hgroup>
      <h1>"Years"</h1>
      <p>"Each exam has one range for the whole year, which leaves no class out."</p>
    </hgroup>
  </header>
  if @all_years.is_empty() { <p class="empty">"No class has sat its exam yet."</p> }
  <div class="cards">
    for summary in @all_years key summary.year { <YearCard summary={summary}/> }
  </div>
}

view YearCard(summary: YearSummary) {
  ((number, exam), tally) = (summary.year, summary.tally)

  <article class="card class-card">
    <hgroup>
      <h2><a href="/years/{number}?exam={exam}">{wording.year(summary.exam, number)}</a></h2>
      <p>{wording.classes(summary.classes.size)}</p>
    </hgroup>
    <RangeAndTarget tally={tally} target={summary.target}/>
    if summary.target is some(target) { <Verdict tally={tally} target={target}/> }
    <div class="row card-foot">
      <small class="muted progress">"{tally.unknown()} of {tally.total()} unknown"</small>
    </div>
  </article>
}
