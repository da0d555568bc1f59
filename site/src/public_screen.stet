// The page that's open to visitors.
import locale
import time
import ../../share/rates { Range }
import ../../src/public_page { PublishedRange, PublishedYear }
import ./layout { VisitorLayout }
import ./range_views { RangeBar, RangeFigure }
import ./wording

view PublicScreen() at "/" in VisitorLayout {
  live years = await Server.public_page.years()
  live published = await Server.public_page.ranges()
  live school_name = await Server.public_page.school_name()

  <title>"{@school_name}: pass rates"</title>
  <hgroup class="masthead">
    <p class="school-name">{@school_name}</p>
    <h1>"The pass rates we know"</h1>
    <p>
      "Students who fail are the least likely to tell their school. So we don't quote a rate from the replies alone. We count everyone who took the class, and show the range that the true rate must lie in."
    </p>
  </hgroup>
  if @years.is_empty() and @published.is_empty() {
    <p class="empty">"No ranges have been published yet."</p>
  }
  if not @years.is_empty() {
    <p class="muted basis group-note">
      <strong>"Whole years."</strong>
      " A year counts every class that sat the exam in that calendar year, however small, up to the date shown. Someone who was in two classes counts in each."
    </p>
    for i, entry in @years key i { <YearCard entry={entry}/> }
    if not @published.is_empty() {
      <p class="muted basis group-note">
        <strong>"Single classes."</strong>
        " Not every class has a range of its own."
      </p>
    }
  }
  for i, entry in @published key i { <ClassCard entry={entry}/> }
  <Method/>
}

view YearCard(entry: PublishedYear) {
  figures = entry.figures

  <PublishedCard
    name={wording.year(figures.exam, figures.year)}
    caption="All classes"
    range={figures.range}
    day={entry.day}
    basis={wording.year_basis(figures)}
  />
}

view ClassCard(entry: PublishedRange) {
  figures = entry.figures

  <PublishedCard
    name={figures.class_name}
    caption={wording.exam_line(figures.exam, figures.exam_date)}
    range={figures.range}
    day={entry.day}
    basis={wording.basis(figures.basis())}
  />
}

view PublishedCard(name: Str, caption: Str, range: Range, day: time.Date, basis: Str) {
  <article class="card stack published">
    <div class="published-heading">
      <hgroup><h2>{name}</h2><p>{caption}</p></hgroup>
      <RangeFigure range={range}/>
    </div>
    <RangeBar range={range}/>
    <p class="muted basis">
      <strong>"As of {locale.date(day, :long)}."</strong>
      " {basis}"
    </p>
  </article>
}

view Method() {
  <section>
    <h2>"How to read a range"</h2>
    <dl class="method">
      <div>
        <dt><span class="swatch passed"></span>"Known passes"</dt>
        <dd>"These alone make the low end, as if every unknown result were a failure."</dd>
      </div>
      <div>
        <dt><span class="swatch unknown"></span>"Unknown"</dt>
        <dd>
          "Students we haven't reached, or who won't say. The high end counts them as passes."
        </dd>
      </div>
      <div>
        <dt><span class="swatch failed"></span>"Known failures"</dt>
        <dd>"These count against us at both ends."</dd>
      </div>
    </dl>
    <p class="muted working">
      "A student is left out only if it's confirmed that they didn't sit the exam. The low end is rounded down and the high end up. Results are as our tutors recorded them, and we never show names or individual results."
    </p>
  </section>
}
