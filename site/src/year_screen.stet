// One exam's year, for directors.
import locale
import ../../src/years { ClassInYear }
import ./figures_card { Counts }
import ./layout { StaffLayout }
import ./range_views { RangeAndTarget }
import ./wording

// An exam may have any name, and some, such as "..", can't be part of a path.
view YearScreen(number: Int, exam: Text = "") at "/years/{number}" in StaffLayout {
  live summary = await Server.years.one((number, exam))
  live name = wording.year(@summary.exam, number)

  <title>{@name}</title>
  <header>
    <hgroup>
      <h1>{@name}</h1>
      <p>"Everyone in {wording.classes(@summary.classes.size)}, up to today"</p>
    </hgroup>
  </header>
  <div class="class-overview">
    <div class="card stack figures">
      <h2>"The true pass rate"</h2>
      <RangeAndTarget tally={@summary.tally} target={none}/>
      <Counts tally={@summary.tally}/>
    </div>
  </div>
  <section>
    <h2>"Classes"</h2>
    <ul class="list year-classes">
      for class in @summary.classes { <ClassRow member={class}/> }
    </ul>
  </section>
}

view ClassRow(member: ClassInYear) {
  <li>
    <div>
      <a href="/classes/{member.id}">{member.name}</a>
      <small>
        "{locale.date(member.exam_date)} · {member.tally.unknown()} of {member.tally.total()} unknown"
        if not member.is_started { " · Follow-up hasn't started" }
      </small>
    </div>
    if member.tally.range() is some(range) { <span class="number">{wording.range(range)}</span> }
  </li>
}
