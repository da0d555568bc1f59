import calls { Edit }
import test_tabs { css }
import server/scenarios { anonymous, wait }
import ./helpers {
  School, bar_2026, invited, numbered_names, play, play_in_zone, public_years, publish_year,
  results,
}
import ./records { Name }
import ./public_page

with scenarios

fn School.years(self) -> List<Text> {
  @director.send(Server.years.list()).map(it => {
    expect @director.send(Server.years.one(it.year)) == it
    range = if it.tally.range() is some(found) { "{found.low}-{found.high}" } else { "no range" }
    "{it.exam} {it.year.0}, {range}: {it.classes.map(class => class.name).join(" ")}"
  })
}

test "a year pools the classes that sat one exam in one calendar year, and ignores empty ones" {
  play(() => {
    school = School()
    _ = school.draft("Empty", [], exam: "BAR EXAM")
    expect school.years().is_empty()
    expect school.director.send(Server.years.one(bar_2026)) fails e and e.kind is :not_found

    _ = school.class("Patents", [:absent], exam: "Patent exam")
    _ = school.spring_and_autumn()
    _ = school.class("January", [:passed], date: "2027-01-01")
    _ = school.class("Audits", [:failed], exam: "audit exam")
    expect school.years() == [
      "Bar exam 2027, 100-100: January",
      "audit exam 2026, 0-0: Audits",
      "Bar exam 2026, 40-65: Spring Autumn",
      "Patent exam 2026, no range: Patents",
    ]
    expect school.director.send(Server.years.one(bar_2026)).tally
      == Tally { passed: 16, failed: 14, waiting: 10, absent: 1 }

    _ = school.draft("Summer", numbered_names(10))
    expect school.years()[2] == "Bar exam 2026, 32-72: Spring Autumn Summer"
  })
}

test "two spellings of an exam make one year, which is spelled as in its first class" {
  (first, second) = each(
    ("Driver's test", "Driver’s test"),
    ("İngilizce", "İNGİLİZCE"),
    ("簿記 2級", "簿記2級"),
    ("Tax - Part 1", "Tax – Part 1"),
  )
  play(() => {
    school = School()
    _ = school.class("A", results(passed: 9, failed: 1), exam: Name(first))
    _ = school.class("B", results(passed: 2, failed: 8), exam: Name(second))
    expect school.years() == ["{first} 2026, 55-55: A B"]
    publish_year(school.director, year: school.director.send(Server.years.list())[0].year)
    expect public_years() == ["{first} 2026: 55-55 of 20 in 2 on 2027-03-01"]
  })
}

test "exams that differ in a digit are two years, and a space comes before any letter" {
  play(() => {
    school = School()
    for exam in [Name("Taxation"), "Tax law", "Tax 2", "Tax 1"] {
      _ = school.class("A", results(passed: 5), exam: exam)
    }

    listed = school.director.send(Server.years.list())
    expect listed.map(it => it.exam) == ["Tax 1", "Tax 2", "Tax law", "Taxation"]
    for summary in listed { publish_year(school.director, year: summary.year) }
    expect anonymous().send(Server.public_page.years()).map(it => it.figures.exam)
      == listed.map(it => it.exam)
  })
}

test "a class joins its year on the day of its exam, by the school's own calendar" {
  play_in_zone("HST10", () => {
    school = School()
    _ = school.draft("Tomorrow", numbered_names(1), exam: "BAR EXAM", date: "2027-03-01")
    _ = school.class("Today", [:passed], date: "2027-02-28")
    expect school.years() == ["Bar exam 2027, 100-100: Today"]
    wait(1h)
    expect school.years() == ["BAR EXAM 2027, 50-100: Tomorrow Today"]
  })
}

test "a class whose exam is corrected joins that year" {
  play(() => {
    school = School()
    (_, typo) = (school.class("A", [:passed]), school.class("B", [:failed], exam: "Bar exma"))
    expect school.years().size == 2
    school.edit_class(typo.id, it => { it.exam = "Bar exam" })
    expect school.years() == ["Bar exam 2026, 50-50: A B"]
  })
}

test "only directors see a year or set its target, even if one tutor has all its students" {
  play(() => {
    school = School()
    _ = school.class("A", [:passed])
    expect school.ann.send(Server.years.list()) fails e and e.kind is :forbidden
    expect school.ann.send(Server.years.one(bar_2026)) fails e and e.kind is :forbidden
    expect school.ann.send(Server.years.set_target(bar_2026, Edit.of(none, 50))) fails e
      and e.kind is :forbidden
    expect anonymous().send(Server.years.list()) fails e and e.kind is :signed_out
  })
}

test "a target is one year's own, and one director's doesn't overwrite another's" {
  play(() => {
    (school, (deputy, _)) = (School(), invited("deputy", :director))
    expect deputy.send(Server.years.set_target(bar_2026, Edit.of(none, 50))) fails e
      and e.kind is :not_found
    for date in ["2025-12-31", "2026-01-01"] {
      _ = school.draft("A", numbered_names(1), date: date)
    }

    _ = school.director.send(Server.years.set_target(bar_2026, Edit.of(none, 50)))
    expect deputy.send(Server.years.set_target(bar_2026, Edit.of(none, 70))) fails e
      and e.code == "changed_elsewhere"
    expect deputy.send(Server.years.list()).map(it => it.target) == [some(50), none]
  })
}

// ## Through the page

test "a director reads a year's range, counts and classes, and follows a link to one"
    with test_tabs {
  play(() => {
    school = School()
    tab = school.director.open_tab("/classes")
    tab.click("Years")
    expect tab.is_visible("No class has sat its exam yet.")
    _ = school.spring_and_autumn()
    summer = school.draft("Summer", numbered_names(10))
    tab.reload()
    expect tab.texts(css("article p, article small")) == ["3 classes", "32–72%", "20 of 50 unknown"]

    tab.click("Bar exam 2026")
    expect tab.texts(css("h1, .range-figure")) == ["Bar exam 2026", "32–72%"]
    expect tab.attribute(css(".part.unknown"), "style") == "width: 40%;"
    expect tab.texts(css(".counts dd")) == ["16", "20", "0", "14", "1"]
    expect tab.texts(css(".year-classes small, .year-classes .number")) == [
      "Jun 1, 2026 · 2 of 10 unknown",
      "60–80%",
      "Dec 31, 2026 · 8 of 30 unknown",
      "33–60%",
      "Jun 1, 2026 · 10 of 10 unknown · Follow-up hasn't started",
      "0–100%",
    ]
    tab.click("Summer")
    expect tab.address() == "/classes/{summer.id}"
    expect not school.ann.open_tab("/classes").is_visible("Years")
  })
}

test "a year's link works whatever its exam is called" with test_tabs {
  exam = Name(each("../a/..", "C++ / Q&A #1? 100%", "Économie İ 法"))
  play(() => {
    school = School()
    _ = school.draft("A", numbered_names(1), exam: exam)
    tab = school.director.open_tab("/years")
    tab.click("{exam} 2026")
    tab.reload()
    expect tab.texts(css("h1")) == ["{exam} 2026"]
  })
}

test "a year has no target at first, and gets a verdict while it has one" with test_tabs {
  play(() => {
    school = School()
    _ = school.spring_and_autumn()
    tab = school.director.open_tab("/years")
    expect tab.count(css(".verdict, .target")) == 0
    steps: List<(Text, List<Text>)> = [
      ("50", ["4 more passes would support 50%"]),
      ("70", ["The 70% target is out of reach"]),
      ("40", ["The 40% target is supported"]),
      ("", []),
    ]
    for (typed, verdicts) in steps {
      tab.click("Bar exam 2026")
      tab.click("Set target")
      tab.type("Target pass rate (%)", "101")
      tab.click("Save")
      expect tab.is_visible("Choose a whole percentage from 1 to 100.")
      tab.type("Target pass rate (%)", typed)
      tab.click("Save")
      expect tab.texts(css(".verdict")) == verdicts
      tab.click("Years")
      expect tab.texts(css(".verdict")) == verdicts
    }
  })
}
