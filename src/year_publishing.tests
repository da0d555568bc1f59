import tasks
import test_tabs { css, open_tab }
import server/scenarios { anonymous, becomes_true, kill, start, wait }
import ../share/outcomes { Outcome }
import ../share/public_figures { YearFigures }
import ../share/rates { Range }
import ./helpers {
  School, class_status, day, invited, numbered_names, open_year, play, play_in_zone, public_ranges,
  public_years, publish_class, publish_year, report, results, start_class, student_named,
  take_year_down, year_status,
}
import ./public_page
import ./records { Name }
import ./people
import ./roster

with scenarios

test "a year's range keeps its figures and its date until it's replaced or taken down" {
  play(() => {
    school = School()
    (spring, _) = school.spring_and_autumn()
    _ = school.draft("Empty", [])
    _ = school.draft("Patents", numbered_names(3), exam: "Patent exam")
    _ = school.draft("January", numbered_names(3), date: "2027-01-01")
    expect take_year_down(school.director) fails e
      and e.message == "This year has never been published."
    publish_year(school.director)

    wait(48h)
    report(school.ann, spring.student_ids[8], :passed)
    school.edit_class(spring.id, it => { it.exam = "BAR EXAM" })
    kill()
    start([])
    expect public_years() == ["Bar exam 2026: 40-65 of 40 in 2 on 2027-03-01"]

    publish_year(school.director)
    expect public_years() == ["BAR EXAM 2026: 42-65 of 40 in 2 on 2027-03-03"]
    take_year_down(school.director)
    expect public_years().is_empty()
    expect year_status(school.director).past.map(it => it.range.low) == [42, 40]
  })
}

test "a year is refused until each of its classes has started follow-up" {
  play(() => {
    school = School()
    _ = school.spring_and_autumn()
    summer = school.draft("Summer", numbered_names(10))
    expect publish_year(school.director) fails e
      and e.message == "A range can be published once follow-up has started for Summer."
    start_class(school.director, summer.id)
    publish_year(school.director)
    expect public_years() == ["Bar exam 2026: 32-72 of 50 in 3 on 2027-03-01"]
  })
}

test "a class whose exam is tomorrow, by the school's calendar, doesn't hold its year up" {
  play_in_zone("HST10", () => {
    school = School()
    _ = school.class("Today", results(passed: 5), date: "2027-02-28")
    _ = school.draft("Tomorrow", numbered_names(5), date: "2027-03-01")
    publish_year(school.director, year: (2027, "barexam"))
    expect public_years() == ["Bar exam 2027: 100-100 of 5 in 1 on 2027-02-28"]
  })
}

test "classes that are too small to publish count in their year, which only a director publishes" {
  play(() => {
    school = School()
    for name in [Name("A"), "B"] {
      class = school.class(name, results(passed: 2, failed: 1))
      expect publish_class(school.director, class.id) fails e and e.kind is :invalid
    }

    seen = Seen.of(year_status(school.director))
    expect school.ann.send(Server.public_page.years()).is_empty()
    expect year_status(school.ann) fails e and e.kind is :forbidden
    expect school.ann.send(Server.year_publishing.publish(seen)) fails e and e.kind is :forbidden
    expect school.ann.send(Server.year_publishing.take_down(seen)) fails e and e.kind is :forbidden
    publish_year(school.director)
    expect public_years() == ["Bar exam 2026: 66-67 of 6 in 2 on 2027-03-01"]
  })
}

test "a year's students need 5 known results, with a pass" {
  play(() => {
    school = School()
    _ = school.class("A", results(failed: 4, unknown: 2) + [:absent])
    expect publish_year(school.director) fails e
      and e.message.contains("It needs 1 more known pass or failure, and at least one pass.")
    _ = school.class("B", [:failed])
    expect publish_year(school.director) fails e
      and e.message.ends_with("It needs at least one known pass.")
  })
}

test "a year's students have to pass the check on tutors" {
  play(() => {
    school = School()
    _ = school.class("A", results(passed: 5), exam: "Patent exam")
    _ = school.class("B", [:failed], exam: "Patent exam", tutor_id: invited("Bo").1)
    expect publish_year(school.director, year: (2026, "patentexam")) fails e
      and e.message.starts_with("Ann could subtract their own students from a range")
    school.director.send(Server.people.set_role(school.ann_id, :director))
    publish_year(school.director, year: (2026, "patentexam"))
  })
}

test "visitors get the latest year first, and then the exams by name" {
  play(() => {
    school = School()
    for (exam, year) in [("Patent", 2026), ("Audit", 2025), ("bar", 2026), ("Tax", 2027)] {
      _ = school.class("A", results(passed: 5), exam: Name(exam), date: "{year}-01-01")
      publish_year(school.director, year: (year, exam.lower_ascii()))
    }

    expect public_years().map(it => Text(it.cut(':').0))
      == ["Tax 2027", "bar 2026", "Patent 2026", "Audit 2025"]
  })
}

test "a year isn't published with made-up figures, or taken down unseen" {
  play(() => {
    school = School()
    _ = school.class("A", results(passed: 4, failed: 1))
    seen = year_status(school.director)
    :ready(true_figures) = seen.offer else panic("it can be published")
    flattering = YearFigures { ..true_figures, range: Range { low: 90, high: 90 } }
    forged = Seen.of(YearStatus { ..seen, offer: :ready(flattering) })
    expect school.director.send(Server.year_publishing.publish(forged)) fails e
      and e.code == "changed_elsewhere"
    publish_year(school.director)
    expect school.director.send(Server.year_publishing.take_down(Seen.of(seen))) fails e
      and e.code == "changed_elsewhere"
    expect public_years() == ["Bar exam 2026: 80-80 of 5 in 1 on 2027-03-01"]
  })
}

test "two directors who both saw a range up can each take it down, a year's or a class's" {
  play(() => {
    (school, (deputy, _)) = (School(), invited("deputy", :director))
    a = school.class("A", results(passed: 5))
    publish_class(school.director, a.id)
    publish_year(school.director)
    directors = [copy school.director, deputy]

    for i, seen in directors.map(it => year_status(it)) {
      directors[i].send(Server.year_publishing.take_down(Seen.of(seen)))
    }

    expect year_status(school.director).past.size == 1 and public_years().is_empty()
    expect public_ranges() == ["A 100-100 on 2027-03-01"]

    for i, seen in directors.map(it => class_status(it, a.id)) {
      directors[i].send(Server.publishing.take_down(Seen.of(seen)))
    }

    expect public_ranges().is_empty() and public_years().is_empty()
  })
}

test "if a student is added as a director publishes a year, the range is the one that they saw" {
  play(() => {
    (school, (deputy, _)) = (School(), invited("deputy", :director))
    class = school.class("A", results(passed: 5))
    seen = Seen.of(year_status(school.director))
    simulate(only: [], () => {
      replies = tasks.map_index(2, i => match i {
        0 => school.director.post_call(Server.year_publishing.publish(seen))
        else => deputy.post_call(Server.roster.add(class.id, "", [student_named("Sam")]))
      })

      expect replies[1].status() == 200
      if replies[0].status() == 200 {
        expect public_years() == ["Bar exam 2026: 100-100 of 5 in 1 on 2027-03-01"]
      } else {
        expect replies[0].contains("changed_elsewhere") and public_years().is_empty()
      }
    })
  })
}

test "a class that a published year has counted can be edited, but not moved out of it" {
  play(() => {
    school = School()
    _ = school.class("A", results(passed: 5))
    class = school.class("B", [:failed], exam: "Bar exma")
    school.edit_class(class.id, it => { it.exam = "Bar exam" })
    publish_year(school.director)
    take_year_down(school.director)

    refusal = "A published year has counted this class, so it can't move to another exam or year."
    expect school.edit_class(class.id, it => { it.exam = "Patent exam" }) fails e
      and e.message == refusal
    expect school.edit_class(class.id, it => { it.exam_date = day("2025-12-31") }) fails e
      and e.message == refusal
    school.edit_class(class.id, it => { it.name = "Resit" })
    school.edit_class(class.id, it => { it.target = 10 })
    school.edit_class(class.id, it => { it.exam = "BAR EXAM" })
    school.edit_class(class.id, it => { it.exam_date = day("2026-01-01") })

    uncounted = school.class("C", [:failed])
    for exam in [Name("Patent exam"), "Bar exam"] {
      school.edit_class(uncounted.id, it => { it.exam = exam })
    }
  })
}

const only_failures_warning = "This year has more known failures than its last range counted, and no more known passes, so comparing the two could give those failures away."

test "a year warns of new failures with no more passes, unless it warns of too few results" {
  // The passes that are withdrawn, the class that joins, and whether the warning is given.
  changes: List<(Int, List<Outcome?>, Bool)> = [
    (0, results(failed: 5), true),
    (0, results(failed: 5, unknown: 2) + [:absent, :refused], true),
    (0, results(failed: 4, unknown: 1), false),
    (0, results(passed: 1, failed: 5), false),
    (1, results(passed: 1, failed: 5), true),
    (1, results(failed: 6), true),
    (1, results(failed: 5), false),
    (0, results(unknown: 5), false),
  ]
  ((withdrawn, joining, warns), is_taken_down) = (changes[each(0..8)], each(false, true))
  play(() => {
    school = School()
    a = school.class("A", results(passed: 5, failed: 1))
    expect year_status(school.director).warnings.is_empty()
    publish_year(school.director)
    if is_taken_down { take_year_down(school.director) }
    for id in a.student_ids[..withdrawn] { report(school.ann, id, :refused) }
    _ = school.class("B", joining)
    expected: List<Text> = if warns { [only_failures_warning] } else { [] }
    expect year_status(school.director).warnings == expected
    publish_year(school.director)
  })
}

test "only a year's last range is compared for new failures, and a class's never is" {
  play(() => {
    school = School()
    a = school.class("A", results(passed: 5, unknown: 5))
    publish_year(school.director)
    publish_class(school.director, a.id)
    _ = school.class("B", results(passed: 5))
    publish_year(school.director)
    for id in a.student_ids[5..] { report(school.ann, id, :failed) }
    expect year_status(school.director).warnings == [only_failures_warning]
    status = class_status(school.director, a.id)
    expect status.warnings.is_empty() and not status.is_close_to_last
  })
}

// ## Through the page

test "a director publishes a year, and a visitor reads it above the classes" with test_tabs {
  play(() => {
    school = School()
    (spring, _) = school.spring_and_autumn()
    tab = open_year(school)
    expect tab.is_visible("Visitors see nothing about this year.")
    tab.click("Publish 40–65%")
    tab.click("Publish")
    expect tab.texts(css(".on-show")) == ["40–65% as of Mar 1, 2027"]
    expect tab.texts(css(".past-ranges span")) == ["40–65%", "Mar 1, 2027 · Director"]

    visitor = open_tab("/", browser: "visitor")
    expect visitor.texts(css(".published h2, .published p, .empty")) == [
      "Bar exam 2026",
      "All classes",
      "40–65%",
      "As of March 1, 2027. This counts 2 classes. We know the results of 30 of 40 students. Another 1 didn't sit the exam.",
    ]
    expect visitor.attribute(css(".part.unknown"), "style") == "width: 25%;"
    expect visitor.screen().contains("Someone who was in two classes counts in each.")
    reply = anonymous().post_call(Server.public_page.years())
    expect reply.contains("Bar exam")
      and not reply.contains("Spring")
      and not reply.contains(spring.id)

    publish_class(school.director, spring.id)
    visitor.reload()
    expect visitor.texts(css(".published h2")) == ["Bar exam 2026", "Spring"]
    tab.click("Take down")
    tab.click("Take it down")
    visitor.reload()
    expect visitor.texts(css(".published h2")) == ["Spring"]
  })
}

test "the director is told when a year's range is behind, and warned about comparing"
    with test_tabs {
  play(() => {
    school = School()
    (_, autumn) = school.spring_and_autumn()
    publish_year(school.director)
    tab = open_year(school)
    expect tab.is_visible("It's up to date")
    unknown = autumn.student_ids
    for id in unknown[22..26] { report(school.ann, id, :passed) }
    expect becomes_true(15s, () => tab.is_visible("It's still true, but there's newer information"))

    take_year_down(school.director)
    tab.reload()
    tab.click("Publish 50–65%")
    expect tab.screen().contains("This year has gained fewer than 5 known passes and failures")
    expect tab.is_visible("Publish anyway")
    report(school.ann, unknown[26], :failed)
    tab.reload()
    tab.click("Publish 50–63%")
    tab.click("Publish")
    expect tab.is_visible("It's up to date")
  })
}

test "if a student is added while a director confirms, they're shown the new figures"
    with test_tabs {
  play(() => {
    (school, (deputy, _)) = (School(), invited("deputy", :director))
    class = school.class("A", results(passed: 5))
    tab = open_year(school)
    tab.click("Publish 100%")
    deputy.send(Server.roster.add(class.id, "", [student_named("Sam")]))
    wait(each(0s, 15s))
    tab.click("Publish")
    expect public_years().is_empty() and not tab.is_visible("It's on the public page.")
    expect tab.is_visible("Publish 83–100%") and tab.texts(css(".range-figure")) == ["83–100%"]
  })
}

test "a class of failures that joins a published year brings a warning, and one pass spares it"
    with test_tabs {
  (passed, range, accept) = each((0, "45–46%", "Publish anyway"), (1, "54–55%", "Publish"))
  play(() => {
    school = School()
    _ = school.class("A", results(passed: 5, failed: 1))
    publish_year(school.director)
    _ = school.class("B", results(passed: Size(passed), failed: Size(5 - passed)))
    tab = open_year(school)
    expect tab.texts(css(".on-show")) == ["83–84% as of Mar 1, 2027"]
    tab.click("Publish {range}")
    expect tab.screen().contains(only_failures_warning) == (passed == 0)
    expect not tab.screen().contains("fewer than 5")
    tab.click(accept)
    expect tab.texts(css(".on-show")) == ["{range} as of Mar 1, 2027"]
  })
}

test "respelling a published year's exam is newer information, which visitors don't see yet"
    with test_tabs {
  play(() => {
    school = School()
    a = school.class("A", results(passed: 5))
    publish_year(school.director)
    expect open_year(school).count(css(".publishing button.primary")) == 0
    school.edit_class(a.id, it => { it.exam = "BAREXAM" })

    tab = open_year(school)
    expect tab.texts(css("h1, .publishing .status, .publishing button.primary"))
      == ["BAREXAM 2026", "It's still true, but there's newer information", "Publish 100%"]
    expect open_tab("/", browser: "visitor").texts(css(".published h2")) == ["Bar exam 2026"]
    expect school.edit_class(a.id, it => { it.exam = "Bar exam 2" }) fails e
      and e.message.starts_with("A published year has counted this class")
  })
}
