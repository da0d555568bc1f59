import calls { Seen }
import tasks
import test_tabs { css }
import server/scenarios
import ../share/outcomes { Outcome }
import ./helpers {
  School, class_status, ids_in, invited, open_year, play, public_ranges, public_years,
  publish_class, publish_year, report, results, take_class_down, take_year_down, year_status,
}
import ./publishing
import ./roster
import ./people
import ./year_publishing

with scenarios

// ## A year's range

test "a year is refused while its rest has only failures, even if the other class was taken down" {
  play(() => {
    school = School()
    (a, b) =
      (school.class("A", results(passed: 5, failed: 1)), school.class("B", results(unknown: 3)))
    publish_class(school.director, a.id)
    take_class_down(school.director, a.id)
    expect year_status(school.director).offer is :ready(offered)
      and (offered.range.low, offered.range.high) == (55, 89)

    report(school.director, b.student_ids[0], :failed)
    expect publish_year(school.director) fails e
      and e.message
        == "Subtracting classes' ranges from the year's would leave B. Anyone could learn that every known result there is a failure. What would lift this is a known pass there."

    report(school.director, b.student_ids[1], :passed)
    expect year_status(school.director).warnings == [
      "Subtracting classes' ranges from the year's would leave only 2 known passes and failures, in B, so someone who knows the students could work out a result.",
    ]
    publish_year(school.director)
    expect public_years() == ["Bar exam 2026: 66-78 of 9 in 2 on 2027-03-01"]
  })
}

test "a year is refused while its rest fails the check on tutors" {
  play(() => {
    (school, (_, bo_id)) = (School(), invited("Bo"))
    publish_class(school.director, school.class("A", results(passed: 5), tutor_id: bo_id).id)
    b = school.class("B", results(passed: 5))
    school.add_late(b.id, :failed, tutor_id: bo_id)
    expect publish_year(school.director) fails e
      and e.message
        == "Subtracting classes' ranges from the year's would leave B. Ann could subtract their own students too, and be left with failures and no pass. What would lift this is a known pass there by a student who isn't Ann's."

    school.add_late(b.id, :passed, tutor_id: bo_id)
    status = year_status(school.director)
    expect status.warnings.is_empty() and not status.is_close_to_last
    publish_year(school.director)
    expect public_years() == ["Bar exam 2026: 91-92 of 12 in 2 on 2027-03-01"]
  })
}

test "a refusal names every class in the rest, and every tutor concerned" {
  play(() => {
    (school, (_, bo_id)) = (School(), invited("Bo"))
    publish_class(
      school.director,
      school.class("A", results(passed: 5), tutor_id: invited("Cy").1).id,
    )
    _ = school.class("B", [:failed])
    _ = school.class("C", [:failed], tutor_id: bo_id)
    expect publish_year(school.director) fails e
      and e.message.starts_with("Cy could subtract their own students from a range")
      and e.message.contains("would leave B, C. Anyone could")
      and e.message.ends_with(
        "who isn't Ann's, and a known pass there by a student who isn't Bo's."
      )
  })
}

test "a year that fails the check on tutors and exposes its rest is refused for both" {
  play(() => {
    (school, (_, bo_id)) = (School(), invited("Bo"))
    publish_class(school.director, school.class("A", results(passed: 5)).id)
    _ = school.class("B", results(failed: 2), tutor_id: bo_id)
    expect publish_year(school.director) fails e
      and e.message
        == "Ann could subtract their own students from a range, and learn that every known result among the others is a failure. A pass among those other students would lift this. There's a second reason. Subtracting classes' ranges from the year's would leave B. Anyone could learn that every known result there is a failure. What would lift this is a known pass there."
  })
}

// ## A class's first range

test "a class's first range is refused while it would expose the rest of its year's latest" {
  is_taken_down = each(false, true)
  play(() => {
    school = School()
    a = school.class("A", results(passed: 5, failed: 1))
    b = school.class("B", results(passed: 4, failed: 2))
    c = school.class("C", results(failed: 2, unknown: 3))
    publish_year(school.director)
    expect public_years() == ["Bar exam 2026: 52-71 of 17 in 3 on 2027-03-01"]
    if is_taken_down { take_year_down(school.director) }
    publish_class(school.director, a.id)
    refusal = "Subtracting classes' ranges from the year's would leave C. Anyone could learn that every known result there is a failure. That goes by the records as they were when the year was last published. What would lift this is publishing the year again, with a known pass there."
    expect publish_class(school.director, b.id) fails e and e.message == refusal

    for position in 2..5 { report(school.director, c.student_ids[position], :passed) }
    scenarios.kill()
    scenarios.start([])
    expect publish_class(school.director, b.id) fails e and e.message == refusal
    expect year_status(school.director).is_close_to_last
    publish_year(school.director)
    publish_class(school.director, b.id)
    expect public_years() == ["Bar exam 2026: 70-71 of 17 in 3 on 2027-03-01"]
    expect public_ranges() == ["A 83-84 on 2027-03-01", "B 66-67 on 2027-03-01"]
  })
}

test "that goes by the tutors as they were when the year was published" {
  play(() => {
    (school, (_, bo_id)) = (School(), invited("Bo"))
    a = school.class("A", results(passed: 5), tutor_id: bo_id)
    b = school.class("B", results(passed: 5))
    school.add_late(b.id, :failed, tutor_id: bo_id)
    publish_year(school.director)

    school.director.send(Server.roster.assign(ids_in(school.director, b.id), school.ann_id))
    school.director.send(Server.people.set_role(school.ann_id, :director))
    expect publish_class(school.director, a.id) fails e and e.message.contains("leave B. Ann could")
    publish_year(school.director)
    publish_class(school.director, a.id)
  })
}

test "a class that joined the year later neither hides its rest nor is stopped by it" {
  play(() => {
    school = School()
    (a, _) = (school.class("A", results(passed: 5)), school.class("B", [:failed]))
    publish_year(school.director)
    later = school.class("Later", results(passed: 5))
    expect publish_class(school.director, a.id) fails e and e.message.contains("would leave B.")
    publish_class(school.director, later.id)
  })
}

test "of a year and a class that together would expose the rest, only one wins a race" {
  play(() => {
    (school, (deputy, _)) = (School(), invited("deputy", :director))
    (a, _) = (school.class("A", results(passed: 5)), school.class("B", [:failed]))
    (year, class) = (Seen.of(year_status(deputy)), Seen.of(class_status(school.director, a.id)))
    simulate(only: [], () => {
      replies = tasks.map_index(2, i => match i {
        0 => deputy.post_call(Server.year_publishing.publish(year))
        else => school.director.post_call(Server.publishing.publish(class))
      })

      expect replies.count(reply => reply.status() == 200) == 1
      expect public_years().size + public_ranges().size == 1
    })
  })
}

// ## Warnings

test "a year's range, or a class's first, warns of a rest with 1 to 4 known results" {
  (known, is_year_first) = (Size(each(0, 1, 4, 5)), each(false, true))
  play(() => {
    school = School()
    a = school.class("A", results(passed: 5))
    _ = school.class("B", results(passed: known, unknown: 1) + [:absent])
    if is_year_first { publish_year(school.director) } else { publish_class(school.director, a.id) }
    warnings = if is_year_first {
      class_status(school.director, a.id).warnings
    } else {
      year_status(school.director).warnings
    }

    expect warnings.size == if known is 1..=4 { 1 } else { 0 }
    expect warnings.all(it => it.contains("would leave only {known} known"))

    if is_year_first { publish_class(school.director, a.id) } else { publish_year(school.director) }
    expect class_status(school.director, a.id).warnings.is_empty()
  })
}

test "a class's range and its year's warn if they differ, by under 5 known results either way" {
  changes: List<(Int, Int, Outcome, Bool)> = [
    (10, 11, :refused, false),
    (10, 11, :absent, true),
    (0, 1, :failed, true),
    (10, 14, :passed, true),
    (10, 15, :passed, false),
    (0, 4, :refused, true),
    (0, 5, :refused, false),
  ]
  ((from, to, outcome, warns), is_year_first) = (changes[each(0..7)], each(false, true))
  play(() => {
    school = School()
    a = school.class("A", results(passed: 10, unknown: 5))
    if is_year_first {
      publish_year(school.director)
      take_year_down(school.director)
    } else {
      publish_class(school.director, a.id)
      take_class_down(school.director, a.id)
    }

    for position in from..to { report(school.director, a.student_ids[position], outcome) }
    warnings = if is_year_first {
      class_status(school.director, a.id).warnings
    } else {
      year_status(school.director).warnings
    }

    expect warnings.size == if warns { 1 } else { 0 }
    expect warnings.all(it => it.starts_with("For A, the year's range and the class's own"))

    // Only the latest of each is compared.
    publish_year(school.director)
    publish_class(school.director, a.id)
    expect (
      class_status(school.director, a.id).warnings + year_status(school.director).warnings
    ).is_empty()
  })
}

test "a year is published after a warning, loses its backing, and is taken down" with test_tabs {
  play(() => {
    school = School()
    a = school.class("A", results(passed: 5))
    publish_class(school.director, a.id)
    school.add_late(a.id, :failed)
    b = school.class("B", results(passed: 5))
    tab = open_year(school)
    tab.click("Publish 90–91%")
    expect tab.screen().contains("For A, the year's range") and public_years().is_empty()
    tab.click("Publish anyway")

    report(school.director, b.student_ids[0], :failed)
    tab.reload()
    expect tab.texts(css(".range-figure")) == ["81–82%"]
    expect tab.has_text(css(".publishing"), "The records no longer back this range.")
    expect public_years() == ["Bar exam 2026: 90-91 of 11 in 2 on 2027-03-01"]
    tab.click("Take down")
    tab.click("Take it down")
    expect public_years().is_empty() and public_ranges() == ["A 100-100 on 2027-03-01"]
  })
}

test "a class's director isn't spared a warning if its year goes up while they decide"
    with test_tabs {
  play(() => {
    school = School()
    (a, _) = (school.class("A", results(passed: 5)), school.class("B", [:passed]))
    tab = school.director.open_tab("/classes/{a.id}")
    tab.click("Publish 100%")
    publish_year(invited("deputy", :director).0)
    tab.click("Publish")
    expect public_ranges().is_empty()
    tab.click("Publish 100%")
    expect tab.screen().contains("would leave only 1 known pass or failure, in B,")
    tab.click("Publish anyway")
    expect public_ranges() == ["A 100-100 on 2027-03-01"]
  })
}

test "a year's confirmation gives three warnings in order, and then the counts" with test_tabs {
  play(() => {
    school = School()
    a = school.class("A", results(passed: 5))
    publish_class(school.director, a.id)
    _ = school.class("B", results(passed: 1, failed: 1))
    publish_year(school.director)
    school.add_late(a.id, :passed)

    tab = open_year(school)
    expect tab.texts(css(".on-show")) == ["85–86% as of Mar 1, 2027"]
    expect tab.has_text(css(".publishing"), "The records no longer back this range.")
    tab.click("Publish 87–88%")
    sentences = [
      "This year has gained fewer than 5 known passes and failures since its last range, so someone who knows the students could work out a result by comparing the two.",
      "Subtracting classes' ranges from the year's would leave only 2 known passes and failures, in B, so someone who knows the students could work out a result.",
      "For A, the year's range and the class's own would have different figures, fewer than 5 known passes and failures apart, so someone who knows the students could work out a result by comparing the two.",
      "Anyone will be able to read it, with today's date and this: “This counts 2 classes. We know the results of 8 of 8 students.”",
    ]
    expect tab.is_visible("Publish 87–88% for Bar exam 2026?")
      and tab.is_visible(sentences.join(" "))
    tab.click("Publish anyway")
    expect public_years() == ["Bar exam 2026: 87-88 of 8 in 2 on 2027-03-01"]
  })
}
