import calls { Seen }
import tasks
import test_tabs { css }
import server/scenarios
import ../share/outcomes { Outcome }
import ./helpers {
  Office, ids_in, invited, open_year, play, public_ranges, public_years, publish_class,
  publish_year, report, results, student_named, take_year_down, year_status,
}
import ./publishing { Status }
import ./records { Name }
import ./roster
import ./people
import ./year_publishing

with scenarios

fn class_status(office: Office, class_id: Str) -> Status {
  office.director.send(Server.publishing.status(class_id))
}

fn take_class_down(office: Office, class_id: Str) {
  office.director.send(Server.publishing.take_down(Seen.of(class_status(office, class_id))))
}

fn record(office: Office, class_id: Str, position: Int, outcome: Outcome) {
  report(office.director, ids_in(office.director, class_id)[position], outcome)
}

// The tutor is Ann by default.
fn add_late(office: Office, class_id: Str, outcome: Outcome, tutor_id: Str? = none) {
  position = ids_in(office.director, class_id).size
  late = student_named(Name("Late {position}"))
  office.director.send(Server.roster.add(class_id, tutor_id else office.ann_id, [late]))
  record(office, class_id, position, outcome)
}

// ## A year's range

test "a year is refused while its rest has only failures, even if the other class was taken down" {
  play(() => {
    office = Office()
    (a, b) =
      (office.class("A", results(passed: 5, failed: 1)), office.class("B", results(unknown: 3)))
    publish_class(office.director, a)
    take_class_down(office, a)
    expect year_status(office.director).offer is :ready(offered)
      and (offered.range.low, offered.range.high) == (55, 89)

    record(office, b, 0, :failed)
    expect publish_year(office.director) fails e
      and e.message
        == "Subtracting classes' ranges from the year's would leave B. Anyone could learn that every known result there is a failure. What would lift this is a known pass there."

    record(office, b, 1, :passed)
    expect year_status(office.director).warnings == [
      "Subtracting classes' ranges from the year's would leave only 2 known passes and failures, in B, so someone who knows the students could work out a result.",
    ]
    publish_year(office.director)
    expect public_years() == ["Bar exam 2026: 66-78 of 9 in 2 on 2027-03-01"]
  })
}

test "a year is refused while its rest fails the check on tutors" {
  play(() => {
    (office, (_, bo_id)) = (Office(), invited("Bo"))
    publish_class(office.director, office.class("A", results(passed: 5), tutor_id: bo_id))
    b = office.class("B", results(passed: 5))
    add_late(office, b, :failed, tutor_id: bo_id)
    expect publish_year(office.director) fails e
      and e.message
        == "Subtracting classes' ranges from the year's would leave B. Ann could subtract their own students too, and be left with failures and no pass. What would lift this is a known pass there by a student who isn't Ann's."

    add_late(office, b, :passed, tutor_id: bo_id)
    status = year_status(office.director)
    expect status.warnings.is_empty() and not status.is_close_to_last
    publish_year(office.director)
    expect public_years() == ["Bar exam 2026: 91-92 of 12 in 2 on 2027-03-01"]
  })
}

test "a refusal names every class in the rest, and every tutor concerned" {
  play(() => {
    (office, (_, bo_id)) = (Office(), invited("Bo"))
    publish_class(office.director, office.class("A", results(passed: 5), tutor_id: invited("Cy").1))
    _ = office.class("B", [:failed])
    _ = office.class("C", [:failed], tutor_id: bo_id)
    expect publish_year(office.director) fails e
      and e.message.starts_with("Cy could subtract their own students from a range")
      and e.message.contains("would leave B, C. Anyone could")
      and e.message.ends_with(
        "who isn't Ann's, and a known pass there by a student who isn't Bo's."
      )
  })
}

// ## A class's first range

test "a class's first range is refused while it would expose the rest of its year's latest" {
  is_taken_down = each(false, true)
  play(() => {
    office = Office()
    a = office.class("A", results(passed: 5, failed: 1))
    b = office.class("B", results(passed: 4, failed: 2))
    c = office.class("C", results(failed: 2, unknown: 3))
    publish_year(office.director)
    expect public_years() == ["Bar exam 2026: 52-71 of 17 in 3 on 2027-03-01"]
    if is_taken_down { take_year_down(office.director) }
    publish_class(office.director, a)
    refusal = "Subtracting classes' ranges from the year's would leave C. Anyone could learn that every known result there is a failure. That goes by the records as they were when the year was last published. What would lift this is publishing the year again, with a known pass there."
    expect publish_class(office.director, b) fails e and e.message == refusal

    for position in 2..5 { record(office, c, position, :passed) }
    scenarios.kill()
    scenarios.start([])
    expect publish_class(office.director, b) fails e and e.message == refusal
    expect year_status(office.director).is_close_to_last
    publish_year(office.director)
    publish_class(office.director, b)
    expect public_years() == ["Bar exam 2026: 70-71 of 17 in 3 on 2027-03-01"]
    expect public_ranges() == ["A 83-84 on 2027-03-01", "B 66-67 on 2027-03-01"]
  })
}

test "that goes by the tutors as they were when the year was published" {
  play(() => {
    (office, (_, bo_id)) = (Office(), invited("Bo"))
    a = office.class("A", results(passed: 5), tutor_id: bo_id)
    b = office.class("B", results(passed: 5))
    add_late(office, b, :failed, tutor_id: bo_id)
    publish_year(office.director)

    office.director.send(Server.roster.assign(ids_in(office.director, b), office.ann_id))
    office.director.send(Server.people.set_role(office.ann_id, :director))
    expect publish_class(office.director, a) fails e and e.message.contains("leave B. Ann could")
    publish_year(office.director)
    publish_class(office.director, a)
  })
}

test "a class that joined the year later neither hides its rest nor is stopped by it" {
  play(() => {
    office = Office()
    (a, _) = (office.class("A", results(passed: 5)), office.class("B", [:failed]))
    publish_year(office.director)
    later = office.class("Later", results(passed: 5))
    expect publish_class(office.director, a) fails e and e.message.contains("would leave B.")
    publish_class(office.director, later)
  })
}

test "of a year and a class that together would expose the rest, only one wins a race" {
  play(() => {
    (office, (deputy, _)) = (Office(), invited("deputy", :director))
    (a, _) = (office.class("A", results(passed: 5)), office.class("B", [:failed]))
    (year, class) = (Seen.of(year_status(deputy)), Seen.of(class_status(office, a)))
    simulate(only: [], () => {
      replies = tasks.map_index(2, i => match i {
        0 => deputy.post_call(Server.year_publishing.publish(year))
        else => office.director.post_call(Server.publishing.publish(class))
      })

      expect replies.count(reply => reply.status() == 200) == 1
      expect public_years().size + public_ranges().size == 1
    })
  })
}

// ## Warnings

test "a year's range, or a class's first, warns of a rest with 1 to 4 known results" {
  (known, is_year_first) = (Size(each(0, 1, 4, 5)), each(false, true))
  play(() => {
    office = Office()
    a = office.class("A", results(passed: 5))
    _ = office.class("B", results(passed: known, unknown: 1) + [:absent])
    if is_year_first { publish_year(office.director) } else { publish_class(office.director, a) }
    warnings = if is_year_first {
      class_status(office, a).warnings
    } else {
      year_status(office.director).warnings
    }

    expect warnings.size == if known is 1..=4 { 1 } else { 0 }
    expect warnings.all(it => it.contains("would leave only {known} known"))

    if is_year_first { publish_class(office.director, a) } else { publish_year(office.director) }
    expect class_status(office, a).warnings.is_empty()
  })
}

test "a class's range and its year's warn if they differ, by under 5 known results either way" {
  changes: List<(Int, Int, Outcome, Bool)> = [
    (10, 11, :refused, false),
    (10, 11, :absent, true),
    (0, 1, :failed, true),
    (10, 14, :passed, true),
    (10, 15, :passed, false),
    (0, 4, :refused, true),
    (0, 5, :refused, false),
  ]
  ((from, to, outcome, warns), is_year_first) = (changes[each(0..7)], each(false, true))
  play(() => {
    office = Office()
    a = office.class("A", results(passed: 10, unknown: 5))
    if is_year_first {
      publish_year(office.director)
      take_year_down(office.director)
    } else {
      publish_class(office.director, a)
      take_class_down(office, a)
    }

    for position in from..to { record(office, a, position, outcome) }
    warnings = if is_year_first {
      class_status(office, a).warnings
    } else {
      year_status(office.director).warnings
    }

    expect warnings.size == if warns { 1 } else { 0 }
    expect warnings.all(it => it.starts_with("For A, the year's range and the class's own"))

    // Only the latest of each is compared.
    publish_year(office.director)
    publish_class(office.director, a)
    expect (class_status(office, a).warnings + year_status(office.director).warnings).is_empty()
  })
}

test "a year is published after a warning, loses its backing, and is taken down" with test_tabs {
  play(() => {
    office = Office()
    a = office.class("A", results(passed: 5))
    publish_class(office.director, a)
    add_late(office, a, :failed)
    b = office.class("B", results(passed: 5))
    tab = open_year(office)
    tab.click("Publish 90–91%")
    expect tab.screen().contains("For A, the year's range") and public_years().is_empty()
    tab.click("Publish anyway")

    record(office, b, 0, :failed)
    tab.reload()
    expect tab.texts(css(".range-figure")) == ["81–82%"]
    expect tab.has_text(css(".publishing"), "The records no longer back this range.")
    expect public_years() == ["Bar exam 2026: 90-91 of 11 in 2 on 2027-03-01"]
    tab.click("Take down")
    tab.click("Take it down")
    expect public_years().is_empty() and public_ranges() == ["A 100-100 on 2027-03-01"]
  })
}

test "a class's director isn't spared a warning if its year goes up while they decide"
    with test_tabs {
  play(() => {
    office = Office()
    (a, _) = (office.class("A", results(passed: 5)), office.class("B", [:passed]))
    tab = office.director.open_tab("/classes/{a}")
    tab.click("Publish 100%")
    publish_year(invited("deputy", :director).0)
    tab.click("Publish")
    expect public_ranges().is_empty()
    tab.click("Publish 100%")
    expect tab.screen().contains("would leave only 1 known pass or failure, in B,")
    tab.click("Publish anyway")
    expect public_ranges() == ["A 100-100 on 2027-03-01"]
  })
}
