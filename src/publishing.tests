import tasks
import test_tabs { BrowserTab, css, open_tab }
import server/scenarios { anonymous, becomes_true, kill, move_clock, start, wait }
import ../share/outcomes { Outcome }
import ../share/public_figures { Figures }
import ../share/rates { Range }
import ./classes
import ./helpers {
  School, class_named, class_status, ids_in, invited, mixed_results, open_year, play, play_in_zone,
  public_ranges, publish_class, publish_year, report, results, standing_of, start_class,
  student_named, take_class_down,
}
import ./roster
import ./contacts
import ./people

with scenarios

test "a published range keeps its figures and its date until a newer one replaces it" {
  play(() => {
    school = School()
    class = school.class("Winter", mixed_results)
    expect public_ranges().is_empty()
    publish_class(school.director, class.id)

    wait(48h)
    report(school.ann, class.student_ids[8], :passed)
    renaming = calls.Edit.of(class_named("Winter"), class_named("Evening"))
    _ = school.director.send(Server.classes.update(class.id, renaming))
    kill()
    start([])
    expect public_ranges() == ["Winter 50-84 on 2027-03-01"]

    publish_class(school.director, class.id)
    expect public_ranges() == ["Evening 58-84 on 2027-03-03"]
  })
}

test "a range is dated by the school's own calendar" {
  play_in_zone("HST10", () => {
    school = School()
    class = school.class("Winter", mixed_results)
    publish_class(school.director, class.id)
    expect public_ranges() == ["Winter 50-84 on 2027-02-28"]
  })
}

test "a published range keeps its date when the server's time zone is corrected" with test_tabs {
  play(() => {
    move_clock(-(51 * 24h + 7h + 5m))  // to 01:55 on January 9
    school = School()
    class = school.class("A", results(passed: 5))
    publish_class(school.director, class.id)
    publish_year(school.director)
    kill()
    start(["TZ=EST5EDT,M3.2.0,M11.1.0"])  // New York
    visitor = open_tab("/", browser: "visitor")
    expect visitor.texts(css(".published strong"))
      == ["As of January 9, 2027.", "As of January 9, 2027."]
    expect open_year(school).texts(css(".past-ranges .end")) == ["Jan 9, 2027 · Director"]

    wait(35m)
    school.director.send(Server.roster.add(class.id, "", [student_named("Sam")]))
    publish_class(school.director, class.id)
    visitor.reload()
    expect visitor.texts(css(".published strong"))
      == ["As of January 9, 2027.", "As of January 8, 2027."]
    expect school.director.open_tab("/classes/{class.id}").texts(css(".past-ranges .end"))
      == ["Jan 8, 2027 · Director", "Jan 9, 2027 · Director"]
  })
}

test "the public page has the latest exam first, and no class that hasn't started" {
  play(() => {
    school = School()
    class = school.class("Winter", mixed_results)
    publish_class(school.director, class.id)
    for (name, date) in [("Autumn", "2025-11-02"), ("Resit", "2026-06-11")] {
      id = school.director.send(Server.classes.add(class_named(name, date)))
      students = ["Sam", "Tia", "Uma", "Vic", "Wes"].map(it => student_named(it))
      school.director.send(Server.roster.add(id, "", students))
      expect publish_class(school.director, id) fails e
        and e.message == "A range can be published once follow-up has started."
      start_class(school.director, id)
      for student_id in ids_in(school.director, id) { report(school.director, student_id, :passed) }
      publish_class(school.director, id)
    }

    expect public_ranges() == [
      "Resit 100-100 on 2027-03-01",
      "Winter 50-84 on 2027-03-01",
      "Autumn 100-100 on 2027-03-01",
    ]
  })
}

test "taking a range down doesn't bring an older one back" {
  play(() => {
    school = School()
    class = school.class("Winter", mixed_results)
    expect take_class_down(school.director, class.id) fails e
      and e.message == "This class has never been published."
    for _ in 0..2 { publish_class(school.director, class.id) }
    take_class_down(school.director, class.id)
    expect public_ranges().is_empty() and class_status(school.director, class.id).past.size == 2
  })
}

test "nothing is published or taken down that the director hasn't seen" {
  play(() => {
    school = School()
    class = school.class("Winter", mixed_results)
    publish_class(school.director, class.id)
    seen = Seen.of(class_status(school.director, class.id))
    report(school.ann, class.student_ids[8], :failed)
    expect school.director.send(Server.publishing.publish(seen)) fails e
      and e.code == "changed_elsewhere"

    publish_class(school.director, class.id)
    expect school.director.send(Server.publishing.take_down(seen)) fails e
      and e.code == "changed_elsewhere"
    expect public_ranges() == ["Winter 50-75 on 2027-03-01"]
  })
}

test "if a failure is recorded as a director publishes, the range is the one that they saw" {
  play(() => {
    school = School()
    class = school.class("Winter", mixed_results)
    (seen, standing) = (
      Seen.of(class_status(school.director, class.id)),
      standing_of(school.ann, class.student_ids[8]),
    )
    simulate(only: [], () => {
      replies = tasks.map_index(2, i => match i {
        0 => school.director.post_call(Server.publishing.publish(seen))
        else => school.ann.post_call(Server.contacts.record(Seen.of(standing), :failed, "", none))
      })

      expect replies[1].status() == 200
      if replies[0].status() == 200 {
        expect public_ranges() == ["Winter 50-84 on 2027-03-01"]
      } else {
        expect replies[0].contains("changed_elsewhere") and public_ranges().is_empty()
      }
    })
  })
}

test "a director can't make up the figures, and nobody else can publish" {
  play(() => {
    school = School()
    class = school.class("Winter", mixed_results)
    seen = Seen.of(class_status(school.director, class.id))
    :ready(true_figures) = seen.value.offer else panic("it can be published")
    flattering = Figures { ..true_figures, range: Range { low: 84, high: 84 } }
    forged = Seen.of(Status { ..seen.value, offer: :ready(flattering) })
    expect school.director.send(Server.publishing.publish(forged)) fails _
    expect school.ann.send(Server.publishing.publish(seen)) fails e and e.kind is :forbidden
    expect school.ann.send(Server.publishing.take_down(seen)) fails e and e.kind is :forbidden
    expect anonymous().send(Server.publishing.publish(seen)) fails e and e.kind is :signed_out
    expect public_ranges().is_empty()
  })
}

test "a range that would give results away isn't published" {
  play(() => {
    school = School()
    class = school.class("Winter", [:failed, :failed, :failed, :failed, :absent])
    expect publish_class(school.director, class.id) fails e
      and e.message
        == "A range would say too much about each student. It needs 1 more known pass or failure, and at least one pass. Absences don't count."
    report(school.ann, class.student_ids[4], :failed)
    expect publish_class(school.director, class.id) fails e
      and e.message.ends_with("It needs at least one known pass.")
    report(school.ann, class.student_ids[4], :refused)
    expect publish_class(school.director, class.id) fails e and e.kind is :invalid
    expect public_ranges().is_empty()
  })
}

test "a class isn't published while everyone who has answered failed" {
  play(() => {
    school = School()
    class = school.class("Winter", [:failed, :no_answer, :no_answer, :no_answer, :no_answer])
    expect publish_class(school.director, class.id) fails e
      and e.message.ends_with("It needs 4 more known passes or failures, and at least one pass.")
    for id in class.student_ids[1..4] { report(school.ann, id, :failed) }
    expect publish_class(school.director, class.id) fails e
      and e.message.ends_with("It needs 1 more known pass or failure, and at least one pass.")
    expect public_ranges().is_empty()

    report(school.ann, class.student_ids[4], :passed)
    publish_class(school.director, class.id)
    expect public_ranges() == ["Winter 20-20 on 2027-03-01"]
  })
}

test "an absence isn't one of the five results that a range needs" {
  play(() => {
    school = School()
    class = school.class("Winter", [
      :passed, :passed, :passed, :passed, :absent, :no_answer, :refused, :said_absent,
    ])
    expect publish_class(school.director, class.id) fails e
      and e.message.ends_with("It needs 1 more known pass or failure. Absences don't count.")
    report(school.ann, class.student_ids[5], :failed)
    publish_class(school.director, class.id)
    expect public_ranges() == ["Winter 57-86 on 2027-03-01"]
  })
}

test "a range stays up, and can be taken down, even if it couldn't be published now" {
  play(() => {
    school = School()
    class = school.class("Winter", [:passed, :failed, :failed, :failed, :failed])
    publish_class(school.director, class.id)
    report(school.ann, class.student_ids[0], :refused)
    expect class_status(school.director, class.id).offer is :refused(_)
    expect public_ranges() == ["Winter 20-20 on 2027-03-01"]
    take_class_down(school.director, class.id)
    expect public_ranges().is_empty()
  })
}

test "a range that would tell a tutor how a colleague's student did isn't published" {
  play(() => {
    school = School()
    class = school.class("Winter", [:passed, :passed, :passed, :passed, :passed, :failed])
    (_, bo_id) = invited("Bo")
    school.director.send(Server.roster.assign(class.student_ids[5..], bo_id))
    expect publish_class(school.director, class.id) fails e
      and e.message.starts_with("Ann could subtract their own students from a range")
    expect public_ranges().is_empty()

    school.director.send(Server.roster.assign(class.student_ids[5..], school.ann_id))
    publish_class(school.director, class.id)
    expect public_ranges() == ["Winter 83-84 on 2027-03-01"]
  })
}

test "a class that two tutors share evenly is published" {
  play(() => {
    school = School()
    class = school.class("Winter", [
      :passed, :passed, :passed, :failed, :passed, :passed, :passed, :failed,
    ])
    school.director.send(Server.roster.assign(class.student_ids[4..], invited("Bo").1))
    publish_class(school.director, class.id)
    expect public_ranges() == ["Winter 75-75 on 2027-03-01"]
  })
}

test "one pass by a student with no tutor doesn't stop a large class from being published" {
  play(() => {
    school = School()
    class = school.class("Winter", results(passed: 21, failed: 10))
    school.director.send(Server.roster.assign(class.student_ids[..1], ""))
    publish_class(school.director, class.id)
    expect public_ranges() == ["Winter 67-68 on 2027-03-01"]
  })
}

test "a refusal names the tutor, and a pass among the other students lifts it" {
  play(() => {
    school = School()
    class =
      school.class("Winter", [:passed, :passed, :passed, :passed, :passed, :failed, :no_answer])
    (bo, bo_id) = invited("Bo")
    school.director.send(Server.roster.assign(class.student_ids[5..], bo_id))
    expect publish_class(school.director, class.id) fails e
      and e.message
        == "Ann could subtract their own students from a range, and learn that every known result among the others is a failure. A pass among those other students would lift this."
    report(bo, class.student_ids[6], :passed)
    publish_class(school.director, class.id)
    expect public_ranges() == ["Winter 85-86 on 2027-03-01"]
  })
}

test "a tutor isn't checked while they're a director" {
  play(() => {
    school = School()
    class = school.class("Winter", results(passed: 9, failed: 1))
    school.director.send(Server.people.set_role(school.ann_id, :director))
    school.director.send(Server.roster.assign(class.student_ids[9..], invited("Bo").1))
    publish_class(school.ann, class.id)
    expect public_ranges() == ["Winter 90-90 on 2027-03-01"]

    seen = Seen.of(class_status(school.director, class.id))
    expect seen.value.offer is :ready(_)
    school.director.send(Server.people.set_role(school.ann_id, :tutor))
    expect school.director.send(Server.publishing.publish(seen)) fails e
      and e.code == "changed_elsewhere"
    expect publish_class(school.director, class.id) fails e
      and e.message.starts_with("Ann could subtract")
    expect public_ranges() == ["Winter 90-90 on 2027-03-01"]
  })
}

test "someone who has been disabled is checked, since they can still read the public page" {
  play(() => {
    school = School()
    class = school.class("Winter", [:passed, :passed, :passed, :passed, :failed])
    school.director.send(Server.roster.assign(class.student_ids[4..], ""))
    school.director.send(Server.people.set_role(school.ann_id, each(:tutor, :director)))
    school.director.send(Server.people.set_disabled(school.ann_id, true))
    expect publish_class(school.director, class.id) fails e
      and e.message.starts_with("Ann could subtract")
  })
}

// ## Through the page

test "a director publishes, a visitor reads it, and the director takes it down" with test_tabs {
  play(() => {
    school = School()
    class = school.class("Winter", mixed_results)
    visitor = open_tab("/", browser: "visitor")
    expect visitor.is_visible("No ranges have been published yet.")

    tab = school.director.open_tab("/classes/{class.id}")
    tab.click("Publish 50–84%")
    expect tab.is_visible("Publish 50–84% for Winter?")
    tab.click("Publish")
    expect tab.is_visible("It's on the public page.")
    expect tab.texts(css(".on-show")) == ["50–84% as of Mar 1, 2027"]
    expect tab.texts(css(".past-ranges span")) == ["50–84%", "Mar 1, 2027 · Director"]
    visitor.reload()
    expect visitor.texts(css(".published h2, .published p")) == [
      "Winter",
      "Bar exam · Jun 1, 2026",
      "50–84%",
      "As of March 1, 2027. We know the results of 8 of 12 students. Another 1 didn't sit the exam.",
    ]
    expect visitor.attribute(css(".part.unknown"), "style") == "width: 34%;"

    tab.click("Take down")
    tab.click("Take it down")
    visitor.reload()
    expect visitor.is_visible("No ranges have been published yet.")
    expect not school.ann.open_tab("/classes/{class.id}").is_visible("On the public page")
  })
}

test "the offer on an open screen follows the results and the tutors' roles" with test_tabs {
  play(() => {
    school = School()
    class = school.class("Winter", [:passed, :passed, :passed, :passed, :no_answer])
    school.director.send(Server.roster.assign(class.student_ids[4..], ""))
    tab = school.director.open_tab("/classes/{class.id}")
    expect tab.has_text(css(".publishing"), "It needs 1 more known pass or failure.")
    report(school.director, class.student_ids[4], :failed)
    expect becomes_true(15s, () => tab.has_text(css(".publishing"), "Ann could subtract"))
    school.director.send(Server.people.set_role(school.ann_id, :director))
    expect becomes_true(15s, () => tab.is_visible("Publish 80%"))
  })
}

fn warns_of_comparing(tab: BrowserTab) -> Bool {
  tab.screen()
    .contains("someone who knows the students could work out a result by comparing the two")
}

test "a director is warned that two ranges could be compared, and may still publish"
    with test_tabs {
  play(() => {
    school = School()
    class = school.class("Winter", results(passed: 5))
    tab = school.director.open_tab("/classes/{class.id}")
    tab.click("Publish 100%")
    expect not warns_of_comparing(tab)
    tab.click("Publish")

    school.add_late(class.id, :failed)
    tab.reload()
    tab.click("Publish 83–84%")
    expect warns_of_comparing(tab) and public_ranges() == ["Winter 100-100 on 2027-03-01"]
    tab.click("Publish anyway")
    expect public_ranges() == ["Winter 83-84 on 2027-03-01"]

    for _ in 0..5 { school.add_late(class.id, :passed) }
    tab.reload()
    tab.click("Publish 90–91%")
    expect not warns_of_comparing(tab)
    tab.click("Publish")
    expect public_ranges() == ["Winter 90-91 on 2027-03-01"]
  })
}

test "the warning lasts until 5 more passes and failures, even after a range is taken down" {
  fifth = each(Outcome.all)
  play(() => {
    school = School()
    class = school.class("Winter", mixed_results)
    publish_class(school.director, class.id)
    school.add_late(class.id, :passed)
    publish_class(school.director, class.id)
    take_class_down(school.director, class.id)
    for id in class.student_ids[8..12] { report(school.ann, id, :passed) }
    expect class_status(school.director, class.id).is_close_to_last
    school.add_late(class.id, fifth)
    expect class_status(school.director, class.id).is_close_to_last
      == (fifth is not :passed | :failed)
  })
}

test "a director isn't spared the warning if another publishes while they decide" with test_tabs {
  play(() => {
    (school, (deputy, _)) = (School(), invited("deputy", :director))
    class = school.class("Winter", mixed_results)
    tab = school.director.open_tab("/classes/{class.id}")
    tab.click("Publish 50–84%")
    publish_class(deputy, class.id)
    wait(each(0s, 15s))
    tab.click("Publish")
    expect class_status(school.director, class.id).past.size == 1
    expect not tab.is_visible("It's on the public page.")
    tab.click("Publish 50–84%")
    expect warns_of_comparing(tab)
  })
}

test "the director is told when a published range is behind, or no longer true" with test_tabs {
  play(() => {
    school = School()
    class = school.class("Winter", mixed_results)
    publish_class(school.director, class.id)
    tab = school.director.open_tab("/classes/{class.id}")
    expect tab.is_visible("It's up to date")
    report(school.ann, class.student_ids[8], :failed)
    expect becomes_true(15s, () => tab.is_visible("It's still true, but there's newer information"))
    overview = school.director.open_tab("/classes")
    expect overview.texts(css(".badge")) == ["Published 50–84%"]
    report(school.ann, class.student_ids[0], :failed, note: "I misheard.")
    expect becomes_true(
      15s,
      () => tab.has_text(css("main"), "The records no longer back this range."),
    )
    overview.reload()
    expect overview.texts(css(".badge")) == ["Published 50–84% is no longer backed"]
  })
}

test "a change of tutor isn't newer information about a published range" with test_tabs {
  play(() => {
    school = School()
    class = school.class("Winter", mixed_results)
    publish_class(school.director, class.id)
    school.director.send(Server.roster.assign(class.student_ids[..1], ""))
    tab = school.director.open_tab("/classes/{class.id}")
    expect tab.texts(css(".publishing .status")) == ["It's up to date"]
  })
}

// Whether the class could be published again has no bearing on it.
test "a range is called up to date just when visitors would be told nothing new" with test_tabs {
  (outcome, is_handed_over) = (each(Outcome.all), each(false, true))
  play(() => {
    school = School()
    class = school.class("Winter", [:no_answer, :passed, :passed, :failed, :passed, :passed])
    publish_class(school.director, class.id)
    report(school.ann, class.student_ids[0], outcome)
    if is_handed_over {
      school.director.send(Server.roster.assign(class.student_ids[5..], ""))
    }

    tab = school.director.open_tab("/classes/{class.id}")
    expect tab.texts(css(".publishing .status"))
      == if outcome is :passed | :failed | :absent {
        ["It's still true, but there's newer information"]
      } else {
        ["It's up to date"]
      }
  })
}

test "a published range isn't judged by one tutor's share of the class" with test_tabs {
  play(() => {
    school = School()
    class = school.class("Winter", mixed_results)
    publish_class(school.director, class.id)
    school.director.send(Server.roster.assign(class.student_ids[..4], ""))
    tab = school.ann.open_tab("/classes")
    expect tab.is_visible("Your own students only")
      and tab.texts(css(".range-figure")) == ["25–75%"]
    expect tab.texts(css(".badge")) == ["Published 50–84%"]
  })
}
