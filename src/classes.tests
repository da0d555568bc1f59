import tasks
import test_tabs { BrowserTab, css }
import server/scenarios { becomes_true, wait }
import ../share/outcomes { Outcome }
import ./helpers {
  School, class_named, ids_in, invited, mixed_results, numbered_names, play, report, signed_in,
  start_class, student_named,
}
import ./roster

with scenarios

test "classes are listed with the latest exam first" with test_tabs {
  play(() => {
    director = signed_in("director")
    tab = director.open_tab("/classes")
    expect tab.is_visible("There are no classes yet.")
    for (name, date) in [
      ("Autumn", "2026-11-02"), ("Spring", "2027-04-20"), ("Winter", "2027-02-10"),
    ] {
      _ = director.send(Server.classes.add(class_named(name, date)))
    }

    tab.reload()
    expect tab.texts(css("h2")) == ["Spring", "Winter", "Autumn"]
  })
}

test "a director sets up a class, mends a mistake, edits it and deletes it" with test_tabs {
  play(() => {
    tab = signed_in("director").open_tab("/classes")
    tab.click("New class")
    tab.type("Class name", "Winter evening")
    tab.type("Exam", "Bar exam")
    tab.type("Exam date", "2027-02-10")
    tab.type("Target pass rate (%)", "120")
    tab.click("Create class")
    expect tab.is_visible("Choose a whole percentage from 1 to 100.")
    tab.type("Target pass rate (%)", "80")
    tab.click("Create class")
    expect tab.texts(css("h1")) == ["Winter evening"] and tab.is_visible("Bar exam · Feb 10, 2027")

    tab.click("Edit class")
    tab.type("Class name", "Winter weekend")
    tab.click("Save")
    expect tab.texts(css("h1")) == ["Winter weekend"]

    tab.click("Delete class")
    tab.click("Delete")
    expect tab.address() == "/classes" and tab.is_visible("There are no classes yet.")
  })
}

test "a class or an exam whose name has no letter or digit is refused" with test_tabs {
  (label, is_new) = (each("Class name", "Exam"), each(true, false))
  play(() => {
    director = signed_in("director")
    tab = director.open_tab("/classes")
    tab.click("New class")
    tab.type("Class name", "Winter")
    tab.type("Exam", "Bar exam")
    tab.type("Exam date", "2026-06-01")
    tab.type("Target pass rate (%)", "75")
    if not is_new {
      tab.click("Create class")
      tab.click("Edit class")
    }

    for name in ["\u{200e}", "---"] {
      tab.type(label, name)
      tab.click(if is_new { "Create class" } else { "Save" })
      expect tab.texts(css(".field-error")) == ["Enter a name that has a letter or a digit."]
      expect tab.attribute(label, "aria-invalid") == "true"
    }

    expect director.send(Server.classes.list()).map(it => it.details)
      == List.filled(if is_new { 0 } else { 1 }, class_named("Winter"))
  })
}

test "a class that was saved with such names can keep them when it's edited" {
  saved = ClassDetails { ..class_named("\u{200e}"), exam: "---" }
  check_names(ClassDetails { ..saved, target: 10 }, saved)
}

test "one director's edit doesn't overwrite another's" {
  play(() => {
    (director, (deputy, _)) = (signed_in("director"), invited("deputy", :director))
    seen = class_named("Winter")
    id = director.send(Server.classes.add(seen))
    _ = director.send(Server.classes.update(id, Edit.of(seen, ClassDetails { ..seen, target: 90 })))
    expect deputy.send(Server.classes.update(id, Edit.of(seen, class_named("Other")))) fails e
      and e.code == "changed_elsewhere"
    expect deputy.send(Server.classes.one(id)).details.target == 90
  })
}

test "a tutor can't add, edit, start or delete a class" {
  play(() => {
    School { director, ann, .. } = School()
    details = class_named("Winter")
    id = director.send(Server.classes.add(details))
    seen = Seen.of(director.send(Server.classes.one(id)))
    expect ann.send(Server.classes.add(details)) fails e
      and e.kind is :forbidden
      and e.message == "You don't have permission to do that."
    expect ann.send(Server.classes.update(id, Edit.of(details, class_named("Mine")))) fails e
      and e.kind is :forbidden
    expect ann.send(Server.classes.start_follow_up(seen)) fails e and e.kind is :forbidden
    expect ann.send(Server.classes.delete(seen)) fails e and e.kind is :forbidden
  })
}

test "follow-up can't start with no students, or before the day of the exam" {
  play(() => {
    director = signed_in("director")
    details = class_named("Spring", "2027-03-02")
    id = director.send(Server.classes.add(details))
    expect start_class(director, id) fails e
      and e.message == "Follow-up can't start before the day of the exam."
    wait(15h)
    expect start_class(director, id) fails e and e.message == "Add the class's students first."
    director.send(Server.roster.add(id, "", [student_named("Sam")]))
    start_class(director, id)

    postponed = Edit.of(details, class_named("Spring", "2027-03-03"))
    expect director.send(Server.classes.update(id, postponed)) fails e
      and e.message == "Follow-up has started, so the exam can't be in the future."
  })
}

test "a list isn't locked if it has changed since the director saw it" {
  play(() => {
    director = signed_in("director")
    id = director.send(Server.classes.add(class_named("Winter")))
    director.send(Server.roster.add(id, "", [student_named("Sam")]))
    seen = Seen.of(director.send(Server.classes.one(id)))
    director.send(Server.roster.add(id, "", [student_named("Tia")]))
    expect director.send(Server.classes.start_follow_up(seen)) fails e
      and e.code == "changed_elsewhere"
  })
}

test "a list isn't locked if one student has been swapped for another since" {
  play(() => {
    director = signed_in("director")
    id = director.send(Server.classes.add(class_named("Winter")))
    director.send(Server.roster.add(id, "", [student_named("Sam")]))
    seen = Seen.of(director.send(Server.classes.one(id)))
    director.send(Server.roster.remove(ids_in(director, id)))
    director.send(Server.roster.add(id, "", [student_named("Tia")]))
    expect director.send(Server.classes.start_follow_up(seen)) fails e
      and e.code == "changed_elsewhere"
  })
}

type ListChange = add | remove_first | remove_last

test "a class is locked or deleted just when it has the students that the director saw" {
  set_time_limit(2m)
  changes = [each(ListChange.all), each(ListChange.all)]
  is_locking = each(true, false)
  play(() => {
    director = signed_in("director")
    id = director.send(Server.classes.add(class_named("Winter")))
    director.send(Server.roster.add(id, "", numbered_names(5).map(name => student_named(name))))
    (seen, seen_ids) = (Seen.of(director.send(Server.classes.one(id))), ids_in(director, id))
    for i, change in changes {
      (ids, newcomer) = (ids_in(director, id), student_named(records.Name("Newcomer {i}")))
      match change {
        :add => director.send(Server.roster.add(id, "", [newcomer]))
        :remove_first => director.send(Server.roster.remove(ids[..1]))
        :remove_last => director.send(Server.roster.remove(ids[ids.size - 1..]))
      }
    }

    is_same_list = ids_in(director, id) == seen_ids
    reply = if is_locking {
      director.post_call(Server.classes.start_follow_up(seen))
    } else {
      director.post_call(Server.classes.delete(seen))
    }

    expect if is_same_list { reply.status() == 200 } else { reply.contains("changed_elsewhere") }
  })
}

test "if one director locks a list as another removes someone, just one of them succeeds" {
  play(() => {
    (director, (deputy, _)) = (signed_in("director"), invited("deputy", :director))
    id = director.send(Server.classes.add(class_named("Winter")))
    director.send(Server.roster.add(id, "", [student_named("Sam"), student_named("Tia")]))
    (seen, ids) = (Seen.of(director.send(Server.classes.one(id))), ids_in(director, id))
    simulate(only: [], () => {
      _ = tasks.map_index(2, i => match i {
        0 => director.post_call(Server.classes.start_follow_up(seen))
        else => deputy.post_call(Server.roster.remove(ids[..1]))
      })

      class = director.send(Server.classes.one(id))
      expect class.tally.listed() == if class.is_started { 2 } else { 1 }
    })
  })
}

test "once follow-up has started, students can be added but nothing is removed" with test_tabs {
  play(() => {
    director = signed_in("director")
    id = director.send(Server.classes.add(class_named("Winter")))
    director.send(Server.roster.add(id, "", [student_named("Sam")]))
    tab = director.open_tab("/classes/{id}")
    tab.click("Select Sam")
    expect tab.is_visible("Remove") and tab.is_visible("Delete class")
    tab.click("Start follow-up")
    expect tab.is_visible("Lock the list of 1 student?")
    tab.click("Lock and start")
    expect not tab.is_visible("Remove") and not tab.is_visible("Delete class")

    expect director.send(Server.roster.remove(ids_in(director, id))) fails e
      and e.kind is :forbidden
    seen = Seen.of(director.send(Server.classes.one(id)))
    expect director.send(Server.classes.delete(seen)) fails e and e.kind is :forbidden
    director.send(Server.roster.add(id, "", [student_named("Tia")]))
    expect ids_in(director, id).size == 2
  })
}

// ## The figures

fn bar_widths(tab: BrowserTab) -> List<Text?> {
  [
    tab.attribute(css(".has-target .part.passed"), "style"),
    tab.attribute(css(".has-target .part.unknown"), "style"),
    tab.attribute(css(".has-target .part.failed"), "style"),
  ]
}

test "a class's screen shows its range, its counts and the passes that are needed" with test_tabs {
  play(() => {
    school = School()
    class = school.class("Winter", mixed_results)
    tab = school.director.open_tab("/classes")
    expect tab.texts(css(".range-figure, .verdict, .progress"))
      == ["50–84%", "3 more passes would support 75%", "4 of 12 unknown · 2 to chase"]

    tab.click("Winter")
    expect tab.texts(css(".range-figure, .verdict"))
      == ["50–84%", "3 more passes would support 75%"]
    expect tab.is_visible("At least 1 of those would have to come from students who won't say.")
    expect tab.texts(css(".counts dt")) == ["Passed", "To chase", "Won't say", "Failed", "Absent"]
    expect tab.texts(css(".counts dd")) == ["6", "2", "2", "2", "1"]
    expect tab.has_text(
      css(".working"),
      "At least 6 of 12 passed, and at most 10. That leaves out 1 ",
    )
    expect bar_widths(tab) == ["width: 50%;", "width: 34%;", "width: 16%;"]
    expect tab.attribute(css(".target"), "style") == "left: 75%;"
  })
}

test "the director's figures follow what a tutor records" with test_tabs {
  play(() => {
    school = School()
    class = school.class("Winter", [:passed, :passed, :no_answer, :no_answer])
    tab = school.director.open_tab("/classes/{class.id}")
    steps: List<(Int, Outcome, Text, Text)> = [
      (2, :failed, "50–75%", "1 more pass would support 75%"),
      (3, :absent, "66–67%", "The 75% target is out of reach"),
      (3, :passed, "75%", "The 75% target is supported"),
    ]

    for (student, outcome, range, verdict) in steps {
      report(school.ann, class.student_ids[student], outcome)
      expect becomes_true(
        15s,
        () => tab.texts(css(".range-figure, .verdict")) == [copy range, copy verdict],
      )
    }
  })
}

test "those who are still being chased aren't mixed up with those who won't say" with test_tabs {
  play(() => {
    school = School()
    class = school.class("Winter", [:passed, :no_answer, :said_absent, :refused])
    tab = school.director.open_tab("/classes")
    expect tab.texts(css(".progress")) == ["3 of 4 unknown · 2 to chase"]

    // Chasing could still bring in both of the passes that are needed.
    tab.click("Winter")
    expect tab.texts(css(".counts dd")) == ["1", "2", "1", "0", "0"]
    expect tab.texts(css(".verdict, .advice")) == ["2 more passes would support 75%"]
  })
}

test "a class whose results are all known says so, and leaves the follow-up screen" with test_tabs {
  play(() => {
    school = School()
    class = school.class("Winter", [:passed, :passed, :failed, :absent])
    tab = school.director.open_tab("/classes/{class.id}")
    expect tab.has_text(css(".working"), "Every result is known: 2 of 3 passed. That leaves out 1 ")
    tab.click("Follow-up")
    expect tab.is_visible("Nobody is due today.") and tab.count(css(".range-figure")) == 0
  })
}

test "a class in which everyone was absent has no rate" with test_tabs {
  play(() => {
    school = School()
    class = school.class("Winter", [:absent])
    tab = school.director.open_tab("/classes/{class.id}")
    expect tab.is_visible("There's nobody in the total, so there's no rate.")
    expect tab.count(css(".range-figure, .verdict")) == 0
  })
}

test "a tutor gets a class's totals only if all of its students are theirs" with test_tabs {
  play(() => {
    school = School()
    class = school.class("Winter", [:passed, :failed, :failed, :failed, :failed, :failed])
    tab = school.ann.open_tab("/classes/{class.id}")
    expect tab.is_visible("The true pass rate")
    expect tab.texts(css(".counts dd")) == ["1", "0", "0", "5", "0"]

    school.director.send(Server.roster.assign(class.student_ids[2..], ""))
    tab.reload()
    expect tab.is_visible("Your own students' pass rate") and tab.count(css(".verdict")) == 0
    expect tab.texts(css(".counts dd")) == ["1", "0", "0", "1", "0"]

    school.director.send(Server.roster.assign(class.student_ids[1..], ""))
    tab.reload()
    expect tab.is_visible("Your own students' pass rate")
    expect tab.texts(css(".counts dd")) == ["1", "0", "0", "0", "0"]

    report(school.director, class.student_ids[5], :passed)
    tab.reload()
    expect tab.is_visible("Your own students' pass rate")
    expect tab.texts(css(".counts dd")) == ["1", "0", "0", "0", "0"]
  })
}

test "a tutor's share of a class that hasn't started isn't given as its size" with test_tabs {
  play(() => {
    School { director, ann, ann_id } = School()
    id = director.send(Server.classes.add(class_named("Winter")))
    director.send(Server.roster.add(id, ann_id, [student_named("Sam")]))
    expect ann.open_tab("/classes").is_visible("1 student listed · target 75%")
    director.send(Server.roster.add(id, "", [student_named("Tia"), student_named("Uma")]))
    expect ann.open_tab("/classes").is_visible("1 of your students listed · target 75%")
    expect director.open_tab("/classes").is_visible("3 students listed · target 75%")
  })
}

test "wherever a tutor is shown figures for their share of a class, it says so" with test_tabs {
  (is_started, path) = (each(false, true), each("/follow-up", "/classes", "/classes/ID"))
  play(() => {
    School { director, ann, ann_id } = School()
    id = director.send(Server.classes.add(class_named("Winter")))
    director.send(Server.roster.add(id, ann_id, [student_named("Sam")]))
    director.send(Server.roster.add(id, "", [student_named("Tia")]))
    if is_started { start_class(director, id) }
    cards = ann.open_tab(path.replace("ID", id)).texts(css(".card"))
    expect cards.size == if is_started or path != "/follow-up" { 1 } else { 0 }
    expect cards.all(card => card.lower_ascii().contains("your"))
  })
}
