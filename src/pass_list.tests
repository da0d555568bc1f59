// Ticking students in a class's list, and marking them as passed, through the page.
import calls { Edit }
import test_tabs { BrowserTab, css }
import server/scenarios { becomes_true, wait }
import ../share/outcomes { Outcome }
import ./follow_up
import ./helpers {
  School, TestClass, class_named, day, invited, names_in, numbered_names, play, report,
  student_named,
}
import ./records { ClassDetails }
import ./classes
import ./roster

with scenarios, test_tabs

fn anns_tab(school: School, class: TestClass) -> BrowserTab {
  school.ann.open_tab("/classes/{class.id}")
}

fn tick(tab: BrowserTab, numbers: [Int]) {
  for number in numbers { tab.click("Select Student {number}") }
}

fn search(tab: BrowserTab, words: Str) {
  tab.type("Search", words)
  wait(1s)
}

// ## Ticks

test "a tutor's ticks last through searching, sorting and paging" {
  play(() => {
    school = School()
    tab = anns_tab(school, school.class_of(numbered_names(30)))
    tick(tab, [3, 4, 4])
    search(tab, "Student 17")
    tick(tab, [17])
    expect tab.is_visible("2 of 30 selected")
    search(tab, "")
    tab.click("Next page")
    tick(tab, [28])
    tab.click("Student")
    expect tab.is_checked("Select Student 28") and tab.is_checked("Select Student 17")
    tab.click("Next page")
    expect tab.is_checked("Select Student 3") and not tab.is_checked("Select Student 4")
    expect tab.is_visible("3 of 30 selected")
    expect not tab.is_visible("Change tutor") and not tab.is_visible("Add students")
  })
}

test "a page or all that a search finds can be ticked at once, and hidden ticks are cleared too" {
  play(() => {
    school = School()
    tab = anns_tab(school, school.class_of(numbered_names(30)))
    tab.click("Select all rows shown")
    expect tab.is_visible("25 of 30 selected")
    search(tab, "Student 2")
    tab.click("Select all 12")
    expect tab.is_visible("30 of 30 selected")
    tab.click("Select all rows shown")
    expect tab.is_visible("18 of 30 selected")
    tab.click("Clear selection")
    expect tab.is_visible("0 of 30 selected")
  })
}

test "a click with Shift held ticks a run of students" {
  play(() => {
    school = School()
    tab = anns_tab(school, school.class_of(numbered_names(6)))
    tick(tab, [1])
    tab.key_down("shift")
    tick(tab, [4])
    tab.key_up("shift")
    expect tab.is_visible("4 of 6 selected") and tab.is_checked("Select Student 2")
  })
}

test "a director changes the tutor of everyone who is ticked, once follow-up has started" {
  play(() => {
    (school, (bo, _)) = (School(), invited("Bo"))
    class = school.class_of(["Sam", "Tia", "Uma"])
    tab = school.director.open_tab("/classes/{class.id}")
    tab.click("Select Sam")
    search(tab, "Uma")
    tab.click("Select Uma")
    expect not tab.is_visible("Remove")
    tab.click("Change tutor")
    expect tab.is_visible("Choose a tutor for 2 students")
    tab.type("Tutor who follows them up", "Bo (bo@example.com)")
    tab.click("Assign")
    expect names_in(bo, class.id) == ["Sam", "Uma"] and tab.is_visible("0 of 3 selected")
  })
}

test "before follow-up starts, a tutor has no tick boxes, and a search clears a director's" {
  play(() => {
    School { director, ann, ann_id } = School()
    class_id = director.send(Server.classes.add(class_named("Winter")))
    director.send(Server.roster.add(class_id, ann_id, [student_named("Sam"), student_named("Tia")]))
    anns = ann.open_tab("/classes/{class_id}")
    expect anns.count(css("table input")) == 0 and not anns.is_visible("Mark as passed")

    tab = director.open_tab("/classes/{class_id}")
    tab.click("Select Sam")
    expect not tab.is_visible("Mark as passed")
    search(tab, "Tia")
    tab.click("Select Tia")
    tab.click("Remove")
    tab.click("Remove them")
    expect names_in(director, class_id) == ["Sam"]
  })
}

// ## Marking

fn named(tab: BrowserTab) -> List<Text> { tab.texts(css(".to-mark li")) }

fn range_on(tab: BrowserTab) -> Text { tab.texts(css(".range-figure")).join(" ") }

fn pile(school: School, which: follow_up.Pile) -> List<Text> {
  school.ann.send(Server.follow_up.list(which)).rows.map(row => row.name)
}

test "a tutor marks six of ten as passed in one go" {
  play(() => {
    school = School()
    class = school.class_of(numbered_names(10))
    details = class_named("Winter")
    lowered = Edit.of(details, ClassDetails { ..details, target: 70 })
    _ = school.director.send(Server.classes.update(class.id, lowered))
    tab = anns_tab(school, class)
    expect tab.is_disabled("Mark as passed")
    tick(tab, [5, 0, 1, 2, 3, 4])
    tab.click("Mark as passed")
    expect tab.is_visible("Mark 6 students as passed?") and named(tab) == numbered_names(6)
    expect tab.count(css("dialog textarea, dialog input")) == 0
    wait(1h)
    tab.click("Confirm")

    expect tab.is_visible("Marked 6 students as passed.") and range_on(tab) == "60–100%"
    expect tab.is_visible("1 more pass would support 70%") and tab.is_visible("0 of 10 selected")
    expect school.histories(class) == List.filled(6, Text("Ann: passed")) + List.filled(4, Text(""))
    expect pile(school, :due) == numbered_names(10)[6..]
    tab.click("Student 0")
    expect tab.has_text(css(".history"), "Ann · Mar 1, 2027, 10:00")
  })
}

test "a director marks every kind of unknown result, and the earlier entries stay" {
  play(() => {
    school = School()
    class = school.class_of(numbered_names(8))
    for i, outcome in [Outcome.failed, :failed, :absent, :refused, :said_absent] {
      report(school.ann, class.student_ids[i], outcome)
    }

    report(school.ann, class.student_ids[5], :no_answer, next_try: day("2027-03-08"))
    tab = school.director.open_tab("/classes/{class.id}")
    tick(tab, [3, 4, 5, 6, 7])
    tab.click("Mark as passed")
    tab.click("Confirm")
    expect range_on(tab) == "71–72%"
    expect pile(school, :due).is_empty() and pile(school, :later).is_empty()
    expect school.histories(class) == [
      "Ann: failed", "Ann: failed", "Ann: absent", "Ann: refused, Director: passed",
      "Ann: said_absent, Director: passed", "Ann: no_answer, Director: passed", "Director: passed",
      "Director: passed",
    ]
  })
}

test "those who have already passed aren't counted, named or marked again" {
  play(() => {
    school = School()
    class = school.class_of(numbered_names(5))
    for id in class.student_ids[..2] { report(school.ann, id, :passed) }
    tab = anns_tab(school, class)
    tick(tab, [0, 1])
    tab.click("Mark as passed")
    expect tab.is_visible("There's nobody to mark. Everyone who is ticked has already passed.")
    tick(tab, [2, 3, 4])
    tab.click("Mark as passed")
    expect tab.is_visible("Mark 3 students as passed?")
    expect tab.texts(css("dialog li")) == ["Student 2", "Student 3", "Student 4"]
    tab.click("Confirm")
    expect tab.is_visible("Marked 3 students as passed.") and range_on(tab) == "100%"
    expect school.histories(class).all(it => it == "Ann: passed")
  })
}

test "a failure or an absence is left as it is, and the confirmation says so" {
  play(() => {
    school = School()
    class = school.class("Winter", [:failed, :absent, :refused])
    tab = anns_tab(school, class)
    tick(tab, [0, 1])
    tab.click("Mark as passed")
    expect tab.is_visible(
      "There's nobody to mark. To change a failure or an absence, open that student and say why."
    )
    tick(tab, [2])
    tab.click("Mark as passed")
    expect tab.is_visible("Mark 1 student as passed?") and named(tab) == ["Student 2"]
    expect tab.texts(css(".not-marked li")) == ["Student 0: Failed", "Student 1: Skipped the exam"]
    tab.click("Confirm")
    expect tab.is_visible("Marked 1 student as passed.")
    expect school.histories(class) == ["Ann: failed", "Ann: absent", "Ann: refused, Ann: passed"]
  })
}

test "a tutor who ticks her whole list marks none of a colleague's" {
  play(() => {
    (school, (_, bo_id)) = (School(), invited("Bo"))
    class = school.class_of(numbered_names(6))
    school.director.send(Server.roster.assign(class.student_ids[3..], bo_id))
    tab = anns_tab(school, class)
    tab.click("Select all rows shown")
    expect not tab.is_visible("Change tutor")
    tab.click("Mark as passed")
    tab.click("Confirm")
    expect range_on(school.director.open_tab("/classes/{class.id}")) == "50–100%"
  })
}

test "a colleague's entry about a ticked student stops the marking, and one about another doesn't" {
  // In the longer time, the list behind the confirmation has been brought up to date.
  delay = each(0s, 15s)
  play(() => {
    school = School()
    class = school.class_of(numbered_names(4))
    tab = anns_tab(school, class)
    tick(tab, [0, 1, 2])
    tab.click("Mark as passed")
    report(school.director, class.student_ids[1], :no_answer)
    wait(delay)
    tab.click("Confirm")
    refusal = "Nobody was marked, because something new has been recorded about Student 1."
    expect tab.is_visible(refusal) and tab.is_visible("3 of 4 selected")
    expect school.histories(class) == ["", "Director: no_answer", "", ""]

    tab.click("Mark as passed")
    report(school.director, class.student_ids[3], :failed)
    wait(delay)
    tab.click("Confirm")
    expect tab.is_visible("Marked 3 students as passed.") and not tab.is_visible(refusal)
    expect school.histories(class)
      == ["Ann: passed", "Director: no_answer, Ann: passed", "Ann: passed", "Director: failed"]
  })
}

test "a pass that's withdrawn while the confirmation is open isn't given back unseen" {
  play(() => {
    school = School()
    class = school.class("Winter", [:passed, :no_answer])
    tab = anns_tab(school, class)
    tick(tab, [0, 1])
    tab.click("Mark as passed")
    report(school.director, class.student_ids[0], :refused)
    wait(15s)
    expect named(tab) == ["Student 1"]
    tab.click("Confirm")
    expect tab.screen().contains("something new has been recorded about Student 0.")
    expect school.histories(class) == ["Ann: passed, Director: refused", "Ann: no_answer"]
  })
}

test "a student who is handed on while the confirmation is open stops the marking, and drops out" {
  play(() => {
    (school, (_, bo_id)) = (School(), invited("Bo"))
    class = school.class_of(numbered_names(2))
    tab = anns_tab(school, class)
    tick(tab, [0, 1])
    tab.click("Mark as passed")
    school.director.send(Server.roster.assign(class.student_ids[..1], bo_id))
    wait(each(0s, 15s))
    tab.click("Confirm")
    expect tab.is_visible("Nobody was marked, because one of those students isn't on your list.")
    tab.click("Mark as passed")
    expect named(tab) == ["Student 1"] and school.histories(class) == ["", ""]
  })
}

test "in a class of 200, cancelling keeps the ticks, and a lost reply marks nobody twice" {
  set_time_limit(2m)
  play(() => {
    school = School()
    class = school.class_of(numbered_names(200))
    tab = anns_tab(school, class)
    for number in [142, 57] {
      search(tab, "Student {number}")
      tick(tab, [number])
    }

    tab.click("Mark as passed")
    expect named(tab) == ["Student 57", "Student 142"]
    tab.click("Cancel")
    expect tab.is_checked("Select Student 57")
    search(tab, "Student 142")
    expect tab.is_checked("Select Student 142") and pile(school, :due).size == 200

    search(tab, "")
    tab.click("Select all 200")
    tab.click("Mark as passed")
    expect named(tab) == numbered_names(200)
    tab.set_network(:lost_reply(1), only: "/_calls/contacts/mark_passed")
    tab.click("Confirm")
    expect becomes_true(30s, () => tab.is_visible("Marked 200 students as passed."))
    expect school.histories(class).all(it => it == "Ann: passed")
  })
}

test "a confirmation that can't be sent stays open, and can be sent again" {
  play(() => {
    school = School()
    class = school.class_of(numbered_names(2))
    tab = anns_tab(school, class)
    tick(tab, [1])
    tab.click("Mark as passed")
    tab.set_network(:offline)
    tab.click("Confirm")
    wait(1m)
    expect named(tab) == ["Student 1"] and school.histories(class) == ["", ""]
    tab.set_network(:ok)
    tab.click("Confirm")
    expect becomes_true(30s, () => tab.is_visible("Marked 1 student as passed."))
    expect school.histories(class) == ["", "Ann: passed"]
  })
}

test "a long list of long names is marked on a phone" {
  set_time_limit(2m)
  play(() => {
    long = records.Name("a".repeat(100))
    school = School()
    class = school.class_of([long] + numbered_names(40))
    report(school.ann, class.student_ids[1], :failed)
    tab = school.director.open_tab("/classes/{class.id}")
    tab.resize(320, 640)
    (box, name) = (tab.bounding_box("Select {long}"), tab.bounding_box(long))
    expect box.width >= 16.0 and not box.overlaps(name) and name.x + name.width <= 320.0
    tab.click("Select {long}")
    expect tab.is_visible("1 of 41 selected") and not tab.overflows_horizontally(css("html"))
    tab.click("Select all 41")
    tab.click("Mark as passed")
    button = tab.bounding_box("Confirm")
    expect button.y + button.height <= 640 and not tab.overflows_horizontally(css(".to-mark"))
    tab.click("Confirm")
    expect tab.is_visible("Marked 40 students as passed.")
  })
}
