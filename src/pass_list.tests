// Ticking students in a class's list, and marking them as passed, through the page.
import test_tabs { BrowserTab, css }
import server/scenarios { wait }
import ./account { signed_in }
import ./classes { class_named, numbered_names }
import ./contacts { School, school_of }
import ./main { play }
import ./people { invited }
import ./roster { names_in, student_named }

with scenarios, test_tabs

fn anns_tab(school: School) -> BrowserTab { school.ann.open_tab("/classes/{school.class_id}") }

fn tick(tab: BrowserTab, numbers: [Int]) {
  for number in numbers { tab.click("Select Student {number}") }
}

fn search(tab: BrowserTab, words: Str) {
  tab.type("Search", words)
  wait(1s)
}

// ## Ticks

test "a tutor's ticks last through searching, sorting and paging" {
  play(() => {
    tab = anns_tab(school_of(numbered_names(30)))
    tick(tab, [3, 4, 4])
    search(tab, "Student 17")
    tick(tab, [17])
    expect tab.is_visible("2 of 30 selected")
    search(tab, "")
    tab.click("Next page")
    tick(tab, [28])
    tab.click("Student")
    expect tab.is_checked("Select Student 28") and tab.is_checked("Select Student 17")
    tab.click("Next page")
    expect tab.is_checked("Select Student 3") and not tab.is_checked("Select Student 4")
    expect tab.is_visible("3 of 30 selected")
    expect not tab.is_visible("Change tutor") and not tab.is_visible("Add students")
  })
}

test "a page or all that a search finds can be ticked at once, and hidden ticks are cleared too" {
  play(() => {
    tab = anns_tab(school_of(numbered_names(30)))
    tab.click("Select all rows shown")
    expect tab.is_visible("25 of 30 selected")
    search(tab, "Student 2")
    tab.click("Select all 12")
    expect tab.is_visible("30 of 30 selected")
    tab.click("Select all rows shown")
    expect tab.is_visible("18 of 30 selected")
    tab.click("Clear selection")
    expect tab.is_visible("0 of 30 selected")
  })
}

test "a click with Shift held ticks a run of students" {
  play(() => {
    tab = anns_tab(school_of(numbered_names(6)))
    tick(tab, [1])
    tab.key_down("shift")
    tick(tab, [4])
    tab.key_up("shift")
    expect tab.is_visible("4 of 6 selected") and tab.is_checked("Select Student 2")
  })
}

test "a director changes the tutor of everyone who is ticked, once follow-up has started" {
  play(() => {
    (school, (bo, _)) = (school_of(["Sam", "Tia", "Uma"]), invited("bo"))
    tab = school.director.open_tab("/classes/{school.class_id}")
    tab.click("Select Sam")
    search(tab, "Uma")
    tab.click("Select Uma")
    expect not tab.is_visible("Remove")
    tab.click("Change tutor")
    expect tab.is_visible("Choose a tutor for 2 students")
    tab.type("Tutor who follows them up", "bo (bo@example.com)")
    tab.click("Assign")
    expect names_in(bo, school.class_id) == ["Sam", "Uma"] and tab.is_visible("0 of 3 selected")
  })
}

test "before follow-up starts, a tutor has no tick boxes, and a search clears a director's" {
  play(() => {
    (director, (ann, ann_id)) = (signed_in("director"), invited("ann"))
    class_id = director.send(Server.classes.add(class_named("Winter")))
    director.send(Server.roster.add(class_id, ann_id, [student_named("Sam"), student_named("Tia")]))
    expect ann.open_tab("/classes/{class_id}").count(css("table input")) == 0

    tab = director.open_tab("/classes/{class_id}")
    tab.click("Select Sam")
    search(tab, "Tia")
    tab.click("Select Tia")
    tab.click("Remove")
    tab.click("Remove them")
    expect names_in(director, class_id) == ["Sam"]
  })
}
