import test_tabs { css }
import time
import server/scenarios
import ./account { signed_in }
import ./main { play }
import ./people { invited }

with scenarios

pub fn day(text: Str) -> time.Date { time.Date.parse(text) else panic("not a date") }

// Scenes start on 2027-03-01, so by default the exam is over.
pub fn class_named(name: records.Name, exam_date: Str = "2027-02-10") -> ClassDetails {
  ClassDetails { name, exam: "Bar exam", exam_date: day(exam_date), target: 75 }
}

test "classes are listed with the latest exam first" with test_tabs {
  play(() => {
    director = signed_in("director")
    tab = director.open_tab("/classes")
    expect tab.is_visible("There are no classes yet.")
    for (name, date) in [
      ("Autumn", "2026-11-02"), ("Spring", "2027-04-20"), ("Winter", "2027-02-10"),
    ] {
      _ = director.send(Server.classes.add(class_named(name, date)))
    }

    tab.reload()
    expect tab.texts(css("h2")) == ["Spring", "Winter", "Autumn"]
  })
}

test "a director sets up a class, mends a mistake, edits it and deletes it" with test_tabs {
  play(() => {
    tab = signed_in("director").open_tab("/classes")
    tab.click("New class")
    tab.type("Class name", "Winter evening")
    tab.type("Exam", "Bar exam")
    tab.type("Exam date", "2027-02-10")
    tab.type("Target pass rate (%)", "120")
    tab.click("Create class")
    expect tab.is_visible("Choose a whole percentage from 1 to 100.")
    tab.type("Target pass rate (%)", "80")
    tab.click("Create class")
    expect tab.texts(css("h1")) == ["Winter evening"] and tab.is_visible("Bar exam · Feb 10, 2027")

    tab.click("Edit class")
    tab.type("Class name", "Winter weekend")
    tab.click("Save")
    expect tab.texts(css("h1")) == ["Winter weekend"]

    tab.click("Delete class")
    tab.click("Delete")
    expect tab.address() == "/classes" and tab.is_visible("There are no classes yet.")
  })
}

test "one director's edit doesn't overwrite another's" {
  play(() => {
    (director, (deputy, _)) = (signed_in("director"), invited("deputy", :director))
    seen = class_named("Winter")
    id = director.send(Server.classes.add(seen))
    _ = director.send(Server.classes.update(id, Edit.of(seen, ClassDetails { ..seen, target: 90 })))
    expect deputy.send(Server.classes.update(id, Edit.of(seen, class_named("Other")))) fails e
      and e.code == "changed_elsewhere"
    expect deputy.send(Server.classes.one(id)).details.target == 90
  })
}

test "a tutor can't add, edit or delete a class" {
  play(() => {
    (director, (ann, _), details) = (signed_in("director"), invited("ann"), class_named("Winter"))
    id = director.send(Server.classes.add(details))
    seen = Seen.of(director.send(Server.classes.one(id)))
    expect ann.send(Server.classes.add(details)) fails e
      and e.kind is :forbidden
      and e.message == "You don't have permission to do that."
    expect ann.send(Server.classes.update(id, Edit.of(details, class_named("Mine")))) fails e
      and e.kind is :forbidden
    expect ann.send(Server.classes.delete(seen)) fails e and e.kind is :forbidden
  })
}
