import test_tabs { css }
import time
import server/scenarios { TestClient, wait }
import ./account { signed_in }
import ./main { play }
import ./people { invited }
import ./roster { ids_in, student_named }

with scenarios

pub fn day(text: Str) -> time.Date { time.Date.parse(text) else panic("not a date") }

// Scenes start on 2027-03-01, so by default the exam is over.
pub fn class_named(name: records.Name, exam_date: Str = "2027-02-10") -> ClassDetails {
  ClassDetails { name, exam: "Bar exam", exam_date: day(exam_date), target: 75 }
}

pub fn start_class(director: TestClient, id: Str) {
  director.send(Server.classes.start_follow_up(Seen.of(director.send(Server.classes.one(id)))))
}

test "classes are listed with the latest exam first" with test_tabs {
  play(() => {
    director = signed_in("director")
    tab = director.open_tab("/classes")
    expect tab.is_visible("There are no classes yet.")
    for (name, date) in [
      ("Autumn", "2026-11-02"), ("Spring", "2027-04-20"), ("Winter", "2027-02-10"),
    ] {
      _ = director.send(Server.classes.add(class_named(name, date)))
    }

    tab.reload()
    expect tab.texts(css("h2")) == ["Spring", "Winter", "Autumn"]
  })
}

test "a director sets up a class, mends a mistake, edits it and deletes it" with test_tabs {
  play(() => {
    tab = signed_in("director").open_tab("/classes")
    tab.click("New class")
    tab.type("Class name", "Winter evening")
    tab.type("Exam", "Bar exam")
    tab.type("Exam date", "2027-02-10")
    tab.type("Target pass rate (%)", "120")
    tab.click("Create class")
    expect tab.is_visible("Choose a whole percentage from 1 to 100.")
    tab.type("Target pass rate (%)", "80")
    tab.click("Create class")
    expect tab.texts(css("h1")) == ["Winter evening"] and tab.is_visible("Bar exam · Feb 10, 2027")

    tab.click("Edit class")
    tab.type("Class name", "Winter weekend")
    tab.click("Save")
    expect tab.texts(css("h1")) == ["Winter weekend"]

    tab.click("Delete class")
    tab.click("Delete")
    expect tab.address() == "/classes" and tab.is_visible("There are no classes yet.")
  })
}

test "one director's edit doesn't overwrite another's" {
  play(() => {
    (director, (deputy, _)) = (signed_in("director"), invited("deputy", :director))
    seen = class_named("Winter")
    id = director.send(Server.classes.add(seen))
    _ = director.send(Server.classes.update(id, Edit.of(seen, ClassDetails { ..seen, target: 90 })))
    expect deputy.send(Server.classes.update(id, Edit.of(seen, class_named("Other")))) fails e
      and e.code == "changed_elsewhere"
    expect deputy.send(Server.classes.one(id)).details.target == 90
  })
}

test "a tutor can't add, edit, start or delete a class" {
  play(() => {
    (director, (ann, _), details) = (signed_in("director"), invited("ann"), class_named("Winter"))
    id = director.send(Server.classes.add(details))
    seen = Seen.of(director.send(Server.classes.one(id)))
    expect ann.send(Server.classes.add(details)) fails e
      and e.kind is :forbidden
      and e.message == "You don't have permission to do that."
    expect ann.send(Server.classes.update(id, Edit.of(details, class_named("Mine")))) fails e
      and e.kind is :forbidden
    expect ann.send(Server.classes.start_follow_up(seen)) fails e and e.kind is :forbidden
    expect ann.send(Server.classes.delete(seen)) fails e and e.kind is :forbidden
  })
}

test "follow-up can't start with no students, or before the day of the exam" {
  play(() => {
    director = signed_in("director")
    details = class_named("Spring", "2027-03-02")
    id = director.send(Server.classes.add(details))
    expect start_class(director, id) fails e
      and e.message == "Follow-up can't start before the day of the exam."
    wait(15h)
    expect start_class(director, id) fails e and e.message == "Add the class's students first."
    director.send(Server.roster.add(id, "", [student_named("Sam")]))
    start_class(director, id)

    postponed = Edit.of(details, class_named("Spring", "2027-03-03"))
    expect director.send(Server.classes.update(id, postponed)) fails e
      and e.message == "Follow-up has started, so the exam can't be in the future."
  })
}

test "a list isn't locked if it has changed since the director saw it" {
  play(() => {
    director = signed_in("director")
    id = director.send(Server.classes.add(class_named("Winter")))
    director.send(Server.roster.add(id, "", [student_named("Sam")]))
    seen = Seen.of(director.send(Server.classes.one(id)))
    director.send(Server.roster.add(id, "", [student_named("Tia")]))
    expect director.send(Server.classes.start_follow_up(seen)) fails e
      and e.code == "changed_elsewhere"
  })
}

test "once follow-up has started, students can be added but nothing is removed" with test_tabs {
  play(() => {
    director = signed_in("director")
    id = director.send(Server.classes.add(class_named("Winter")))
    director.send(Server.roster.add(id, "", [student_named("Sam")]))
    tab = director.open_tab("/classes/{id}")
    tab.click("Select Sam")
    expect tab.is_visible("Remove") and tab.is_visible("Delete class")
    tab.click("Start follow-up")
    tab.click("Lock and start")
    expect not tab.is_visible("Remove") and not tab.is_visible("Delete class")

    expect director.send(Server.roster.remove(ids_in(director, id))) fails e
      and e.kind is :forbidden
    seen = Seen.of(director.send(Server.classes.one(id)))
    expect director.send(Server.classes.delete(seen)) fails e and e.kind is :forbidden
    director.send(Server.roster.add(id, "", [student_named("Tia")]))
    expect ids_in(director, id).size == 2
  })
}
