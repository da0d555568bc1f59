import test_tabs { css }
import time
import server/scenarios
import ./account { signed_in }
import ./main { play }
import ./people { invited }

with scenarios

pub fn day(text: Str) -> time.Date { time.Date.parse(text) else panic("not a date") }

// Scenes start on 2027-03-01, so by default the exam is over.
pub fn class_named(name: records.Name, exam_date: Str = "2027-02-10") -> ClassDetails {
  ClassDetails { name, exam: "Bar exam", exam_date: day(exam_date), target: 75 }
}

test "classes are listed with the latest exam first" with test_tabs {
  play(() => {
    director = signed_in("director")
    tab = director.open_tab("/classes")
    expect tab.is_visible("There are no classes yet.")
    for (name, date) in [
      ("Autumn", "2026-11-02"), ("Spring", "2027-04-20"), ("Winter", "2027-02-10"),
    ] {
      _ = director.send(Server.classes.add(class_named(name, date)))
    }

    tab.reload()
    expect tab.texts(css("h2")) == ["Spring", "Winter", "Autumn"]
  })
}

test "a tutor can't add a class" {
  play(() => {
    expect invited("ann").0.send(Server.classes.add(class_named("Mine"))) fails e
      and e.kind is :forbidden
      and e.message == "You don't have permission to do that."
  })
}
