import test_tabs { BrowserTab, css }
import server/scenarios { wait }
import ./classes
import ./helpers { School, class_named, day, invited, play, report, signed_in, student_named }

with scenarios, test_tabs

fn listed(tab: BrowserTab) -> List<Text> { tab.texts(css(".student-name")) }

fn pile_sizes(tab: BrowserTab) -> List<Text> { tab.texts(css("[role=tab] .badge")) }

test "students move between the lists as they're tried, and come back when they're due" {
  play(() => {
    school = School()
    class = school.class_of(["Sam", "Tia", "Uma", "Vic", "Wes", "Xan"])
    report(school.ann, class.student_ids[1], :no_answer, next_try: day("2027-03-09"))
    report(school.ann, class.student_ids[2], :said_absent)
    report(school.ann, class.student_ids[3], :no_answer, next_try: day("2027-03-02"))
    report(school.ann, class.student_ids[4], :refused)
    wait(1m)
    report(school.ann, class.student_ids[5], :failed)

    tab = school.ann.open_tab("/follow-up")
    expect pile_sizes(tab) == ["1", "3", "2"] and listed(tab) == ["Sam"]
    tab.click("Later 3")
    expect listed(tab) == ["Vic", "Uma", "Tia"] and tab.is_visible("Mar 9")
    tab.click("Settled 2")
    expect listed(tab) == ["Xan", "Wes"]
    tab.close()

    wait(72h)
    later = school.ann.open_tab("/follow-up")
    expect pile_sizes(later) == ["3", "1", "2"] and listed(later) == ["Vic", "Uma", "Sam"]
    expect later.is_visible("2 days overdue") and later.is_visible("Today")
  })
}

test "recording a result takes a student off the list, and narrows the range" {
  play(() => {
    school = School()
    _ = school.class_of(["Sam", "Tia"])
    tab = school.ann.open_tab("/follow-up")
    expect tab.texts(css(".range-figure")) == ["0–100%"]
    expect tab.count(css("td", text: "Winter")) == 2
    tab.click("Record for Sam")
    tab.click("Failed")
    tab.click(css("dialog button", text: "Record"))
    expect listed(tab) == ["Tia"] and pile_sizes(tab) == ["1", "0", "1"]
    expect tab.texts(css(".range-figure")) == ["0–50%"]
  })
}

test "a tutor's list has only their own students, and only from classes that have started" {
  play(() => {
    (school, (bo, bo_id)) = (School(), invited("Bo"))
    class = school.class_of(["Sam", "Tia", "Uma"])
    spring = school.director.send(Server.classes.add(class_named("Spring")))
    school.director.send(Server.roster.add(spring, bo_id, [student_named("Vic")]))
    tab = bo.open_tab("/follow-up")
    expect tab.has_text(css(".empty"), "Your students will be here once the director starts")

    school.director.send(Server.roster.assign(class.student_ids[..1], bo_id))
    school.director.send(Server.roster.assign(class.student_ids[2..], ""))
    tab.reload()
    expect listed(tab) == ["Sam"] and listed(school.ann.open_tab("/follow-up")) == ["Tia"]
    expect listed(school.director.open_tab("/follow-up")) == ["Sam", "Tia", "Uma"]
  })
}

test "a new school's director is told where to begin" {
  play(() => {
    tab = signed_in("director").open_tab("/follow-up")
    tab.click("Go to classes")
    expect tab.is_visible("New class")
  })
}

test "the follow-up list and a class's list each have their own order of columns" {
  play(() => {
    school = School()
    class = school.class_of(["Sam"])
    headings = css("thead th")
    expect school.director.open_tab("/follow-up").texts(headings)
      == ["Student", "Class", "Contact", "Tutor", "Result", "Last contact", "Next try", "Record"]
    expect school.director.open_tab("/classes/{class.id}").texts(headings)
      == ["Student", "Result", "Contact", "Tutor", "Last contact"]
    for path in ["/follow-up", "/classes/{class.id}"] {
      expect not school.ann.open_tab(path).texts(headings).has("Tutor")
    }
  })
}
