import test_tabs { css }
import server/scenarios { wait }
import ./helpers { School, play, report }

with scenarios, test_tabs

test "the timeline has each day on which the range moved, as it was at that day's end" {
  play(() => {
    school = School()
    class = school.class_of(["Sam", "Tia", "Uma", "Vic"])
    report(school.ann, class.student_ids[3], :passed)
    report(school.ann, class.student_ids[2], :passed)
    wait(24h)
    report(school.ann, class.student_ids[1], :refused)
    wait(24h)
    report(school.ann, class.student_ids[2], :failed, note: "I misheard.")
    wait(24h)
    report(school.ann, class.student_ids[0], :absent)

    tab = school.director.open_tab("/classes/{class.id}")
    tab.click("How the range has moved")
    expect tab.texts(css(".timeline li > span"))
      == ["Mar 1", "50–100%", "Mar 3", "25–75%", "Mar 4", "33–67%"]
    expect school.ann.send(Server.timeline.of_class(class.id)) fails e and e.kind is :forbidden
  })
}
