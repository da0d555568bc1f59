import test_tabs { css }
import server/scenarios { wait }
import ./helpers { School, play, report, school_of }

with scenarios, test_tabs

test "the timeline has each day on which the range moved, as it was at that day's end" {
  play(() => {
    School { director, ann, class_id, student_ids } = school_of(["Sam", "Tia", "Uma", "Vic"])
    report(ann, student_ids[3], :passed)
    report(ann, student_ids[2], :passed)
    wait(24h)
    report(ann, student_ids[1], :refused)
    wait(24h)
    report(ann, student_ids[2], :failed, note: "I misheard.")
    wait(24h)
    report(ann, student_ids[0], :absent)

    tab = director.open_tab("/classes/{class_id}")
    tab.click("How the range has moved")
    expect tab.texts(css(".timeline li > span"))
      == ["Mar 1", "50–100%", "Mar 3", "25–75%", "Mar 4", "33–67%"]
    expect ann.send(Server.timeline.of_class(class_id)) fails e and e.kind is :forbidden
  })
}
