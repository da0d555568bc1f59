// "Change tutor", while another director changes the class.
import test_tabs { BrowserTab, css }
import server/scenarios { TestClient, wait }
import ./classes { start_class }
import ./main { play }
import ./people { invited }
import ./roster { ids_in, names_in }
import ./years { Office }

with scenarios, test_tabs

const ticked: List<Text> = ["Student 0", "Student 1", "Student 2"]

fn choosing_bo(director: TestClient, class_id: Str) -> BrowserTab {
  tab = director.open_tab("/classes/{class_id}")
  for name in ticked { tab.click("Select {name}") }
  tab.click("Change tutor")
  tab.type("Tutor who follows them up", "Bo (bo@example.com)")
  tab
}

test "the ticked students go to their new tutor, even if follow-up starts meanwhile" {
  play(() => {
    (office, (bo, _), (deputy, _)) = (Office(), invited("Bo"), invited("deputy", :director))
    id = office.draft("Winter", 4)
    tab = choosing_bo(deputy, id)
    start_class(office.director, id)
    wait(15s)
    expect tab.is_visible("Choose a tutor for 3 students")
    tab.click("Assign")
    expect names_in(bo, id) == ticked and names_in(office.ann, id) == ["Student 3"]
  })
}

test "if a ticked student is removed meanwhile, nobody is moved, and the director is told" {
  play(() => {
    (office, _, (deputy, _)) = (Office(), invited("Bo"), invited("deputy", :director))
    id = office.draft("Winter", 4)
    tab = choosing_bo(deputy, id)
    office.director.send(Server.roster.remove(ids_in(office.ann, id)[1..2]))
    wait(each(15s, 0s))
    tab.click("Assign")
    expect names_in(office.ann, id) == ["Student 0", "Student 2", "Student 3"]
    expect tab.is_visible("Nobody was moved, because one of those students has been removed.")
  })
}
