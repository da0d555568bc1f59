// "Change tutor", while another director changes the class.
import test_tabs { BrowserTab, css }
import server/scenarios { TestClient, becomes_true, wait }
import ./helpers {
  School, invited, names_in, numbered_names, play, sign_in_by_form, start_class, student_named,
}
import ./records { Name }
import ./roster
import ./people

with scenarios, test_tabs

const ticked: List<Text> = ["Student 0", "Student 1", "Student 2"]

fn choosing_bo(director: TestClient, class_id: Str) -> BrowserTab {
  tab = director.open_tab("/classes/{class_id}")
  for name in ticked { tab.click("Select {name}") }
  tab.click("Change tutor")
  tab.type("Tutor who follows them up", "Bo (bo@example.com)")
  tab
}

test "the ticked students go to their new tutor, even if follow-up starts meanwhile" {
  play(() => {
    (school, (bo, _), (deputy, _)) = (School(), invited("Bo"), invited("deputy", :director))
    class = school.draft("Winter", numbered_names(4))
    tab = choosing_bo(deputy, class.id)
    start_class(school.director, class.id)
    wait(15s)
    expect tab.is_visible("Choose a tutor for 3 students")
    tab.click("Assign")
    expect names_in(bo, class.id) == ticked and names_in(school.ann, class.id) == ["Student 3"]
  })
}

test "starting follow-up clears the ticks, cancelling keeps them, and assigning clears them" {
  play(() => {
    (school, (bo, _), (deputy, _)) = (School(), invited("Bo"), invited("deputy", :director))
    class = school.draft("Winter", numbered_names(4))
    tab = school.director.open_tab("/classes/{class.id}")
    for name in ticked { tab.click("Select {name}") }
    expect tab.is_visible("Remove")
    start_class(deputy, class.id)
    expect becomes_true(15s, () => tab.is_visible("0 of 4 selected"))
    expect not tab.is_visible("Remove") and not tab.is_visible("Change tutor")

    for name in ["Student 1", "Student 3"] { tab.click("Select {name}") }
    tab.click("Change tutor")
    tab.click("Cancel")
    expect tab.is_visible("2 of 4 selected")
    tab.click("Change tutor")
    tab.type("Tutor who follows them up", "Bo (bo@example.com)")
    tab.click("Assign")
    expect tab.is_visible("0 of 4 selected")
      and names_in(bo, class.id) == ["Student 1", "Student 3"]
  })
}

test "if a ticked student is removed meanwhile, nobody is moved, and the director is told" {
  play(() => {
    (school, _, (deputy, _)) = (School(), invited("Bo"), invited("deputy", :director))
    class = school.draft("Winter", numbered_names(4))
    tab = choosing_bo(deputy, class.id)
    school.director.send(Server.roster.remove(class.student_ids[1..2]))
    wait(each(15s, 0s))
    tab.click("Assign")
    expect names_in(school.ann, class.id) == ["Student 0", "Student 2", "Student 3"]
    expect tab.is_visible("Nobody was moved, because one of those students has been removed.")
  })
}

type Row = Int where 0 <= it < 4

type Event =
  | start_follow_up
  | remove(Row)
  | take_from_ann(Row)
  | add
  | disable_bo
  | enable_bo
  | refresh
  | outage
  | sign_in_again

type Events = List<Event> where it.size <= 4

// Assign gives Bo just the ticked students, or else changes nothing and says why.
fn check_assigning(events: [Event]) {
  play(() => {
    (school, (_, bo_id), (deputy, deputy_id)) =
      (School(), invited("Bo"), invited("deputy", :director))
    class = school.draft("Winter", numbered_names(5))
    (director, ids, tab) = (copy school.director, class.student_ids, choosing_bo(deputy, class.id))
    var is_bo_disabled = false
    for i, event in events {
      // Some are refused, such as a removal once follow-up has started.
      match event {
        :start_follow_up => start_class(director, class.id)
        :remove(row) => _ = director.post_call(Server.roster.remove([copy ids[row]]))
        :take_from_ann(row) => _ = director.post_call(Server.roster.assign([copy ids[row]], ""))
        :add => director.send(Server.roster.add(class.id, "", [student_named(Name("Late {i}"))]))
        :disable_bo | :enable_bo => {
          is_bo_disabled = event is :disable_bo
          director.send(Server.people.set_disabled(bo_id, is_bo_disabled))
        }
        :refresh => wait(15s)
        :outage => {
          tab.set_network(:offline)
          wait(2m)
          tab.set_network(:ok)
        }
        :sign_in_again => {
          for is_out in [true, false] {
            director.send(Server.people.set_disabled(deputy_id, is_out))
          }

          expect becomes_true(60s, () => tab.is_visible("Your session has ended."))
          sign_in_by_form(tab, "deputy", "a-password")
        }
      }
    }

    before = director.send(Server.roster.of_class(class.id))
    expect tab.is_visible("Choose a tutor for 3 students")

    // If the page has yet to hear that Bo is back, it refuses him until it has.
    is_back = events.has(:disable_bo) and not is_bo_disabled
    if is_back and tab.count(css("dialog option[value='{bo_id}']")) == 0 {
      tab.click("Assign")
      expect tab.is_visible("Choose one of the options.")
      expect director.send(Server.roster.of_class(class.id)) == before
      wait(15s)
    }

    tab.click("Assign")
    after = director.send(Server.roster.of_class(class.id))
    if is_bo_disabled or before.count(row => ticked.has(row.name)) < 3 {
      expect after == before and tab.count(css("dialog .form-error, dialog .field-error")) == 1
    } else {
      expect after.map(row => row.tutor_id)
        == before.map(row => if ticked.has(row.name) { bo_id } else { row.tutor_id })
      expect not tab.is_visible("Assign")
    }
  })
}

test "whatever happens meanwhile, Assign does all that was asked, or nothing and says so" (
  events: Events,
) {
  set_time_limit(2m)
  check_assigning(events)
}

test "students aren't left with no tutor if the chosen one is disabled meanwhile" {
  check_assigning([:disable_bo, :refresh])
}

test "a tutor who has only just been enabled again is refused, and then accepted" {
  check_assigning([:disable_bo, each(:outage, :refresh), :enable_bo])
}
