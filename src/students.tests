import test_tabs { BrowserTab, css }
import server/scenarios { anonymous, as_user, becomes_true, wait }
import ../share/outcomes { Outcome }
import ./helpers { School, TestClass, invited, mark, play, report, sign_in_by_form, standing_of }
import ./roster

with scenarios, test_tabs

fn open_sam(school: School, class: TestClass) -> BrowserTab {
  tab = school.ann.open_tab("/classes/{class.id}")
  tab.click("Sam")
  tab
}

test "a tutor records a missed call and then a pass, and reads the history" {
  play(() => {
    school = School()
    tab = open_sam(school, school.class_of(["Sam"]))
    expect tab.is_visible("Nobody has tried to reach them yet.")
    tab.click("No answer yet")
    tab.type("Note (optional)", "Left a message.")
    tab.type("Try again on", "2027-03-05")
    tab.click("Record")
    expect tab.texts(css("tbody .badge")) == ["No answer yet"]

    tab.click("Sam")
    tab.click("Passed")
    tab.click("Record")
    expect tab.texts(css("tbody .badge")) == ["Passed"]
    tab.click("Sam")
    expect tab.texts(css(".history .badge")) == ["Passed", "No answer yet"]
    expect tab.texts(css(".history p")) == ["Left a message."]
    expect tab.texts(css(".history small"))
      == ["Ann · Mar 1, 2027, 9:00 AM", "Ann · Mar 1, 2027, 9:00 AM · next try Mar 5"]
  })
}

test "a tutor is asked who confirmed an absence" {
  play(() => {
    school = School()
    tab = open_sam(school, school.class_of(["Sam"]))
    tab.click("Skipped the exam")
    tab.click("Record")
    expect tab.is_visible("Say who confirmed that they skipped the exam.")
    tab.type("Who confirmed it: the student, or the exam board?", "Sam did.")
    tab.click("Record")
    expect tab.texts(css("tbody .badge")) == ["Skipped the exam"]
  })
}

test "a missed call doesn't bury a result that a colleague has just recorded" {
  play(() => {
    school = School()
    class = school.class_of(["Sam"])
    tab = open_sam(school, class)
    tab.click("No answer yet")
    report(school.director, class.student_ids[0], :failed)
    expect becomes_true(15s, () => tab.is_visible("Correct their result"))
    tab.click("Record")
    expect tab.has_text(css("body"), "has changed since")
    expect standing_of(school.ann, class.student_ids[0]).outcome is :failed
  })
}

// Ann changes her password on another device, and then changes it back.
fn end_anns_session(tab: BrowserTab) {
  for (from, to) in [("a-password", "another-password"), ("another-password", "a-password")] {
    signing_in = anonymous().post_call(Server.account.sign_in("ann@example.com", from))
    as_user("Ann").with_login(signing_in).send(Server.account.change_password(from, to))
  }

  expect becomes_true(60s, () => tab.is_visible("Your session has ended."))
}

fn sign_in_again(tab: BrowserTab, meanwhile: fn()) {
  end_anns_session(tab)
  meanwhile()
  sign_in_by_form(tab, "Ann", "a-password")
}

fn save_phone_offline(tab: BrowserTab, phone: Str, meanwhile: fn()) {
  tab.click("Edit phone and email")
  tab.type("Phone", phone)
  tab.set_network(:offline)
  tab.click("Save")
  meanwhile()
  wait(3s)
  tab.set_network(:ok)
  expect becomes_true(30s, () => tab.is_visible("Edit phone and email"))
}

test "a missed call doesn't overturn a pass that came while the tutor was interrupted" {
  (signs_in, has_passed) = (each(false, true), each(true, false))
  play(() => {
    school = School()
    class = school.class_of(["Sam"])
    tab = open_sam(school, class)
    tab.click("No answer yet")
    tab.type("Note (optional)", "Left a message")
    if signs_in {
      sign_in_again(tab, () => if has_passed { _ = mark(school.director, class.student_ids) })
    } else {
      save_phone_offline(tab, "555 0101", () => {
        if has_passed { _ = mark(school.director, class.student_ids) }
      })
    }

    tab.click("Record")
    if has_passed {
      expect tab.has_text(css("body"), "has changed since")
      expect tab.value(css("textarea")) == "Left a message" and tab.is_checked("No answer yet")
      expect school.histories(class) == ["Director: passed"]
      tab.click("Record")
      expect school.histories(class) == ["Director: passed, Ann: no_answer"]
    } else {
      expect school.histories(class) == ["Ann: no_answer"]
    }

    file = school.director.send(Server.students.one(class.student_ids[0]))
    expect file.history[0].note == "Left a message"
  })
}

type Interruption = nothing | refresh | break_time | outage | sign_in | phone | phone_offline

// A colleague may record something during the interruption, and Ann may press Record after it.
data Spell { interruption: Interruption, colleagues: Outcome?, presses: Bool }
type Spells = List<Spell> where it.size <= 4

fn interrupt(tab: BrowserTab, interruption: Interruption, phone: Str, meanwhile: fn()) {
  match interruption {
    :nothing => meanwhile()
    :refresh | :break_time => {
      meanwhile()
      wait(if interruption is :refresh { 15s } else { 11m })
    }
    :outage => {
      tab.set_network(:offline)
      meanwhile()
      wait(2m)
      tab.set_network(:ok)
    }
    :sign_in => sign_in_again(tab, meanwhile)
    :phone => {
      tab.click("Edit phone and email")
      tab.type("Phone", phone)
      meanwhile()
      tab.click("Save")
    }
    :phone_offline => save_phone_offline(tab, phone, meanwhile)
  }
}

// A press is stopped just when something has been recorded since the form opened or last stopped
// her. Until she's let through, the form keeps what she typed.
fn check_presses(spells: [Spell]) {
  play(() => {
    school = School()
    class = school.class_of(["Sam"])
    (sam, tab) = (copy class.student_ids[0], open_sam(school, class))
    tab.click("No answer yet")
    tab.type("Note (optional)", "Left a message")
    var entries = 0, told_of = 0
    last_press = Spell { interruption: :nothing, colleagues: none, presses: true }
    for i, spell in spells + [last_press, last_press] {
      interrupt(tab, spell.interruption, "555 010{i}", () => {
        if spell.colleagues is some(outcome) { report(school.director, sam, outcome) }
      })

      if spell.colleagues is not none { entries += 1 }
      if not spell.presses { continue }
      tab.click("Record")
      history = school.director.send(Server.students.one(sam)).history
      if told_of == entries {
        expect history.size == entries + 1 and history[0].note == "Left a message"
        return
      }

      expect history.size == entries and tab.has_text(css("body"), "has changed since")
      expect tab.count(css(".history li")) == entries
      told_of = entries
    }
  })
}

test "whatever interrupts a tutor, she's stopped just when there's an entry that's news to her" (
  spells: Spells,
) {
  set_time_limit(2m)
  check_presses(spells)
}

test "a tutor who has been stopped once is stopped again by a newer entry" {
  set_time_limit(2m)
  interruption = each(Interruption.all)
  check_presses([Outcome.passed, :failed].map(it => Spell {
    interruption,
    colleagues: it,
    presses: true,
  }))
}

test "a result is recorded once, whatever the network does" {
  play(() => {
    school = School()
    class = school.class_of(["Sam"])
    tab = open_sam(school, class)
    tab.click("Failed")
    tab.set_network(each(:lost_request(1), :lost_reply(1), :repeat(5s)))
    tab.click("Record")
    wait(45s)
    expect standing_of(school.ann, class.student_ids[0]).contact_count == 1
    expect tab.texts(css("tbody .badge")) == ["Failed"] and not tab.is_visible("Record")
  })
}

test "an open student is hidden when they're given to another tutor" {
  play(() => {
    school = School()
    class = school.class_of(["Sam", "Tia"])
    tab = open_sam(school, class)
    expect tab.has_text(css("body"), "Sam")
    school.director.send(Server.roster.assign(class.student_ids[..1], ""))
    expect becomes_true(15s, () => tab.is_visible("That student isn't on your list."))
    expect not tab.has_text(css("body"), "Sam")
  })
}

test "a tutor corrects their student's phone and email, and another tutor can't" {
  play(() => {
    school = School()
    class = school.class_of(["Sam"])
    tab = open_sam(school, class)
    tab.click("Edit phone and email")
    tab.type("Phone", "ask his mother")
    tab.click("Save")
    expect tab.is_visible("Enter a phone number, or leave it empty.")
    tab.type("Phone", "555 0101")
    tab.type("Email", "sam@example.com")
    tab.click("Save")
    expect tab.attribute(css("dialog a", text: "555 0101"), "href") == "tel:5550101"
    draft = tab.attribute("Draft an email", "href") else ""
    expect draft.starts_with("mailto:sam@example.com?subject=How%20did")
      and draft.contains("Hello%20Sam")

    change =
      Edit.of(WaysToReach { phone: "555 0101", email: "" }, WaysToReach { phone: "", email: "" })
    expect invited("Bo").0.send(Server.students.update(class.student_ids[0], change)) fails e
      and e.kind is :not_found
  })
}
