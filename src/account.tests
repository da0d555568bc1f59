import test_tabs { css, open_tab }
import server/scenarios
import ./helpers { School, invited, play, report, sign_in_by_form, signed_in }
import ./publishing
import ./roster

test "signing in takes the right password, which its owner can change" with scenarios, test_tabs {
  play(() => {
    (_, tab) = (invited("Ann"), open_tab("/classes"))
    sign_in_by_form(tab, "Ann", "a-wrong-one")
    expect tab.is_visible("Those details don't match an account.")
    sign_in_by_form(tab, "Ann", "a-password")
    tab.visit("/account")
    tab.type("Current password", "a-password")
    tab.type("New password", "another-password")
    tab.click("Change password")
    expect tab.is_visible("Your password has been changed.")
  })
}

test "a director renames themselves and the school, and a tutor can't rename the school"
    with scenarios, test_tabs {
  play(() => {
    tab = signed_in("director").open_tab("/account")
    tab.type("Your name", "Ines Duarte")
    tab.click("Change your name")
    expect tab.has_text(css(".own-account"), "Ines Duarte")
    tab.type("The school's name, as visitors see it", "Lantern Prep")
    tab.click("Rename the school")
    expect open_tab("/", browser: "visitor").texts(css(".school-name")) == ["Lantern Prep"]

    (ann, _) = invited("Ann")
    expect not ann.open_tab("/account").is_visible("Rename the school")
    expect ann.send(Server.publishing.rename_school(Edit.of("Lantern Prep", "Ann's"))) fails e
      and e.kind is :forbidden
  })
}

test "a tutor can't pass their entry off as the director's by taking that name"
    with scenarios, test_tabs {
  play(() => {
    school = School()
    class = school.class_of(["Sam"])
    report(school.director, class.student_ids[0], :failed)
    report(school.ann, class.student_ids[0], :passed)
    _ = school.ann.send(Server.account.rename(Edit.of("Ann", "Director")))

    tab = school.director.open_tab("/classes/{class.id}")
    tab.click("Sam")
    expect tab.texts(css(".history small")) == [
      "Director (ann@example.com) · Mar 1, 2027, 9:00 AM",
      "Director (director@example.com) · Mar 1, 2027, 9:00 AM",
    ]
  })
}

// Names are chosen by their owners, and needn't differ. Only a director may see the addresses.
test "whatever two tutors are called, a director can tell which recorded, and which to choose" (
  name: Name,
) with scenarios, test_tabs {
  set_time_limit(2m)
  play(() => {
    (school, (bo, bo_id)) = (School(), invited("Bo"))
    class = school.class_of(["Sam"])
    sam = class.student_ids[0]
    report(school.ann, sam, :no_answer)
    school.director.send(Server.roster.assign(class.student_ids, bo_id))
    report(bo, sam, :passed)
    _ = school.ann.send(Server.account.rename(Edit.of("Ann", name)))
    _ = bo.send(Server.account.rename(Edit.of("Bo", name)))

    directors_tab = school.director.open_tab("/classes/{class.id}")
    directors_tab.click("Sam")
    expect directors_tab.texts(css(".history small")).size == 2
    for i, address in ["bo@example.com", "ann@example.com"] {
      expect directors_tab.texts(css(".history small"))[i].contains("({address}) · Mar 1")
    }

    directors_tab.click("Close")
    directors_tab.click("Add students")
    expect directors_tab.texts(css("dialog option[value='{bo_id}']"))[0]
      .ends_with("(bo@example.com)")

    tab = bo.open_tab("/classes/{class.id}")
    tab.click("Sam")
    expect tab.count(css(".history small")) == 2
      and not tab.has_text(css("body"), "ann@example.com")
  })
}
