import test_tabs { css }
import server/scenarios { anonymous, becomes_true, checkpoint }
import ./helpers { School, id_of, invited, mailed_code, mixed_results, play, student_named }
import ./reset
import ./roles { Role }
import ./roster
import ./people
import ./account

with scenarios, test_tabs

test "the team's table counts each tutor's students, and warns of any that nobody can chase" {
  play(() => {
    (school, (_, bo_id)) = (School(), invited("Bo"))
    class = school.class("Winter", mixed_results)
    school.director.send(Server.roster.add(class.id, bo_id, [student_named("Sam")]))
    tab = school.director.open_tab("/people")
    expect tab.texts(css("tbody .figure"))
      == ["0", "0", "0", "0", "13", "9", "2", "0", "1", "0", "1", "1"]
    expect tab.count(css(".alert")) == 0

    school.director.send(Server.roster.add(class.id, "", [student_named("Tia")]))
    tab.click("Change ann@example.com")
    tab.click("Disable")
    expect tab.has_text(css(".alert"), "3 students still to chase, with no tutor who can sign in.")
  })
}

test "the warning counts an invited tutor's students, until that tutor accepts" {
  play(() => {
    school = School()
    class = school.class("Winter", mixed_results)
    (director, since) = (copy school.director, checkpoint())
    director.send(Server.people.invite("Cy", "cy@example.com", :tutor))
    students = ["Sam", "Tia", "Uma"].map(it => student_named(it))
    director.send(Server.roster.add(class.id, id_of(director, "cy"), students))
    tab = director.open_tab("/people")
    expect tab.texts(css(".alert")) == [
      "3 students still to chase, with no tutor who can sign in. Choose one on their class's screen.",
    ]

    anonymous().send(Server.reset.set_password(mailed_code("cy", since), "a-password"))
    expect becomes_true(15s, () => tab.count(css(".alert")) == 0)
  })
}

// It's the server that says whether Cy can sign in, so this doesn't list the reasons.
test "students who are still to chase are warned of just when their tutor can't sign in" {
  (role, has_accepted, is_disabled) = (each(Role.all), each(true, false), each(false, true))
  play(() => {
    school = School()
    class = school.class("Winter", mixed_results)
    (director, since) = (copy school.director, checkpoint())
    director.send(Server.people.invite("Cy", "cy@example.com", role))
    cy_id = id_of(director, "cy")
    director.send(Server.roster.assign(class.student_ids, cy_id))
    if has_accepted {
      anonymous().send(Server.reset.set_password(mailed_code("cy", since), "a-password"))
    }

    if is_disabled { director.send(Server.people.set_disabled(cy_id, true)) }

    signing_in = anonymous().post_call(Server.account.sign_in("cy@example.com", "a-password"))
    warnings = director.open_tab("/people").texts(css(".alert"))
    expect warnings.size == if signing_in.status() == 200 { 0 } else { 1 }
    expect warnings.all(it => it.starts_with("2 students still to chase"))
  })
}
