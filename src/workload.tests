import test_tabs { css }
import server/scenarios { anonymous, becomes_true, checkpoint }
import ./account { mailed_code }
import ./classes { mixed_results, school_with }
import ./main { play }
import ./people { id_of, invited }
import ./reset
import ./roster { student_named }

with scenarios, test_tabs

test "the team's table counts each tutor's students, and warns of any that nobody can chase" {
  play(() => {
    (school, (_, bo_id)) = (school_with(mixed_results), invited("bo"))
    school.director.send(Server.roster.add(school.class_id, bo_id, [student_named("Sam")]))
    tab = school.director.open_tab("/people")
    expect tab.texts(css("tbody .figure"))
      == ["0", "0", "0", "0", "13", "9", "2", "0", "1", "0", "1", "1"]
    expect tab.count(css(".alert")) == 0

    school.director.send(Server.roster.add(school.class_id, "", [student_named("Tia")]))
    tab.click("Change ann@example.com")
    tab.click("Disable")
    expect tab.has_text(css(".alert"), "3 students still to chase, with no tutor who can sign in.")
  })
}

test "the warning counts an invited tutor's students, until that tutor accepts" {
  play(() => {
    school = school_with(mixed_results)
    (director, since) = (copy school.director, checkpoint())
    director.send(Server.people.invite("Cy", "cy@example.com", :tutor))
    students = ["Sam", "Tia", "Uma"].map(it => student_named(it))
    director.send(Server.roster.add(school.class_id, id_of(director, "cy"), students))
    tab = director.open_tab("/people")
    expect tab.texts(css(".alert")) == [
      "3 students still to chase, with no tutor who can sign in. Choose one on their class's screen.",
    ]

    anonymous().send(Server.reset.set_password(mailed_code("cy", since), "a-password"))
    expect becomes_true(15s, () => tab.count(css(".alert")) == 0)
  })
}
