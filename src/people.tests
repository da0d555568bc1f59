import test_tabs { open_tab }
import server/scenarios { anonymous, checkpoint }
import ./helpers { id_of, invited, mailed_code, play, signed_in }
import ./people
import ./reset

test "a director invites another, demotes them, and disables them" with scenarios, test_tabs {
  play(() => {
    (tab, since) = (signed_in("director").open_tab("/account"), checkpoint())
    tab.click("Team")
    tab.click("Invite someone")
    tab.type("Their name", "Ann")
    tab.type("Their email", "ann@example.com")
    tab.type("Their role", "director")
    tab.click("Invite")
    anonymous().send(Server.reset.set_password(mailed_code("Ann", since), "a-password"))

    ann = signed_in("Ann")
    expect ann.send(Server.people.list()).size == 2
    tab.click("Change ann@example.com")
    tab.click("Make tutor")
    expect ann.send(Server.people.list()) fails e and e.kind is :forbidden
    tab.click("Change ann@example.com")
    tab.click("Disable")
    expect ann.send(Server.people.list()) fails e and e.kind is :signed_out
  })
}

test "a tutor can't invite anyone, give a role or disable an account" with scenarios {
  play(() => {
    ((ann, _), _) = (invited("Ann"), invited("Bo"))
    inviting = Server.people.invite("cy", "cy@example.com", each(:tutor, :director))
    expect ann.send(inviting) fails e and e.kind is :forbidden
    for person in signed_in("director").send(Server.people.list()) {
      expect ann.send(Server.people.set_role(person.id, :director)) fails e and e.kind is :forbidden
      expect ann.send(Server.people.set_disabled(person.id, true)) fails e and e.kind is :forbidden
    }
  })
}

test "a director can disable another, even the first, but not themselves" with scenarios {
  play(() => {
    ((ann, ann_id), first) = (invited("Ann", :director), signed_in("director"))
    ann.send(Server.people.set_disabled(id_of(ann, "director"), true))
    expect first.send(Server.people.list()) fails e and e.kind is :signed_out
    expect ann.send(Server.people.set_disabled(ann_id, true)) fails e and e.kind is :forbidden
  })
}
