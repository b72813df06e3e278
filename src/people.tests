import test_tabs { css }
import server/scenarios { anonymous, checkpoint }
import ./account
import ./people
import ./reset
import ./testing/farms { play_with_crew_out }
import ./testing/scenes { play }
import ./testing/screens { lanes }
import ./testing/users { id_of, invited, mailed_code, signed_in }

test "an admin invites someone as a manager, demotes them, and disables them"
    with scenarios, test_tabs {
  play(() => {
    (office, since) = (signed_in("admin").open_tab("/people"), checkpoint())
    office.type("Their name", "ann")
    office.type("Their email", "ann@example.com")
    office.type("Their role", "manager")
    office.click("Invite")
    anonymous().send(Server.reset.set_password(mailed_code("ann", since), "a-password"))

    ann = signed_in("ann")
    expect ann.send(Server.people.list()).size == 2
    office.click("Make ann@example.com scout")
    expect ann.send(Server.people.list()) fails e and e.kind is :forbidden
    office.click("Disable ann@example.com")
    expect ann.send(Server.people.list()) fails e and e.kind is :signed_out
  })
}

test "deleting an invitation ends its link, and frees its address" with scenarios, test_tabs {
  play_with_crew_out((meg, _) => {
    (office, since) = (meg.open_tab("/people"), checkpoint())
    office.type("Their name", "Sue")
    office.type("Their email", "sue@example.com")
    office.click("Invite")
    code = mailed_code("sue", since)
    expect office.has_text(css("main .list"), "Sue")
    office.click("Delete sue@example.com")
    expect not office.has_text(css("main .list"), "Sue")
    expect anonymous().send(Server.reset.set_password(code, "a-password")) fails e
      and e.message == "This link has been used or has expired."

    expect lanes(invited("sue").0.open_tab("/")) == ["Slough", "Home Ridge", "", "", ""]
  })
}

test "managers can't give a role, or change their equals or an admin" with scenarios {
  play(() => {
    ((ann, _), _) = (invited("ann", :manager), invited("bo", :manager))
    inviting = Server.people.invite("cy", "cy@example.com", :manager)
    expect ann.send(inviting) fails e and e.kind is :forbidden
    for person in ann.send(Server.people.list()) {
      expect ann.send(Server.people.set_disabled(person.id, true)) fails e and e.kind is :forbidden
    }
  })
}

test "an admin can disable another, even the first, but not themselves" with scenarios {
  play(() => {
    ((ann, ann_id), first) = (invited("ann", :admin), signed_in("admin"))
    ann.send(Server.people.set_disabled(id_of(ann, "admin"), true))
    expect first.send(Server.people.list()) fails e and e.kind is :signed_out
    expect ann.send(Server.people.set_disabled(ann_id, true)) fails e and e.kind is :forbidden
  })
}

test "the first admin has the name that the settings give" with scenarios {
  play(() => {
    expect signed_in("admin").send(Server.account.my_name()) == "Pat"
  })
}
