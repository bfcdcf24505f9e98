import test_tabs { css }
import server/scenarios { TestClient, anonymous, checkpoint, wait }
import ./account { joined, mailed_code, signed_in }
import ./main { play }
import ./people
import ./reset
import ./roles { Role }
import ./libraries

// Returns someone whom the first coordinator has invited, and their account's id.
pub fn invited(name: Str, role: Role = :librarian, library_id: Text? = none) -> (TestClient, Text) {
  (admin, since) = (signed_in("admin"), checkpoint())
  admin.send(Server.people.invite(name, "{name}@example.com", role, library_id))
  anonymous().send(Server.reset.set_password(mailed_code(name, since), "a-password"))
  (signed_in(name), id_of(admin, name))
}

fn id_of(staff: TestClient, name: Str) -> Text {
  everyone = staff.send(Server.people.list())
  copy (everyone.first_where(it => it.email == "{name}@example.com") else panic("not listed")).id
}

test "a coordinator invites another, demotes them, and disables them" with scenarios, test_tabs {
  play(() => {
    (admin, since) = (signed_in("admin"), checkpoint())
    _ = admin.send(Server.libraries.add("Alder"))
    office = admin.open_tab("/people")
    office.click("Invite someone")
    office.type("Their name", "ann")
    office.type("Their email", "ann@example.com")
    office.type("Their library", "Alder")
    office.type("Their role", "Coordinator")
    office.click("Invite")
    anonymous().send(Server.reset.set_password(mailed_code("ann", since), "a-password"))

    ann = signed_in("ann")
    expect ann.send(Server.account.me()).library == "Alder"
    expect ann.send(Server.people.list()).size == 2
    wait(3s)
    office.click("Change ann@example.com")
    office.click("Make librarian")
    expect ann.send(Server.people.list()) fails e and e.kind is :forbidden
    office.click("Change ann@example.com")
    office.click("Disable")
    expect ann.send(Server.people.list()) fails e and e.kind is :signed_out
  })
}

test "a withdrawn invitation leaves nothing behind, and can be sent again"
    with scenarios, test_tabs {
  play(() => {
    (admin, since) = (signed_in("admin"), checkpoint())
    alder = admin.send(Server.libraries.add("Alder"))
    admin.send(Server.people.invite("ann", "ann@example.com", :librarian, alder))
    first_code = mailed_code("ann", since)

    office = admin.open_tab("/people")
    office.click("Change ann@example.com")
    office.click("Withdraw invitation")
    expect office.texts(css("td b")) == ["Coordinator"]
    office.click("Libraries")
    expect office.is_visible("Nobody has been placed here yet")
    office.close()
    expect anonymous().send(Server.reset.set_password(first_code, "a-password")) fails _

    wait(1h)
    (ann, _) = invited("ann", library_id: alder)
    expect ann.send(Server.account.me()).library == "Alder"
  })
}

test "a newcomer sees nothing until they're placed at a library" with scenarios, test_tabs {
  play(() => {
    (admin, ann) = (signed_in("admin"), joined("ann"))
    alder = admin.send(Server.libraries.add("Alder"))
    tab = ann.open_tab("/libraries")
    expect tab.is_visible("You're almost in") and not tab.received_text().contains("Alder")
    expect ann.send(Server.people.place(id_of(admin, "ann"), alder)) fails e
      and e.kind is :forbidden

    office = admin.open_tab("/")
    office.click("1 person is waiting to be placed at a library")
    expect office.is_visible("Waiting to be placed")
    office.click("Change ann@example.com")
    office.click("Place at")
    office.click("Alder")
    tab.click("Check again")
    expect tab.texts(css("h1")) == ["Libraries"]

    admin.send(Server.people.place(id_of(admin, "ann"), none))
    expect ann.send(Server.libraries.names()) fails e and e.kind is :forbidden
  })
}

test "a librarian can't invite, promote or disable anyone" with scenarios {
  play(() => {
    ((ann, ann_id), (_, bo_id)) = (invited("ann"), invited("bo"))
    for call in [
      Server.people.invite("cy", "cy@example.com", :librarian, none),
      Server.people.set_role(ann_id, :coordinator),
      Server.people.set_disabled(bo_id, true),
    ] {
      expect ann.send(call) fails e and e.kind is :forbidden
    }
  })
}

test "a coordinator can disable another, even the first, but not themselves" with scenarios {
  play(() => {
    ((ann, ann_id), first) = (invited("ann", :coordinator), signed_in("admin"))
    ann.send(Server.people.set_disabled(id_of(ann, "admin"), true))
    expect first.send(Server.people.list()) fails e and e.kind is :signed_out
    expect ann.send(Server.people.set_disabled(ann_id, true)) fails e and e.kind is :forbidden
  })
}
