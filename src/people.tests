import test_tabs { css, open_tab }
import server/scenarios { TestClient, anonymous, checkpoint }
import ./account { join_by_form, joined, mailed_code, signed_in }
import ./main { play }
import ./my_boxes
import ./people
import ./reset
import ./roles { Role }
import ./sample
import ./scenes { aboard_in_two_containers }

// Returns someone whom the admin has invited, and their account's id.
pub fn invited(name: Str, role: Role = :sender) -> (TestClient, Text) {
  (admin, since) = (signed_in("admin"), checkpoint())
  admin.send(Server.people.invite(name, "{name}@example.com", role))
  anonymous().send(Server.reset.set_password(mailed_code(name, since), "a-password"))
  (signed_in(name), id_of(admin, name))
}

fn id_of(staff: TestClient, name: Str) -> Text {
  everyone = staff.send(Server.people.list())
  copy (everyone.first_where(it => it.email == "{name}@example.com") else panic("not listed")).id
}

test "an admin invites someone as staff, demotes them, and disables them"
    with scenarios, test_tabs {
  play(() => {
    (office, since) = (signed_in("admin").open_tab("/cargo"), checkpoint())
    office.click("People")
    office.click("Invite someone")
    office.type("Their name", "ann")
    office.type("Their email", "ann@example.com")
    office.type("Their role", "staff")
    office.click("Invite")
    anonymous().send(Server.reset.set_password(mailed_code("ann", since), "a-password"))

    ann = signed_in("ann")
    expect ann.send(Server.people.list()).size == 2
    office.click("Change ann@example.com")
    office.click("Make sender")
    expect ann.send(Server.people.list()) fails e and e.kind is :forbidden
    office.click("Change ann@example.com")
    office.click("Disable")
    expect ann.send(Server.people.list()) fails e and e.kind is :signed_out
  })
}

test "staff can't give a role, or change their equals or an admin" with scenarios {
  play(() => {
    ((ann, _), _) = (invited("ann", :staff), invited("bo", :staff))
    inviting = Server.people.invite("cy", "cy@example.com", :staff)
    expect ann.send(inviting) fails e and e.kind is :forbidden
    for person in ann.send(Server.people.list()) {
      expect ann.send(Server.people.set_disabled(person.id, true)) fails e and e.kind is :forbidden
    }
  })
}

test "an admin can disable another, even the first, but not themselves" with scenarios {
  play(() => {
    ((ann, ann_id), first) = (invited("ann", :admin), signed_in("admin"))
    expect ann.send(Server.people.list()).filter(it => it.may_change).map(it => it.name)
      == ["Admin"]
    ann.send(Server.people.set_disabled(id_of(ann, "admin"), true))
    expect first.send(Server.people.list()) fails e and e.kind is :signed_out
    expect ann.send(Server.people.set_disabled(ann_id, true)) fails e and e.kind is :forbidden
  })
}

test "each may change those of a lower rank, and only an admin gives a role or loads the sample"
    with scenarios {
  play(() => {
    ((sam, mia), _) = (aboard_in_two_containers(), joined("ann"))
    changeable = [sam, copy mia, signed_in("admin")].map(staff => {
      staff.send(Server.people.list()).filter(it => it.may_change).map(it => it.name).sorted()
    })

    expect changeable == [["ann"], ["ann", "sam"], ["ann", "mia", "sam"]]
    for call in [
      Server.people.invite("di", "di@example.com", :staff),
      Server.people.set_role(id_of(mia, "ann"), :staff),
    ] {
      expect mia.send(call) fails e and e.message == "You aren't allowed to do that."
    }

    expect mia.send(Server.sample.load()) fails e and e.message == "Only an admin can do that."
  })
}

test "a withdrawn invitation's link is refused, and its reader can join by themselves"
    with scenarios, test_tabs {
  play(() => {
    ((sam, _), since) = (aboard_in_two_containers(), checkpoint())
    sam.send(Server.people.invite("bo", "bo@example.com", :sender))
    code = mailed_code("bo", since)
    office = sam.open_tab("/people")
    office.click("Change bo@example.com")
    office.click("Withdraw the invitation")
    expect not office.screen().contains("bo@example.com")
    expect anonymous().send(Server.reset.set_password(code, "a-password")) fails e
      and e.message == "This link has been used or has expired."

    home = open_tab("/", browser: "home")
    join_by_form(home, "bo")
    expect home.texts(css(".box-card hgroup p")) == ["Cebu · B1"]
  })
}

test "a disabled sender can't sign in, and has their boxes again once they're enabled"
    with scenarios, test_tabs {
  play(() => {
    ((sam, _), _) = (aboard_in_two_containers(), joined("ann"))
    office = sam.open_tab("/people")
    office.click("Change ann@example.com")
    office.click("Disable")
    expect anonymous().send(Server.account.sign_in("ann@example.com", "a-password")) fails e
      and e.message == "That account has been disabled."

    office.click("Change ann@example.com")
    office.click("Enable")
    expect signed_in("ann").send(Server.my_boxes.overview()).boxes.map(box => box.code)
      == ["A1", "A2"]
  })
}
