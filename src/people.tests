import test_tabs { open_tab }
import server/scenarios { TestClient, anonymous, checkpoint }
import ./account { mailed_code, signed_in }
import ./helpers { colleague, signing, start_managing }
import ./main { play }
import ./people
import ./reset
import ./roles { Role }

// Returns someone whom the admin has invited, and their account's id.
pub fn invited(name: Str, role: Role = :member, known_as: UserName? = none) -> (TestClient, Text) {
  (admin, since) = (signed_in("admin"), checkpoint())
  admin.send(Server.people.invite(known_as else name, "{name}@example.com", role))
  anonymous().send(Server.reset.set_password(mailed_code(name, since), "a-password"))
  (signed_in(name), id_of(admin, name))
}

fn id_of(staff: TestClient, name: Str) -> Text {
  everyone = staff.send(Server.people.list())
  copy (everyone.first_where(it => it.email == "{name}@example.com") else panic("not listed")).id
}

test "an admin invites someone as staff, demotes them, and disables them"
    with scenarios, test_tabs {
  play(() => {
    (office, since) = (signed_in("admin").open_tab("/account"), checkpoint())
    office.click("People")
    office.type("Their name", "ann")
    office.type("Their email", "ann@example.com")
    office.type("Their role", "staff")
    office.click("Invite")
    anonymous().send(Server.reset.set_password(mailed_code("ann", since), "a-password"))

    ann = signed_in("ann")
    expect ann.send(Server.people.list()).size == 2
    office.click("Change ann@example.com")
    office.click("Make member")
    expect ann.send(Server.people.list()) fails e and e.kind is :forbidden
    office.click("Change ann@example.com")
    office.click("Disable")
    expect ann.send(Server.people.list()) fails e and e.kind is :signed_out
  })
}

test "staff can't give a role, or change their equals or an admin" with scenarios {
  play(() => {
    ((ann, _), _) = (invited("ann", :staff), invited("bo", :staff))
    inviting = Server.people.invite("cy", "cy@example.com", :staff)
    expect ann.send(inviting) fails e and e.kind is :forbidden
    for person in ann.send(Server.people.list()) {
      expect ann.send(Server.people.set_disabled(person.id, true)) fails e and e.kind is :forbidden
    }
  })
}

test "an admin can disable another, even the first, but not themselves" with scenarios {
  play(() => {
    ((ann, ann_id), first) = (invited("ann", :admin), signed_in("admin"))
    ann.send(Server.people.set_disabled(id_of(ann, "admin"), true))
    expect first.send(Server.people.list()) fails e and e.kind is :signed_out
    expect ann.send(Server.people.set_disabled(ann_id, true)) fails e and e.kind is :forbidden
  })
}

test "neither staff nor an admin can disable their own manager, but another admin can"
    with scenarios {
  (elis_role, mias_role) = each((Role.staff, Role.member), (Role.admin, Role.admin))
  play(() => {
    (mia, eli) = (colleague("mia", mias_role), colleague("eli", elis_role))
    start_managing(mia, eli)
    disabling = Server.people.set_disabled(mia.id, true)
    expect eli.refusal(disabling) == "You can't disable your own manager."
    _ = mia.note(eli, "2026-05-01")
    _ = mia.send(signing(mia, eli))

    signed_in("admin").send(disabling)
    expect mia.send(Server.account.my_id()) fails e and e.kind is :signed_out
  })
}

test "whatever their ranks, nothing that I do to my manager's account shuts them out"
    with scenarios {
  (elis_role, mias_role) = (each(Role.all), each(Role.all))
  play(() => {
    (mia, eli) = (colleague("mia", mias_role), colleague("eli", elis_role))
    start_managing(mia, eli)
    for call in [
      Server.people.set_disabled(mia.id, true),
      Server.people.set_role(mia.id, :member),
      Server.people.set_disabled(mia.id, true),
      Server.people.invite("mia", "mia@example.com", :member),
      Server.people.withdraw(mia.id),
    ] {
      _ = eli.client.post_call(call)
      _ = mia.note(eli, "2026-05-01")
    }

    expect signed_in("mia").send(Server.account.my_id()) == mia.id
  })
}

test "someone can be invited again, however their address is spelled" with scenarios {
  play(() => {
    admin = signed_in("admin")
    for email in ["Ann@example.com", "ann@EXAMPLE.com", "Eva@example.com", "eva@example.com"] {
      admin.send(Server.people.invite("Someone", email, :member))
    }

    expect admin.send(Server.people.list()).size == 3
  })
}

test "withdrawing an invitation ends its link, and only works until it's accepted" with scenarios {
  play(() => {
    ((_, bo_id), admin, since) = (invited("bo"), signed_in("admin"), checkpoint())
    admin.send(Server.people.invite("ann", "ann@example.com", :member))
    code = mailed_code("ann", since)
    admin.send(Server.people.withdraw(id_of(admin, "ann")))

    expect anonymous().send(Server.reset.set_password(code, "a-password")) fails e
      and e.code == "bad-link"
    expect admin.post_call(Server.people.withdraw(bo_id)).status() == 409
    expect admin.send(Server.people.list()).map(person => person.name).sorted() == ["Admin", "bo"]
  })
}
