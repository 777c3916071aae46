import test_tabs { open_tab }
import server/scenarios { TestClient, anonymous, checkpoint }
import ./account { mailed_code, signed_in }
import ./main { play }
import ./people { add_person }
import ./reset
import ./roles { Role }

// Returns someone whom the admin has listed and invited, and their id.
pub fn invited(name: Str, role: Role = :employee) -> (TestClient, Text) {
  admin = signed_in("admin")
  id = add_person(admin, name)
  (invite_listed(admin, id, name, role), id)
}

// Invites a listed person as `name`@example.com, and has them accept and sign in.
pub fn invite_listed(admin: TestClient, id: Str, name: Str, role: Role = :employee) -> TestClient {
  since = checkpoint()
  admin.send(Server.logins.invite(id, "{name.lower_ascii()}@example.com", role))
  anonymous().send(Server.reset.set_password(mailed_code(name, since), "a-password"))
  signed_in(name)
}

pub fn account_of(planner: TestClient, person_id: Str) -> Seen<Account> {
  everyone = planner.send(Server.logins.list())
  login = everyone.first_where(it => it.person_id == person_id) else panic("they have no account")
  Seen.of(Account {
    person_id,
    email: login.email,
    role: login.role,
    is_disabled: login.is_disabled,
  })
}

test "an admin invites someone as a planner, demotes them, and disables them"
    with scenarios, test_tabs {
  play(() => {
    admin = signed_in("admin")
    (tab, since) = (admin.open_tab("/people/{add_person(admin, "Ann")}"), checkpoint())
    tab.type("Email", "ann@example.com")
    tab.type("Role", "planner")
    tab.click("Send invitation")
    anonymous().send(Server.reset.set_password(mailed_code("ann", since), "a-password"))

    ann = signed_in("ann")
    expect ann.send(Server.logins.list()).size == 2
    tab.click("Make employee")
    expect ann.send(Server.logins.list()) fails e and e.kind is :forbidden
    tab.click("Disable")
    expect ann.send(Server.logins.list()) fails e and e.kind is :signed_out
  })
}

test "a person has one account, and an account has one person" with scenarios {
  play(() => {
    ((_, ann_id), admin) = (invited("Ann"), signed_in("admin"))
    expect admin.send(Server.logins.invite(ann_id, "other@example.com", :employee)) fails e
      and e.message == "Ann already has an account, under another address."

    (bo_id, cy_id) = (add_person(admin, "Bo"), add_person(admin, "Cy"))
    admin.send(Server.logins.invite(bo_id, "cy@example.com", :employee))
    inviting_cy = Server.logins.invite(cy_id, "cy@example.com", :employee)
    expect admin.send(inviting_cy) fails e and e.message == "Bo has been invited at that address."
    admin.send(Server.logins.withdraw(account_of(admin, bo_id)))
    admin.send(inviting_cy)
  })
}

test "a planner can't give a role, or change their equals or an admin" with scenarios {
  play(() => {
    ((ann, _), _) = (invited("ann", :planner), invited("bo", :planner))
    inviting = Server.logins.invite(add_person(ann, "cy"), "cy@example.com", :planner)
    expect ann.send(inviting) fails e and e.kind is :forbidden
    for person in ann.send(Server.logins.list()) {
      expect ann.send(Server.logins.set_disabled(account_of(ann, person.person_id), true)) fails e
        and e.kind is :forbidden
    }
  })
}

test "an admin can disable another, even the first, but not themselves" with scenarios {
  play(() => {
    ((ann, ann_id), first) = (invited("ann", :admin), signed_in("admin"))
    ann.send(Server.logins.set_disabled(account_of(ann, first.send(Server.account.me()).id), true))
    expect first.send(Server.logins.list()) fails e and e.kind is :signed_out
    expect ann.send(Server.logins.set_disabled(account_of(ann, ann_id), true)) fails e
      and e.kind is :forbidden
  })
}

test "an old Invite again doesn't bring back an invitation that was withdrawn"
    with scenarios, test_tabs {
  play(() => {
    admin = signed_in("admin")
    id = add_person(admin, "Ann")
    admin.send(Server.logins.invite(id, "stranger@example.com", :admin))
    tab = admin.open_tab("/people/{id}")
    tab.set_network(:late_request(2s))
    tab.click("Invite again")
    admin.send(Server.logins.withdraw(account_of(admin, id)))
    scenarios.wait(15s)
    expect admin.send(Server.logins.list()).map(login => login.email) == ["admin@example.com"]
  })
}

test "a button acts only on the account as it was shown" with scenarios, test_tabs {
  button = each("Make admin", "Disable", "Invite again", "Withdraw invitation")
  meanwhile = each("nothing", "new address", "new role")
  play(() => {
    admin = signed_in("admin")
    id = add_person(admin, "Ann")
    admin.send(Server.logins.invite(id, "ann@example.com", :planner))
    tab = admin.open_tab("/people/{id}")
    tab.set_network(:late_request(2s))
    tab.click(button)
    if meanwhile == "new role" {
      admin.send(Server.logins.set_role(account_of(admin, id), :employee))
    }

    if meanwhile == "new address" {
      admin.send(Server.logins.withdraw(account_of(admin, id)))
      admin.send(Server.logins.invite(id, "other@example.com", :employee))
    }

    scenarios.wait(1s)
    (before, since) = (admin.send(Server.logins.list()), checkpoint())
    scenarios.wait(15s)
    has_acted =
      admin.send(Server.logins.list()) != before or not since.outgoing_calls("MAIL").is_empty()
    expect has_acted == (meanwhile == "nothing")
  })
}
