import test_tabs { css }
import server/scenarios { TestClient }
import ./account { signed_in }
import ./logins { invited }
import ./main { play }
import ./office { approve_for, ask_for, board, Office, open_office, refuse_for }
import ./spreadsheet

pub fn add_person(planner: TestClient, name: Str, manager_id: Text? = none) -> Text {
  planner.send(Server.people.add(PersonDetails { name, manager_id }))
}

pub fn find_person(planner: TestClient, name: Str) -> ListedPerson {
  everyone = planner.send(Server.people.list())
  everyone.first_where(person => person.details.name == name) else panic("they aren't listed")
}

pub fn edit_person(planner: TestClient, name: Str, make_edit: fn(edit PersonDetails)) {
  person = find_person(planner, name)
  var changed = copy person.details
  make_edit(edit changed)
  _ = planner.send(Server.people.update(person.id, Edit.of(person.details, changed)))
}

pub fn change_manager(admin: TestClient, name: Str, manager: Str?) {
  manager_id = manager.map(it => find_person(admin, it).id)
  edit_person(admin, name, details => { details.manager_id = manager_id })
}

test "a planner lists someone, gives them a manager, and removes them" with scenarios, test_tabs {
  play(() => {
    tab = signed_in("admin").open_tab("/people")
    tab.click("Add a person")
    tab.type("Name", " Ann Lee ")
    tab.type("Team", "Design")
    tab.click("Add")
    tab.type("Manager", "Admin")
    tab.click("Save")
    expect tab.texts(css("tbody .name")) == ["Admin", "Ann Lee"]
    expect tab.texts(css("td.manager")) == ["None yet", "Admin"]

    tab.click("Ann Lee")
    tab.click("Remove from the list")
    tab.click("Remove")
    expect tab.texts(css("tbody .name")) == ["Admin"]
  })
}

test "two people can't have the same name, however it's typed" with scenarios {
  play(() => {
    admin = signed_in("admin")
    _ = add_person(admin, "Zoë Li")
    expect add_person(admin, "ZOË LI ") fails e and e.message.contains("Someone else has that name")
  })
}

test "a manager is someone else who is on the list, and stays on it" with scenarios {
  play(() => {
    admin = signed_in("admin")
    _ = add_person(admin, "Ann", add_person(admin, "Max"))
    expect change_manager(admin, "Ann", "Ann") fails e
      and e.message == "Nobody can be their own manager."
    expect add_person(admin, "Bo", "nobody") fails e
      and e.message == "That manager is no longer on the list."
    expect admin.send(Server.people.remove(Seen.of(find_person(admin, "Max")))) fails e
      and e.message == "An admin has to give the people whom Max manages another manager first."
  })
}

test "removing someone signs them out, but a planner can't remove an admin or themselves"
    with scenarios {
  play(() => {
    ((ann, _), (pat, _)) = (invited("Ann"), invited("Pat", :planner))
    pat.send(Server.people.remove(Seen.of(find_person(pat, "Ann"))))
    expect ann.send(Server.account.me()) fails e and e.kind is :signed_out
    for name in ["Admin", "Pat"] {
      expect pat.send(Server.people.remove(Seen.of(find_person(pat, name)))) fails e
        and e.kind is :forbidden
    }
  })
}

test "a planner can't overrule a refusal by changing who manages whom" with scenarios {
  play(() => {
    Office { admin, mia, pat, max, bo, .. } = open_office()
    ask_for(bo, "D4")
    refuse_for(mia, bo)
    listed = pat.send(Server.people.list())
    attempts: [(Str, Str?)] = [
      ("Bo", "Pat"), ("Bo", "Max"), ("Bo", none), ("Pat", "Max"), ("Max", "Mia"),
    ]
    for (name, manager) in attempts {
      expect change_manager(pat, name, manager) fails e and e.kind is :forbidden
    }

    expect pat.send(Server.people.list()) == listed
    expect approve_for(pat, bo) fails e and e.kind is :forbidden

    scenarios.wait(10s)
    since = scenarios.checkpoint()
    change_manager(admin, "Bo", "Max")
    scenarios.wait(10s)
    expect since.outgoing_calls("MAIL").is_empty()
    approve_for(max, bo)
    expect board(bo) == "ready: Bo"
  })
}

test "a planner names a new person's manager, but an edit that changes one saves nothing"
    with scenarios {
  play(() => {
    pat = open_office().pat
    edit_person(pat, "Bo", details => { details.team = "Sales" })
    _ = add_person(pat, "Di", find_person(pat, "Mia").id)
    _ = pat.send(Server.spreadsheet.load("Name,Manager\nEd,Max"))
    expect find_person(pat, "Di").manager == "Mia" and find_person(pat, "Ed").manager == "Max"

    max_id = find_person(pat, "Max").id
    expect edit_person(pat, "Bo", details => {
      (details.team, details.manager_id) = ("Design", max_id)
    }) fails e and e.kind is :forbidden

    expect find_person(pat, "Bo").details.team == "Sales"
      and find_person(pat, "Bo").manager == "Mia"
  })
}

test "a planner's screen shows someone's manager, and edits the rest" with scenarios, test_tabs {
  play(() => {
    pat = open_office().pat
    tab = pat.open_tab("/people/{find_person(pat, "Max").id}")
    expect tab.texts(css(".drawer .manager")) == ["None yet"]
    tab.visit("/people/{find_person(pat, "Bo").id}")
    expect tab.texts(css(".drawer .manager")) == ["Mia"]
    expect tab.count(css(".drawer [role=combobox]")) == 0
    tab.type("Name", "Bob")
    tab.click("Save")
    expect find_person(pat, "Bob").manager == "Mia"

    tab.click("Add a person")
    tab.type("Name", "Di")
    tab.type("Manager", "Max")
    tab.click("Add")
    expect find_person(pat, "Di").manager == "Max"
  })
}

test "a planner's unsaved edit keeps a manager whom an admin names meanwhile"
    with scenarios, test_tabs {
  play(() => {
    Office { admin, pat, .. } = open_office()
    tab = pat.open_tab("/people/{find_person(pat, "Bo").id}")
    tab.type("Name", "Bob")
    change_manager(admin, "Bo", "Max")
    expect scenarios.becomes_true(10s, () => tab.texts(css(".drawer .manager")) == ["Max"])
    tab.click("Save")
    expect tab.has_text(css(".drawer form"), "this has changed since you opened it")
    tab.click("Save")
    expect find_person(pat, "Bob").manager == "Max"
  })
}
