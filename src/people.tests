import test_tabs { css }
import server/scenarios { TestClient }
import ./account { signed_in }
import ./logins { invited }
import ./main { play }

pub fn add_person(planner: TestClient, name: Str, manager_id: Text? = none) -> Text {
  planner.send(Server.people.add(PersonDetails { name, manager_id }))
}

pub fn find_person(planner: TestClient, name: Str) -> ListedPerson {
  everyone = planner.send(Server.people.list())
  everyone.first_where(person => person.details.name == name) else panic("they aren't listed")
}

pub fn change_manager(planner: TestClient, name: Str, manager: Str) {
  person = find_person(planner, name)
  changed = PersonDetails { ..person.details, manager_id: find_person(planner, manager).id }
  _ = planner.send(Server.people.update(person.id, Edit.of(person.details, changed)))
}

test "a planner lists someone, gives them a manager, and removes them" with scenarios, test_tabs {
  play(() => {
    tab = signed_in("admin").open_tab("/people")
    tab.click("Add a person")
    tab.type("Name", " Ann Lee ")
    tab.type("Team", "Design")
    tab.click("Add")
    tab.type("Manager", "Admin")
    tab.click("Save")
    expect tab.texts(css("tbody .name")) == ["Admin", "Ann Lee"]
    expect tab.texts(css("td.manager")) == ["None yet", "Admin"]

    tab.click("Ann Lee")
    tab.click("Remove from the list")
    tab.click("Remove")
    expect tab.texts(css("tbody .name")) == ["Admin"]
  })
}

test "two people can't have the same name, however it's typed" with scenarios {
  play(() => {
    admin = signed_in("admin")
    _ = add_person(admin, "Zoë Li")
    expect add_person(admin, "ZOË LI ") fails e and e.message.contains("Someone else has that name")
  })
}

test "a manager is someone else who is on the list, and stays on it" with scenarios {
  play(() => {
    admin = signed_in("admin")
    _ = add_person(admin, "Ann", add_person(admin, "Max"))
    expect change_manager(admin, "Ann", "Ann") fails e
      and e.message == "Nobody can be their own manager."
    expect add_person(admin, "Bo", "nobody") fails e
      and e.message == "That manager is no longer on the list."
    expect admin.send(Server.people.remove(Seen.of(find_person(admin, "Max")))) fails e
      and e.message == "Give the people whom Max manages another manager first."
  })
}

test "removing someone signs them out, but a planner can't remove an admin or themselves"
    with scenarios {
  play(() => {
    ((ann, _), (pat, _)) = (invited("Ann"), invited("Pat", :planner))
    pat.send(Server.people.remove(Seen.of(find_person(pat, "Ann"))))
    expect ann.send(Server.account.me()) fails e and e.kind is :signed_out
    for name in ["Admin", "Pat"] {
      expect pat.send(Server.people.remove(Seen.of(find_person(pat, name)))) fails e
        and e.kind is :forbidden
    }
  })
}
