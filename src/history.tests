import test_tabs { css }
import server/scenarios { becomes_true, TestClient }
import ./logins { account_of }
import ./main { play }
import ./office { open_planned_office, PlannedOffice }
import ./people { add_person, change_manager, find_person }
import ./progress { do_step, released_swap }

test "the history says who did what, newest first, and can be searched" with scenarios, test_tabs {
  play(() => {
    here = released_swap()
    do_step(here.ann, 0)
    change_manager(here.admin, "Cy", "Admin")
    tab = here.admin.open_tab("/moves")
    tab.click("History")
    deeds = css("tbody td:first-child")
    expect tab.texts(deeds)[..5] == [
      "Admin made Admin the manager of Cy.",
      "Ann marked step 1 of move 1 done.",
      "Admin released move 1.",
      "Max approved Bo's request for D1.",
      "Bo asked for D1.",
    ]

    tab.type(css("input[type=search]"), "seated cy")
    expect becomes_true(5s, () => tab.texts(deeds) == ["Admin seated Cy at D3."])
    expect here.boss.send(Server.history.list(Query {})) fails e and e.kind is :forbidden
  })
}

// Returns the latest page of the history, newest first.
fn latest_deeds(planner: TestClient) -> List<Text> {
  planner.send(Server.history.list(Query {})).rows.map(event => event.text)
}

test "the history says who changed whose account" with scenarios {
  play(() => {
    PlannedOffice { admin, pat, .. } = open_planned_office()
    max_id = find_person(pat, "Max").id
    pat.send(Server.logins.set_disabled(account_of(pat, max_id), true))
    pat.send(Server.logins.set_disabled(account_of(pat, max_id), false))
    admin.send(Server.logins.set_role(account_of(admin, max_id), :planner))
    di_id = add_person(pat, "Di")
    pat.send(Server.logins.invite(di_id, "di@example.com", :employee))
    pat.send(Server.logins.withdraw(account_of(pat, di_id)))
    expect latest_deeds(pat)[..6] == [
      "Pat withdrew Di's invitation.",
      "Pat invited Di at di@example.com.",
      "Pat listed Di.",
      "Admin changed Max's role from employee to planner.",
      "Pat enabled Max's account.",
      "Pat disabled Max's account.",
    ]
  })
}
