import test_tabs { css }
import server/scenarios { becomes_true }
import ./main { play }
import ./people { change_manager }
import ./progress { do_step, released_swap }

test "the history says who did what, newest first, and can be searched" with scenarios, test_tabs {
  play(() => {
    here = released_swap()
    do_step(here.ann, 0)
    change_manager(here.admin, "Cy", "Admin")
    tab = here.admin.open_tab("/moves")
    tab.click("History")
    deeds = css("tbody td:first-child")
    expect tab.texts(deeds)[..5] == [
      "Admin made Admin the manager of Cy.",
      "Ann marked step 1 of move 1 done.",
      "Admin released move 1.",
      "Max approved Bo's request for D1.",
      "Bo asked for D1.",
    ]

    tab.type(css("input[type=search]"), "seated cy")
    expect becomes_true(5s, () => tab.texts(deeds) == ["Admin seated Cy at D3."])
    expect here.boss.send(Server.history.list(Query {})) fails e and e.kind is :forbidden
  })
}
