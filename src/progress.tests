import tasks
import test_tabs { css }
import server/scenarios { becomes_true, kill, start }
import ./desks { seating }
import ./main { play }
import ./office { approve_for, ask_for, board, march, Office, open_office, releasing, tick, undo }
import ./people { change_manager }
import ./moves

// Move 1 swaps Ann and Bo, by way of D4.
fn released_swap() -> Office {
  here = open_office()
  _ = here.release("Ann D2, Bo D1")
  here
}

test "each step moves one person, and the last one closes the requests" with scenarios {
  play(() => {
    Office { admin, ann, bo, cy, .. } = released_swap()
    tick(ann, 1)
    expect seating(cy) == "D2 Bo, D3 Cy, D4 Ann"
    kill()
    start([])
    tick(admin, 2)
    expect seating(cy) == "D1 Bo, D3 Cy, D4 Ann"
    tick(ann, 3)
    expect seating(cy) == "D1 Bo, D2 Ann, D3 Cy"
    expect bo.send(Server.requests.mine()).asked is none and board(cy) == ""
    ask_for(cy, "D4")
  })
}

test "a step is ticked in its turn, once, by its own person or a planner" with scenarios {
  play(() => {
    Office { mia, ann, bo, .. } = released_swap()
    expect tick(bo, 2) fails e and e.message == "Step 1 has to be done first."
    expect tick(bo, 1) fails e and e.kind is :forbidden
    expect tick(mia, 1) fails e and e.kind is :forbidden
    for step in [0, 4] { expect tick(ann, step) fails e and e.kind is :not_found }

    tick(ann, 1)
    expect tick(ann, 1) fails e and e.message == "That step has already been done."
    expect undo(bo, 1) fails e and e.kind is :forbidden
  })
}

test "a move that has begun is undone step by step before it's called off" with scenarios {
  play(() => {
    admin = released_swap().admin
    for step in 1..=2 { tick(admin, step) }
    expect admin.send(Server.moves.call_off(1)) fails e and e.message.contains("already moved")
    expect undo(admin, 1) fails e and e.message == "Only the latest step can be undone."
    for step in [2, 1] { undo(admin, step) }
    admin.send(Server.moves.call_off(1))
    expect seating(admin) == "D1 Ann, D2 Bo, D3 Cy"
    expect tick(admin, 1) fails e and e.message.contains("called off")
  })
}

test "a newcomer who asks for a desk that's being left waits until it's empty" with scenarios {
  play(() => {
    here = open_office()
    _ = here.release("Ann D4")
    change_manager(here.admin, "Mia", "Cy")
    ask_for(here.mia, "D1")
    approve_for(here.cy, here.mia)
    expect here.admin.send(releasing(here.mia)) fails e
      and e.message == "The move ahead of this group hasn't finished."

    tick(here.ann, 1)
    tick(here.mia, 1, number: here.admin.send(releasing(here.mia)))
    expect undo(here.ann, 1) fails e
      and e.message == "That step can't be undone. Mia now sits at D1."
    expect seating(here.ann) == "D1 Mia, D2 Bo, D3 Cy, D4 Ann"
  })
}

test "a person and a planner tick the same step at once, and it counts once" with scenarios {
  set_time_limit(2m)
  play(() => {
    Office { admin, ann, .. } = released_swap()
    both = [admin, ann]
    simulate(only: [], () => {
      _ = tasks.map_index(2, i => both[i].post_call(Server.progress.tick(1, 0)))
    })

    expect ann.send(Server.moves.one(1)).done == 1
  })
}

test "a release is saved whole and once, even if the server crashes or its disk fails"
    with scenarios {
  set_time_limit(5m)
  play(() => {
    here = open_office()
    here.agree_on("Ann D2, Bo D3, Cy D1")
    (same_call, release) = (here.admin.with_header("idempotency-key", "first"), releasing(here.ann))
    _ = simulate(() => same_call.post_call(release))
    expect (board(here.ann), here.ann.send(Server.moves.list()).size) is ("ready: Ann, Cy, Bo", 0)
      | ("", 1)
    expect same_call.send(release) == 1
    for step in 1..=4 { tick(here.admin, step) }
    expect seating(here.ann) == "D1 Cy, D2 Ann, D3 Bo"
  })
}

// ## Through the page

test "a planner releases a swap, and its two people take their turns" with scenarios, test_tabs {
  play(() => {
    here = open_office()
    here.agree_on("Ann D2, Bo D1")
    planner = here.admin.open_tab("/groups")
    planner.click("Release Ann and Bo")
    expect planner.texts(css(".steps .name")) == ["Ann", "Bo", "Ann"]
    expect planner.texts(css(".steps .desk-tag")) == ["D1", "D4", "D2", "D1", "D4", "D2"]
    expect planner.count(css(".stopover")) == 1
      and planner.count(css("li:first-child .stopover")) == 1
    planner.type("Moving day", "2027-02-01")
    planner.click("Release 3 steps")
    expect planner.is_visible("That day has already passed.")
    planner.type("Moving day", "2027-03-05")
    planner.click("Release 3 steps")
    expect planner.is_visible("Swap on Friday, March 5, 2027, released by Admin.")
    expect planner.texts(css(".step-number")) == ["1", "2", "3"]

    (ann, bo) = (here.ann.open_tab("/"), here.bo.open_tab("/"))
    expect ann.is_visible("You go first on moving day, and D4 is empty.")
    expect bo.is_visible("Stay put for now. You go to D1 at step 2, once Ann has left it.")
    expect bo.count(css(".steps button")) == 0 and not bo.is_visible("Withdraw")
    ann.click("Mark step 1 done")
    expect ann.is_visible("Stay put for now. You go to D2 at step 3, once Bo has left it.")
    expect becomes_true(15s, () => bo.is_visible("You're next, and D1 is empty."))
    expect bo.texts(css(".steps button")) == ["Mark done"]
    bo.click("Mark step 2 done")
    expect bo.is_visible("You're at your new desk. The others are still moving.")
    expect becomes_true(15s, () => ann.is_visible("You're next, and D2 is empty."))
    ann.click("Mark step 3 done")
    expect ann.is_visible("You sit at D2. Mia signs off on your moves.")
  })
}

test "the list of moves shows how far each has got, and which are late" with scenarios, test_tabs {
  play(() => {
    here = released_swap()
    ask_for(here.cy, "D5")
    approve_for(here.mia, here.cy)
    _ = here.admin.send(releasing(here.cy, march(2)))
    tick(here.ann, 1)
    tab = here.mia.open_tab("/moves")
    expect tab.texts(css("tbody td")) == [
      "Move 2", "Cy", "Mar 2, 2027", "0 of 1", "Not begun",
      "Move 1", "Ann, Bo", "Mar 5, 2027", "1 of 3", "Under way",
    ]
    tab.close()

    scenarios.wait(96h)
    expect here.mia.open_tab("/moves").texts(css("td .badge")) == ["Overdue", "Under way"]
    tick(here.cy, 1, number: 2)
    expect here.mia.open_tab("/moves").texts(css("td .badge")) == ["Finished", "Under way"]
  })
}

test "a tick counts once whatever the network does, and a planner can take it all back"
    with scenarios, test_tabs {
  play(() => {
    admin = released_swap().admin
    tab = admin.open_tab("/moves/1")
    tab.set_network(each(:lost_request(1), :lost_reply(1), :repeat(5s)))
    tab.click("Mark step 1 done")
    scenarios.wait(45s)
    expect tab.count(css(".steps .done")) == 1 and not tab.has_text(css("body"), "already")
    expect not tab.is_visible("Call off")

    tab.set_network(:ok)
    tab.click("Undo step 1")
    tab.click("Call off")
    tab.click("Call it off")
    expect tab.texts(css(".group .badge")) == ["Ready to release"]
  })
}

test "the floor plan follows a move as it goes" with scenarios, test_tabs {
  play(() => {
    Office { admin, mia, .. } = released_swap()
    tab = mia.open_tab("/floor")
    expect tab.texts(css(".legend li")) == ["Free 1", "Promised 2", "Taken 1", "Temporary 1"]
    for step in 1..=2 { tick(admin, step) }
    tab.reload()
    expect tab.texts(css(".occupant")) == ["Bo", "Empty", "Cy", "Ann", "Empty"]
    expect tab.texts(css(".desk small")) == ["Wanted by Ann", "Asked for D2"]
  })
}
