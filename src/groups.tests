import test_tabs { css }
import server/scenarios { TestClient }
import ./desks { DeskCount, DeskDetails, add_desks, seat_at }
import ./main { play }
import ./office {
  approve_for, ask_for, board, Office, open_office, refuse_for, releasing, withdraw_request,
}
import ./moves
import ./sign_offs

test "a chain grows as people ask, and is ready once every manager has agreed" with scenarios {
  play(() => {
    Office { mia, ann, bo, .. } = open_office()
    ask_for(ann, "D2")
    approve_for(mia, ann)
    expect board(ann) == "blocked: Ann"
    ask_for(bo, "D4")
    expect board(ann) == "needs_sign_offs: Bo, Ann"
    approve_for(mia, bo)
    expect board(ann) == "ready: Bo, Ann"
  })
}

test "a refusal strands those behind it, and not those ahead" with scenarios {
  play(() => {
    here = open_office()
    here.agree_on("Ann D2, Bo D3, Cy D4")
    refuse_for(here.mia, here.bo)
    expect board(here.ann) == "ready: Cy | stranded: Ann"
    ask_for(here.bo, "D5")
    expect board(here.ann) == "ready: Cy | needs_sign_offs: Bo, Ann"
    withdraw_request(here.bo)
    expect board(here.ann) == "ready: Cy | blocked: Ann"
  })
}

test "a refusal strands the whole of the rest of a circle" with scenarios {
  play(() => {
    here = open_office()
    here.agree_on("Ann D2, Bo D3, Cy D1")
    expect board(here.ann) == "ready: Ann, Cy, Bo"
    refuse_for(here.mia, here.cy)
    expect board(here.ann) == "stranded: Bo, Ann"
  })
}

test "a swap takes a temporary desk, or else an empty one that isn't promised" with scenarios {
  play(() => {
    here = open_office()
    here.agree_on("Ann D2, Bo D1, Cy D4")
    expect first_stop(here) == "D5"
    seat_at(here.admin, "Mia", "D5")
    expect board(here.ann) == "ready: Cy | needs_temporary_desk: Ann, Bo"
    add_desks(here.admin, "D6", 1)
    add_desks(here.admin, "T1", 1, is_temporary: true)
    far_away = DeskDetails { label: "A1", area: "Annex", is_temporary: true }
    here.admin.send(Server.desks.add(far_away, 1))
    expect first_stop(here) == "T1"
  })
}

fn first_stop(here: Office) -> Text? { (try here.ann.send(Server.groups.mine())).steps[0].to.name }

test "no reply grows faster than the group that it's about" with scenarios {
  set_time_limit(5m)
  play(() => {
    here = open_office()
    (small, large) = (reply_sizes(here, "A", 15), reply_sizes(here, "B", 45))

    // With three times the people, a reply that grew with their square would be nine times as long.
    for i, size in large { expect size <= 4 * small[i] }
  })
}

// Adds a circle, and measures what its people and their manager are sent, before and after its
// release.
fn reply_sizes(here: Office, row: Str, size: DeskCount) -> List<Int> {
  people = here.add_circle(row, size)
  for person in people { approve_for(here.mia, person) }

  while_waiting = sizes_for(people[0]) + sizes_for(here.mia)
  number = here.admin.send(releasing(people[0]))
  once_released = sizes_for(people[0]) + sizes_for(here.mia)

  here.admin.send(Server.moves.call_off(number))
  for person in people { withdraw_request(person) }

  while_waiting + once_released
}

fn sizes_for(client: TestClient) -> List<Int> {
  replies = [
    client.post_call(Server.floor.plan()),
    client.post_call(Server.groups.list()),
    client.post_call(Server.groups.mine()),
    client.post_call(Server.moves.list()),
    client.post_call(Server.moves.mine()),
    client.post_call(Server.requests.mine()),
    client.post_call(Server.sign_offs.list()),
  ]
  replies.map(reply => Int(reply.body.size))
}

// ## Through the page

test "the board draws each chain, and says who a refusal has stranded" with scenarios, test_tabs {
  play(() => {
    here = open_office()
    tab = here.cy.open_tab("/groups")
    expect tab.has_text(css(".empty"), "There are no open requests.")
    here.agree_on("Ann D2, Bo D3, Cy D4")
    tab.reload()
    expect tab.texts(css(".stats dd")) == ["3", "0", "1", "0"]
    ask_for(here.mia, "D1")
    ask_for(here.admin, "D5")
    refuse_for(here.mia, here.bo)
    tab.reload()
    expect tab.texts(css(".stats dd")) == ["4", "2", "1", "2"]
    expect tab.texts(css(".group h2")) == ["Single move", "Chain of 2", "Single move"]
    expect tab.texts(css(".group .badge")) == ["Ready to release", "Stranded", "Needs sign-offs"]
    expect tab.count(css(".group button")) == 0

    tab.click(css("[role=tab]", text: "Stranded"))
    expect tab.texts(css(".stop-label")) == ["No desk", "D1", "D2"]
    expect tab.texts(css(".stop .name")) == ["Mia", "Ann", "Bo"]
    expect tab.texts(css(".sign-off")) == ["Needs a manager", "Approved by Mia", "Refused by Mia"]
    expect tab.is_visible("Bo's move was turned down, so D2 stays taken. That strands Ann and Mia.")
    tab.click("Waiting")
    expect tab.texts(css(".explanation")) == ["Still to be signed off: Admin."]
    tab.click("All")
    tab.type("Find a person or a desk", "d4")
    expect tab.texts(css(".stop .name")) == ["Cy", "Empty"]
  })
}

test "a person sees their circle, and the way back through its temporary desk"
    with scenarios, test_tabs {
  play(() => {
    here = open_office()
    here.agree_on("Ann D2, Bo D3")
    tab = here.cy.open_tab("/floor")
    tab.click(css(".desk-label", text: "D1"))
    expect tab.is_visible("This would make a circle of 3 with Ann and Bo.")
    tab.click("Ask for D1")
    expect tab.texts(css(".stop-label")) == ["D2", "D3", "D1"]
    expect tab.texts(css(".stop .name")) == ["Bo", "Cy", "Ann"]
    expect tab.texts(css(".way-back")) == ["Ann goes to D2 by way of D4"]
    expect tab.is_visible("Still to be signed off: Cy.")
  })
}

test "a manager is told who depends on a request" with scenarios, test_tabs {
  play(() => {
    here = open_office()
    here.agree_on("Ann D2, Bo D3, Cy D4")
    tab = here.mia.open_tab("/sign-offs")
    expect tab.texts(css(".impact"))
      == ["Refusing would strand Ann.", "Refusing would strand Bo and Ann."]
    tab.click("Refuse Bo")
    tab.click("Refuse the move")
    expect tab.texts(css(".impact")) == ["This strands Ann."]
  })
}

test "a planner cancels a late request, and the chain is ready again" with scenarios, test_tabs {
  play(() => {
    here = open_office()
    here.agree_on("Ann D4")
    ask_for(here.bo, "D1", reason: "Near the lift")
    tab = here.admin.open_tab("/groups")
    tab.click("Cancel a request")
    tab.click("Cancel Bo's request")
    expect tab.has_text(css(".note"), "Near the lift")
    tab.click("Cancel the request")
    expect tab.texts(css(".group .badge")) == ["Ready to release"]
    expect here.bo.open_tab("/").is_visible("Canceled by Admin")
  })
}

test "someone whose desk is wanted is told, and offered a swap" with scenarios, test_tabs {
  play(() => {
    here = open_office()
    ask_for(here.ann, "D2")
    tab = here.bo.open_tab("/")
    expect tab.has_text(css("main"), "Ann has asked for your desk.")
    tab.click("Swap for D1")
    expect tab.is_visible("This would make a swap with Ann.")
    expect here.cy.open_tab(tab.address())
      .is_visible("This would make a chain of 2 with Ann. You could only move once Bo does.")
  })
}
