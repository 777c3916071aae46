import calls { Edit, Seen }
import tasks
import test_tabs { css }
import server/scenarios { becomes_true, checkpoint, kill, start, stored_rows, TestClient, wait }
import ./account { signed_in }
import ./declines
import ./desks { DeskDetails, find_desk, seat_at, seating }
import ./groups
import ./history { latest_deeds }
import ./main { play }
import ./moves
import ./office {
  approve_for, ask_for, board, cancel_for, decline_offer, march, offer_to, Office, open_office,
  refuse_for, releasing, request_of, tick, undo, withdraw_request,
}
import ./people { change_manager, find_person }
import ./progress
import ./requests
import ./sign_offs

test "a finished move's requests show nowhere, and are deleted with their person" with scenarios {
  play(() => {
    here = open_office()
    Office { mia, pat, ann, bo, .. } = here
    here.finish("Ann D4, Bo D1")
    here.finish("Ann D5")
    expect ann.send(Server.requests.mine()).asked is none and board(pat) == ""
    expect mia.send(Server.sign_offs.list()).is_empty()
    expect pat.send(Server.sign_offs.one(find_person(pat, "Ann").id)) is none
    expect stored_rows("past_requests").size == 3 and stored_rows("past_notes").size == 3

    pat.send(Server.people.remove(Seen.of(find_person(pat, "Ann"))))
    expect stored_rows("past_requests").size == 1 and stored_rows("past_notes").size == 1
  })
}

// ## Undoing a finished move

// Returns the move on this person's "My move", as in "move 1: 0 of 1".
fn my_move(person: TestClient) -> Text? {
  move = try person.send(Server.moves.mine())
  "move {move.number}: {move.done} of {move.steps.size}"
}

test "undoing a move of one brings back the seat, the move and the request" with scenarios {
  play(() => {
    here = open_office()
    Office { mia, ann, .. } = here
    _ = here.release("Ann D4")
    (released, asked) = (ann.send(Server.moves.mine()), ann.send(Server.requests.mine()).asked)
    expect released?.day == march(5) and asked?.reason == "Nearer the window"
    for _ in 0..2 {
      tick(ann, 1)
      expect seating(ann) == "D2 Bo, D3 Cy, D4 Ann"
        and ann.send(Server.requests.mine()).asked is none
      wait(1m)
      undo(ann, 1)
      expect seating(ann) == "D1 Ann, D2 Bo, D3 Cy" and my_move(ann) == "move 1: 0 of 1"
      expect ann.send(Server.moves.mine()) == released
      expect ann.send(Server.requests.mine()).asked == asked
      expect mia.send(Server.sign_offs.list()).first()?.asked == asked
    }
  })
}

test "a finished chain is undone by its own people, called off, and ready again" with scenarios {
  play(() => {
    here = open_office()
    Office { mia, pat, max, ann, bo, .. } = here
    here.finish("Ann D4, Bo D1")
    for other in [ann, mia, max] { expect undo(other, 2) fails e and e.kind is :forbidden }

    expect undo(pat, 1) fails e and e.message == "Only the latest step can be undone."
    undo(bo, 2)
    expect seating(pat) == "D2 Bo, D3 Cy, D4 Ann"
    expect my_move(ann) == "move 1: 1 of 2" and my_move(bo) == "move 1: 1 of 2"
    undo(ann, 1)
    pat.send(Server.moves.call_off(1))
    expect board(pat) == "ready: Ann, Bo"
  })
}

test "a finished swap goes back to its temporary desk, after a restart" with scenarios {
  play(() => {
    here = open_office()
    Office { pat, ann, bo, .. } = here
    here.finish("Ann D2, Bo D1")
    kill()
    start([])
    undo(pat, 3)
    expect seating(pat) == "D1 Bo, D3 Cy, D4 Ann"
    tick(ann, 3)
    expect seating(pat) == "D1 Bo, D2 Ann, D3 Cy" and my_move(ann) is none
  })
}

test "someone who had no desk goes back to none" with scenarios {
  play(() => {
    here = open_office()
    here.finish("Pat D5")
    undo(here.pat, 1)
    expect seating(here.pat) == "D1 Ann, D2 Bo, D3 Cy"
    expect here.pat.send(Server.requests.mine()).desk is none
  })
}

test "an earlier move is undone a month later, and a later one stays finished" with scenarios {
  play(() => {
    here = open_office()
    here.finish("Ann D4")
    here.finish("Cy D5")
    wait(744h)
    ann = signed_in("ann")
    undo(ann, 1)
    expect seating(ann) == "D1 Ann, D2 Bo, D5 Cy"
    expect ann.send(Server.moves.list()).map(move => (move.number, move.done)) == [(2, 1), (1, 0)]
  })
}

test "two people undo the last step at once, and it counts once, with no email" with scenarios {
  set_time_limit(2m)
  play(() => {
    here = open_office()
    Office { pat, ann, bo, .. } = here
    here.finish("Ann D4, Bo D1")
    wait(1m)
    (both, since) = ([bo, pat], checkpoint())
    simulate(only: [], () => {
      _ = tasks.map_index(2, i => both[i].post_call(Server.progress.untick(1, 1)))
    })

    wait(1m)
    expect my_move(ann) == "move 1: 1 of 2" and since.outgoing_calls("MAIL").is_empty()
    expect latest_deeds(pat)
      .filter(deed => deed.contains("undid"))
      .join(" ") is "Bo undid step 2 of move 1." | "Pat undid step 2 of move 1."
  })
}

// ## What has happened since

fn expect_refusal(planner: TestClient, step: Int, why: Str) {
  before = saved_rows()
  expect undo(planner, step) fails e and e.kind is :invalid and e.message.ends_with(why)
  expect saved_rows() == before
}

fn saved_rows(
  tables: Str = "desks requests notes past_requests past_notes moves history",
) -> List<Text> {
  tables.words()
    .list()
    .flat_map(table => stored_rows(table).map(row => Text("{row.key} {row.value}")))
}

fn edit_desk(planner: TestClient, label: Str, make_edit: fn(edit DeskDetails)) {
  details = DeskDetails { label, area: "North", is_temporary: false }
  var changed = copy details
  make_edit(edit changed)
  _ = planner.send(Server.desks.update(find_desk(planner, label).id, Edit.of(details, changed)))
}

fn keep_as_temporary(planner: TestClient, label: Str) {
  edit_desk(planner, label, details => { details.is_temporary = true })
}

type Since =
  | person_removed
  | person_reseated
  | person_asked
  | person_offered
  | person_refused
  | person_canceled
  | person_released
  | new_desk_asked_for
  | new_desk_offered
  | old_desk_removed
  | old_desk_taken
  | old_desk_released
  | old_desk_kept

// Returns how the refusal should end. The step is Bo's, but Ann is in the move too.
fn Since.happen(self, here: Office) -> Str {
  Office { mia, pat, ann, cy, .. } = here
  match self {
    :person_removed => {
      pat.send(Server.people.remove(Seen.of(find_person(pat, "Ann"))))
      "someone in it is no longer on the list."
    }
    :person_reseated => {
      seat_at(pat, "Ann", "D5")
      "Ann no longer sits at D4."
    }
    :person_asked => {
      ask_for(ann, "D5")
      "Ann has since asked for D5."
    }
    :person_offered => {
      offer_to(pat, "Bo", "D5")
      "Bo has since been offered D5."
    }
    :person_refused | :person_canceled => {
      ask_for(ann, "D5")
      if self is :person_refused { refuse_for(mia, ann) } else { cancel_for(pat, ann) }
      "Ann has yet to clear a turned-down request for D5."
    }
    :person_released => {
      _ = here.release("Ann D5")
      "Ann is in move 2, which has been released."
    }
    :new_desk_asked_for => {
      ask_for(cy, "D4")
      "D4 is now promised to Cy."
    }
    :new_desk_offered => {
      offer_to(pat, "Cy", "D1")
      "D1 is now promised to Cy."
    }
    :old_desk_removed => {
      pat.send(Server.desks.remove(Seen.of(find_desk(pat, "D2"))))
      "The desk that it left has been removed."
    }
    :old_desk_taken => {
      seat_at(pat, "Max", "D2")
      "Max now sits at D2."
    }
    :old_desk_released => {
      _ = here.release("Cy D2")
      "D2 is in use until move 2 has finished."
    }
    :old_desk_kept => {
      keep_as_temporary(pat, "D2")
      "D2 is now a temporary desk, so it stays empty."
    }
  }
}

test "an undo that something later is in the way of says what, and changes nothing" with scenarios {
  set_time_limit(2m)
  play(() => {
    here = open_office()
    here.finish("Ann D4, Bo D1")
    expect_refusal(here.pat, 2, Since.all[each(0..Since.all.size)].happen(here))
  })
}

test "a desk that has been relabeled since is still the one to go back to" with scenarios {
  play(() => {
    here = open_office()
    here.finish("Ann D4")
    edit_desk(here.pat, "D1", details => { details.label = "Z9" })
    undo(here.ann, 1)
    expect seating(here.ann) == "D2 Bo, D3 Cy, Z9 Ann"
    step = here.ann.send(Server.moves.one(1)).steps[0]
    expect step.from?.name == "Z9" and step.to.name == "D4"
  })
}

test "a swap only goes back to a temporary desk that nobody is counting on" with scenarios {
  play(() => {
    here = open_office()
    Office { mia, pat, ann, bo, cy, .. } = here
    here.finish("Ann D2, Bo D1")
    offer_to(pat, "Cy", "D4")
    expect_refusal(pat, 3, "D4 is now promised to Cy.")
    decline_offer(cy)

    // Cy and Pat swap by way of D4 too.
    keep_as_temporary(pat, "D4")
    seat_at(pat, "Pat", "D5")
    _ = here.release("Cy D5, Pat D3")
    expect_refusal(pat, 3, "D4 is in use until move 2 has finished.")
    pat.send(Server.moves.call_off(2))
    undo(ann, 3)
    expect seating(mia) == "D1 Bo, D3 Cy, D4 Ann, D5 Pat"
  })
}

test "a request for the desk that was left outlasts an undo, and waits for the move"
    with scenarios {
  play(() => {
    here = open_office()
    Office { mia, pat, ann, cy, .. } = here
    here.finish("Ann D4")
    ask_for(cy, "D1")
    approve_for(mia, cy)
    tables = "desks requests notes past_requests past_notes moves"
    (before, old_release) = (saved_rows(tables), releasing(cy))
    undo(ann, 1)
    expect board(pat) == "behind_move: Cy"
    expect pat.send(old_release) fails e and e.message.contains("hasn't finished")
    tick(ann, 1)
    expect saved_rows(tables) == before and board(pat) == "ready: Cy"
  })
}

test "an undo races a release for the same desk, and just one of them wins" with scenarios {
  set_time_limit(2m)
  play(() => {
    here = open_office()
    Office { mia, pat, ann, cy, .. } = here
    here.finish("Ann D4")
    ask_for(cy, "D1")
    approve_for(mia, cy)
    racing = [ann.new_call(Server.progress.untick(1, 0)), pat.new_call(releasing(cy))]
    simulate(only: [], () => { _ = tasks.map_index(2, i => racing[i].send()) })
    expect (my_move(ann) is none) != (my_move(cy) is none)
  })
}

test "a person's moves are undone in turn, each with its own request" with scenarios {
  play(() => {
    here = open_office()
    Office { mia, pat, ann, .. } = here
    here.finish("Ann D4")
    ask_for(ann, "D5", reason: "Too bright")
    approve_for(mia, ann)
    tick(ann, 1, number: pat.send(releasing(ann)))
    expect_refusal(pat, 1, "Ann no longer sits at D4.")
    for (number, reason) in [(2, "Too bright"), (1, "Nearer the window")] {
      undo(ann, 1, number)
      expect ann.send(Server.requests.mine()).asked?.reason == reason
      pat.send(Server.moves.call_off(number))
      withdraw_request(ann)
    }

    expect seating(pat) == "D1 Ann, D2 Bo, D3 Cy"
  })
}

test "a former manager's sign-off comes back, and lasts until a call-off" with scenarios {
  play(() => {
    here = open_office()
    Office { admin, mia, pat, max, ann, .. } = here
    here.finish("Ann D4")
    change_manager(admin, "Ann", "Max")
    undo(ann, 1)
    expect request_of(ann).stage is :released and request_of(ann).decider == "Mia"
    expect mia.send(Server.sign_offs.list()).is_empty()
    expect max.send(Server.sign_offs.list()).first()?.asked.reason == "Nearer the window"
    pat.send(Server.moves.call_off(1))
    expect board(pat) == "needs_sign_offs: Ann"
  })
}

test "a decline that had stopped stranding someone doesn't start again after an undo"
    with scenarios {
  play(() => {
    here = open_office()
    Office { pat, ann, cy, .. } = here
    here.finish("Ann D4")
    seat_at(pat, "Ann", "D1")
    ask_for(cy, "D1")
    offer_to(pat, "Ann", "D5")
    decline_offer(ann)
    expect board(pat) == "stranded: Cy"
    seat_at(pat, "Ann", "D4")
    undo(ann, 1)
    expect cy.send(Server.groups.mine())?.blocker?.has_declined == false
    expect ann.send(Server.declines.mine())?.to.name == "D5"
    pat.send(Server.moves.call_off(1))
    withdraw_request(ann)
    expect board(pat) == "blocked: Cy"
  })
}

// ## Through the page

test "a person ticks off their only step, finds the move, and undoes it" with scenarios, test_tabs {
  play(() => {
    here = open_office()
    _ = here.release("Ann D4")
    tab = here.ann.open_tab("/")
    tab.click("Mark step 1 done")
    expect tab.is_visible("You sit at D4. Mia signs off on your moves.")
    expect not tab.has_text(css("body"), "undone") and not tab.has_text(css("body"), "window")

    tab.visit("/moves")
    tab.click("Move 1")
    expect tab.is_visible("Everyone has reached their new desk.")
    tab.click("Undo step 1")
    expect not tab.is_visible("Everyone has reached their new desk.")
    tab.visit("/moves")
    expect tab.texts(css("tbody td")) == ["Move 1", "Ann", "Mar 5, 2027", "0 of 1", "Not begun"]
    tab.visit("/")
    expect tab.is_visible("You sit at D1. Mia signs off on your moves.")
    expect tab.is_visible("You go first on moving day, and D4 is empty.")
    expect here.mia.open_tab("/sign-offs").has_text(css(".note"), "Nearer the window")
  })
}

test "only the last step's person and the planners get Undo, and a late press undoes nothing"
    with scenarios, test_tabs {
  play(() => {
    here = open_office()
    Office { mia, pat, max, ann, bo, .. } = here
    here.finish("Ann D4, Bo D1")
    for other in [ann, mia, max] {
      expect other.open_tab("/moves/1").count(css(".steps button")) == 0
    }

    (bos, pats) = (bo.open_tab("/moves/1"), pat.open_tab("/moves/1"))
    expect bos.texts(css(".steps button")) == ["Undo"] and pats.count(css(".steps button")) == 1
    pats.set_network(:late_request(5s))
    pats.click("Undo step 2")
    bos.set_network(each(:ok, :lost_reply(1), :repeat(5s)))
    bos.click("Undo step 2")
    expect becomes_true(
      15s,
      () => pats.has_text(css("body"), "That step isn't done. Someone may have undone it already."),
    )

    wait(45s)
    expect bos.count(css(".steps .done")) == 1 and not bos.has_text(css("body"), "already")
    expect latest_deeds(pat)[..2]
      == ["Bo undid step 2 of move 1.", "Pat marked step 2 of move 1 done."]
  })
}

test "the screen says why an undo is refused, and has no Undo once it never can be"
    with scenarios, test_tabs {
  play(() => {
    here = open_office()
    Office { pat, ann, bo, .. } = here
    here.finish("Ann D4, Bo D1")
    seat_at(pat, "Max", "D2")
    tab = bo.open_tab("/moves/1")
    tab.click("Undo step 2")
    expect tab.has_text(css("body"), "That step can't be undone. Max now sits at D2.")
    expect tab.count(css(".steps .done")) == 2

    pat.send(Server.people.remove(Seen.of(find_person(pat, "Ann"))))
    tab.reload()
    expect tab.is_visible(
      "This move can't be undone, since someone in it is no longer on the list."
    )
    expect tab.count(css(".steps button")) == 0
  })
}
