import calls { Seen }
import tasks
import server/scenarios { checkpoint, kill, start, stored_rows, TestClient, wait }
import ./account { signed_in }
import ./desks { seating }
import ./history { latest_deeds }
import ./main { play }
import ./moves
import ./office {
  approve_for, ask_for, board, march, open_planned_office, PlannedOffice, releasing, request_of,
}
import ./people { find_person }
import ./progress
import ./requests
import ./sign_offs

// Has these people ask for these desks in turn, Mia approve, and Pat release the first one's group.
fn release(here: PlannedOffice, wishes: [(TestClient, Str)]) -> Int {
  for (person, label) in wishes {
    ask_for(person, label, reason: "Nearer the window")
    approve_for(here.mia, person)
  }

  here.pat.send(releasing(wishes[0].0))
}

// Does the same, and then has Pat tick off every step.
fn finish(here: PlannedOffice, wishes: [(TestClient, Str)]) {
  move = here.pat.send(Server.moves.one(release(here, wishes)))
  for position in 0..move.steps.size { here.pat.send(Server.progress.tick(move.number, position)) }
}

test "a finished move's requests show nowhere, and are deleted with their person" with scenarios {
  play(() => {
    here = open_planned_office()
    PlannedOffice { mia, pat, ann, bo, .. } = here
    finish(here, [(ann, "D4"), (bo, "D1")])
    finish(here, [(ann, "D5")])
    expect ann.send(Server.requests.mine()).asked is none and board(pat) == ""
    expect mia.send(Server.sign_offs.list()).is_empty()
    expect pat.send(Server.sign_offs.one(find_person(pat, "Ann").id)) is none
    expect stored_rows("past_requests").size == 3 and stored_rows("past_notes").size == 3

    pat.send(Server.people.remove(Seen.of(find_person(pat, "Ann"))))
    expect stored_rows("past_requests").size == 1 and stored_rows("past_notes").size == 1
  })
}

// ## The ticket's cases

// Here a step counts from 1, as it does on the screen.
fn undo(person: TestClient, step: Int, number: Int = 1) {
  person.send(Server.progress.untick(number, step - 1))
}

fn tick(person: TestClient, step: Int, number: Int = 1) {
  person.send(Server.progress.tick(number, step - 1))
}

// Returns the move on this person's "My move", as in "move 1: 0 of 1".
fn my_move(person: TestClient) -> Text? {
  move = try person.send(Server.moves.mine())
  "move {move.number}: {move.done} of {move.steps.size}"
}

test "undoing a move of one brings back the seat, the move and the request" with scenarios {
  play(() => {
    here = open_planned_office()
    PlannedOffice { mia, ann, .. } = here
    _ = release(here, [(ann, "D4")])
    (released, asked) = (ann.send(Server.moves.mine()), ann.send(Server.requests.mine()).asked)
    expect released?.day == march(5) and asked?.reason == "Nearer the window"
    for _ in 0..2 {
      tick(ann, 1)
      expect seating(ann) == "D2 Bo, D3 Cy, D4 Ann"
        and ann.send(Server.requests.mine()).asked is none
      wait(1m)
      undo(ann, 1)
      expect seating(ann) == "D1 Ann, D2 Bo, D3 Cy" and my_move(ann) == "move 1: 0 of 1"
      expect ann.send(Server.moves.mine()) == released
      expect ann.send(Server.requests.mine()).asked == asked
      expect mia.send(Server.sign_offs.list()).first()?.asked == asked
    }
  })
}

test "a finished chain is undone by its own people, called off, and ready again" with scenarios {
  play(() => {
    here = open_planned_office()
    PlannedOffice { mia, pat, max, ann, bo, .. } = here
    finish(here, [(ann, "D4"), (bo, "D1")])
    for other in [ann, mia, max] { expect undo(other, 2) fails e and e.kind is :forbidden }

    expect undo(pat, 1) fails e and e.message == "Only the latest step can be undone."
    undo(bo, 2)
    expect seating(pat) == "D2 Bo, D3 Cy, D4 Ann"
    expect my_move(ann) == "move 1: 1 of 2" and my_move(bo) == "move 1: 1 of 2"
    undo(ann, 1)
    pat.send(Server.moves.call_off(1))
    expect board(pat) == "ready: Ann, Bo"
  })
}

test "a finished swap goes back to its temporary desk, after a restart" with scenarios {
  play(() => {
    here = open_planned_office()
    PlannedOffice { pat, ann, bo, .. } = here
    finish(here, [(ann, "D2"), (bo, "D1")])
    kill()
    start([])
    undo(pat, 3)
    expect seating(pat) == "D1 Bo, D3 Cy, D4 Ann"
    tick(ann, 3)
    expect seating(pat) == "D1 Bo, D2 Ann, D3 Cy" and my_move(ann) is none
  })
}

test "someone who had no desk goes back to none" with scenarios {
  play(() => {
    here = open_planned_office()
    finish(here, [(here.pat, "D5")])
    undo(here.pat, 1)
    expect seating(here.pat) == "D1 Ann, D2 Bo, D3 Cy"
    expect here.pat.send(Server.requests.mine()).desk is none
  })
}

test "an earlier move is undone a month later, and a later one stays finished" with scenarios {
  play(() => {
    here = open_planned_office()
    finish(here, [(here.ann, "D4")])
    finish(here, [(here.cy, "D5")])
    wait(744h)
    ann = signed_in("ann")
    undo(ann, 1)
    expect seating(ann) == "D1 Ann, D2 Bo, D5 Cy"
    expect ann.send(Server.moves.list()).map(move => (move.number, move.done)) == [(2, 1), (1, 0)]
  })
}

test "two people undo the last step at once, and it counts once, with no email" with scenarios {
  set_time_limit(2m)
  play(() => {
    here = open_planned_office()
    PlannedOffice { pat, ann, bo, .. } = here
    finish(here, [(ann, "D4"), (bo, "D1")])
    wait(1m)
    (both, since) = ([bo, pat], checkpoint())
    simulate(only: [], () => {
      _ = tasks.map_index(2, i => both[i].post_call(Server.progress.untick(1, 1)))
    })

    wait(1m)
    expect my_move(ann) == "move 1: 1 of 2" and since.outgoing_calls("MAIL").is_empty()
    expect latest_deeds(pat)
      .filter(deed => deed.contains("undid"))
      .join(" ") is "Bo undid step 2 of move 1." | "Pat undid step 2 of move 1."
  })
}
