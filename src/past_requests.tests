import calls { Seen }
import server/scenarios { stored_rows, TestClient }
import ./main { play }
import ./moves
import ./office {
  approve_for, ask_for, board, open_planned_office, PlannedOffice, releasing, request_of,
}
import ./people { find_person }
import ./progress
import ./requests
import ./sign_offs

// Has these people ask for these desks in turn, Mia approve, and Pat release the first one's group.
fn release(here: PlannedOffice, wishes: [(TestClient, Str)]) -> Int {
  for (person, label) in wishes {
    ask_for(person, label, reason: "Nearer the window")
    approve_for(here.mia, person)
  }

  here.pat.send(releasing(wishes[0].0))
}

// Does the same, and then has Pat tick off every step.
fn finish(here: PlannedOffice, wishes: [(TestClient, Str)]) {
  move = here.pat.send(Server.moves.one(release(here, wishes)))
  for position in 0..move.steps.size { here.pat.send(Server.progress.tick(move.number, position)) }
}

test "a finished move's requests show nowhere, and are deleted with their person" with scenarios {
  play(() => {
    here = open_planned_office()
    PlannedOffice { mia, pat, ann, bo, .. } = here
    finish(here, [(ann, "D4"), (bo, "D1")])
    finish(here, [(ann, "D5")])
    expect ann.send(Server.requests.mine()).asked is none and board(pat) == ""
    expect mia.send(Server.sign_offs.list()).is_empty()
    expect pat.send(Server.sign_offs.one(find_person(pat, "Ann").id)) is none
    expect stored_rows("past_requests").size == 3 and stored_rows("past_notes").size == 3

    pat.send(Server.people.remove(Seen.of(find_person(pat, "Ann"))))
    expect stored_rows("past_requests").size == 1 and stored_rows("past_notes").size == 1
  })
}
