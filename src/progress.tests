import tasks
import server/scenarios { TestClient, kill, start }
import ./desks { seating }
import ./main { play }
import ./office { approve_for, ask_for, board, Office, open_office, releasing }
import ./people { change_manager }
import ./moves

// Move 1 swaps Ann and Bo, by way of D4.
pub fn released_swap() -> Office {
  here = open_office()
  here.agree_on(["D2", "D1"])
  _ = here.admin.send(releasing(here.ann))
  here
}

pub fn do_step(person: TestClient, position: Int) { person.send(Server.progress.tick(1, position)) }

test "each step moves one person, and the last one closes the requests" with scenarios {
  play(() => {
    Office { admin, ann, bo, cy, .. } = released_swap()
    do_step(ann, 0)
    expect seating(cy) == "D2 Bo, D3 Cy, D4 Ann"
    kill()
    start([])
    do_step(admin, 1)
    expect seating(cy) == "D1 Bo, D3 Cy, D4 Ann"
    do_step(ann, 2)
    expect seating(cy) == "D1 Bo, D2 Ann, D3 Cy"
    expect bo.send(Server.requests.mine()).asked is none and board(cy) == ""
    ask_for(cy, "D4")
  })
}

test "a step is ticked in its turn, once, by its own person or a planner" with scenarios {
  play(() => {
    Office { boss, ann, bo, .. } = released_swap()
    expect do_step(bo, 1) fails e and e.message == "Step 1 has to be done first."
    expect do_step(bo, 0) fails e and e.kind is :forbidden
    expect do_step(boss, 0) fails e and e.kind is :forbidden
    for position in [-1, 3] {
      expect do_step(ann, position) fails e and e.kind is :not_found
    }

    do_step(ann, 0)
    expect do_step(ann, 0) fails e and e.message == "That step has already been done."
    expect bo.send(Server.progress.untick(1, 0)) fails e and e.kind is :forbidden
  })
}

test "a move that has begun is undone step by step before it's called off" with scenarios {
  play(() => {
    admin = released_swap().admin
    for position in 0..2 { do_step(admin, position) }
    expect admin.send(Server.moves.call_off(1)) fails e and e.message.contains("already moved")
    expect admin.send(Server.progress.untick(1, 0)) fails e
      and e.message == "Only the latest step can be undone."
    for position in reverse 0..2 { admin.send(Server.progress.untick(1, position)) }
    admin.send(Server.moves.call_off(1))
    expect seating(admin) == "D1 Ann, D2 Bo, D3 Cy"
    expect do_step(admin, 0) fails e and e.message.contains("called off")
  })
}

test "a newcomer who asks for a desk that's being left waits until it's empty" with scenarios {
  play(() => {
    here = open_office()
    here.agree_on(["D4"])
    _ = here.admin.send(releasing(here.ann))
    change_manager(here.admin, "Max", "Cy")
    ask_for(here.boss, "D1")
    approve_for(here.cy, here.boss)
    expect here.admin.send(releasing(here.boss)) fails e
      and e.message == "The move ahead of this group hasn't finished."

    do_step(here.ann, 0)
    expect here.ann.send(Server.progress.untick(1, 0)) fails e
      and e.message.contains("has finished")
    here.boss.send(Server.progress.tick(here.admin.send(releasing(here.boss)), 0))
    expect seating(here.ann) == "D1 Max, D2 Bo, D3 Cy, D4 Ann"
  })
}

test "a person and a planner tick the same step at once, and it counts once" with scenarios {
  set_time_limit(2m)
  play(() => {
    Office { admin, ann, .. } = released_swap()
    both = [admin, ann]
    simulate(only: [], () => {
      _ = tasks.map_index(2, i => both[i].post_call(Server.progress.tick(1, 0)))
    })

    expect ann.send(Server.moves.one(1)).done == 1
  })
}

test "a release is saved whole and once, even if the server crashes or its disk fails"
    with scenarios {
  set_time_limit(5m)
  play(() => {
    here = open_office()
    here.agree_on(["D2", "D3", "D1"])
    (same_call, release) = (here.admin.with_header("idempotency-key", "first"), releasing(here.ann))
    _ = simulate(() => same_call.post_call(release))
    expect (board(here.ann), here.ann.send(Server.moves.list()).size) is ("ready: Ann, Cy, Bo", 0)
      | ("", 1)
    expect same_call.send(release) == 1
    for position in 0..4 { do_step(here.admin, position) }
    expect seating(here.ann) == "D1 Cy, D2 Ann, D3 Bo"
  })
}
