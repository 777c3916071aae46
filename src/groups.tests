import server/scenarios
import ./desks { DeskDetails, add_desks, seat_at }
import ./main { play }
import ./office { approve_for, ask_for, board, Office, open_office, refuse_for, withdraw_request }

test "a chain grows as people ask, and is ready once every manager has agreed" with scenarios {
  play(() => {
    Office { boss, ann, bo, .. } = open_office()
    ask_for(ann, "D2")
    approve_for(boss, ann)
    expect board(ann) == "blocked: Ann"
    ask_for(bo, "D4")
    expect board(ann) == "needs_sign_offs: Bo, Ann"
    approve_for(boss, bo)
    expect board(ann) == "ready: Bo, Ann"
  })
}

test "a refusal strands those behind it, and not those ahead" with scenarios {
  play(() => {
    here = open_office()
    here.agree_on(["D2", "D3", "D4"])
    refuse_for(here.boss, here.bo)
    expect board(here.ann) == "ready: Cy | stranded: Ann"
    ask_for(here.bo, "D5")
    expect board(here.ann) == "ready: Cy | needs_sign_offs: Bo, Ann"
    withdraw_request(here.bo)
    expect board(here.ann) == "ready: Cy | blocked: Ann"
  })
}

test "a refusal strands the whole of the rest of a circle" with scenarios {
  play(() => {
    here = open_office()
    here.agree_on(["D2", "D3", "D1"])
    expect board(here.ann) == "ready: Ann, Cy, Bo"
    refuse_for(here.boss, here.cy)
    expect board(here.ann) == "stranded: Bo, Ann"
  })
}

test "a swap takes a temporary desk, or else an empty one that isn't promised" with scenarios {
  play(() => {
    here = open_office()
    here.agree_on(["D2", "D1", "D4"])
    expect first_stop(here) == "D5"
    seat_at(here.admin, "Max", "D5")
    expect board(here.ann) == "ready: Cy | needs_temporary_desk: Ann, Bo"
    add_desks(here.admin, "D6", 1)
    add_desks(here.admin, "T1", 1, is_temporary: true)
    far_away = DeskDetails { label: "A1", area: "Annex", is_temporary: true }
    here.admin.send(Server.desks.add(far_away, 1))
    expect first_stop(here) == "T1"
  })
}

fn first_stop(here: Office) -> Text? { (try here.ann.send(Server.groups.mine())).steps[0].to.name }
