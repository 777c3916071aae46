// What a refusal or a cancellation still means once its request has gone.
import calls { Seen }
import tasks
import test_tabs { css }
import server/scenarios { kill, start }
import ./account { signed_in }
import ./desks { find_desk, seat_at }
import ./history { latest_deeds }
import ./main { play }
import ./requests
import ./sign_offs
import ./office {
  approve_for, ask_for, board, cancel_for, Office, open_office, refuse_for, releasing, request_of,
  withdraw_request,
}

const barred = "You were turned down for D1, and Ann's group is ready to move. You can ask again once it has been released."

test "someone who was canceled can't hold up a ready group, until it's released" with scenarios {
  play(() => {
    Office { mia, pat, ann, bo, .. } = open_office()
    ask_for(ann, "D4")
    approve_for(mia, ann)
    ask_for(bo, "D1")
    cancel_for(pat, bo)
    expect ask_for(bo, "D1") fails e and e.message == barred
    withdraw_request(bo)
    expect ask_for(bo, "D1") fails e and e.message == barred
    ask_for(bo, "D5")
    expect ask_for(bo, "D1") fails e and e.message == barred
    kill()
    start([])
    expect ask_for(bo, "D1") fails e and e.message == barred
    expect board(pat) == "ready: Ann | needs_sign_offs: Bo"

    _ = pat.send(releasing(ann))
    ask_for(bo, "D1")
  })
}

test "someone who was refused may ask while the group isn't ready, and a manager may relent"
    with scenarios {
  play(() => {
    Office { mia, ann, bo, .. } = open_office()
    ask_for(ann, "D4")
    ask_for(bo, "D1")
    refuse_for(mia, bo)
    ask_for(bo, "D1")
    approve_for(mia, ann)
    refuse_for(mia, bo)
    expect ask_for(bo, "D1") fails e and e.message == barred
    approve_for(mia, bo)
    expect board(ann) == "ready: Ann, Bo"

    // The approval has wiped the refusal out, so this is an ordinary late request.
    withdraw_request(bo)
    ask_for(bo, "D1")
    expect board(ann) == "needs_sign_offs: Ann, Bo"
  })
}

test "a turn-down is forgotten once someone else sits at the desk" with scenarios {
  play(() => {
    Office { mia, pat, ann, bo, cy, .. } = open_office()
    ask_for(bo, "D1")
    refuse_for(mia, bo)
    seat_at(pat, "Ann", "D5")
    seat_at(pat, "Cy", "D1")
    ask_for(cy, "D4")
    approve_for(mia, cy)
    kill()
    start([])
    ask_for(bo, "D1")
    expect board(ann) == "needs_sign_offs: Cy, Bo"
  })
}

test "asking again just as the group becomes ready either comes first or is stopped"
    with scenarios {
  set_time_limit(2m)
  play(() => {
    Office { mia, ann, bo, .. } = open_office()
    ask_for(ann, "D4")
    ask_for(bo, "D1")
    refuse_for(mia, bo)
    approving = Server.sign_offs.approve(Seen.of(request_of(ann)))
    asking = Server.requests.ask(find_desk(bo, "D1").id, Seen.of(some(request_of(bo))), "")
    simulate(only: [], () => {
      replies = tasks.map_index(2, i => if i == 0 {
        mia.post_call(approving)
      } else {
        bo.post_call(asking)
      })

      if replies[1].contains(barred) {
        expect board(ann) == "ready: Ann"
      } else {
        expect board(ann) == "needs_sign_offs: Ann, Bo"
        expect latest_deeds(signed_in("admin"))[0] == "Mia approved Ann's request for D4."
      }
    })
  })
}

test "they're told why before they ask, and nobody else is stopped" with scenarios, test_tabs {
  play(() => {
    Office { mia, ann, bo, cy, .. } = open_office()
    ask_for(ann, "D4")
    approve_for(mia, ann)
    ask_for(bo, "D1")
    refuse_for(mia, bo)
    tab = bo.open_tab("/floor/{find_desk(bo, "D1").id}")
    expect tab.texts(css(".drawer .alert")) == [barred] and not tab.is_visible("Ask for D1")
    expect cy.open_tab(tab.address()).is_visible("Ask for D1")
  })
}

// ## "Stay where I am"

test "those behind someone who stays put are still stranded, until she asks again" with scenarios {
  is_canceled = each(false, true)
  play(() => {
    Office { mia, pat, ann, bo, cy, .. } = open_office()
    ask_for(ann, "D4")
    ask_for(bo, "D1")
    ask_for(cy, "D2")
    if is_canceled { cancel_for(pat, ann) } else { refuse_for(mia, ann) }
    withdraw_request(ann)
    expect board(pat) == "stranded: Bo, Cy"
    kill()
    start([])
    expect board(pat) == "stranded: Bo, Cy"

    ask_for(ann, "D5")
    expect board(pat) == "needs_sign_offs: Ann, Bo, Cy"
    withdraw_request(ann)
    expect board(pat) == "blocked: Bo, Cy"
  })
}

test "someone who only asks for her desk afterward finds it taken" with scenarios {
  play(() => {
    Office { mia, ann, bo, .. } = open_office()
    ask_for(ann, "D4")
    refuse_for(mia, ann)
    withdraw_request(ann)
    ask_for(bo, "D1")
    expect board(bo) == "blocked: Bo"
  })
}

test "the screens go on saying that she was turned down, but her notes are deleted"
    with scenarios, test_tabs {
  play(() => {
    Office { mia, pat, ann, bo, cy, .. } = open_office()
    ask_for(ann, "D4", reason: "Daylight")
    ask_for(bo, "D1")
    ask_for(cy, "D2")
    refuse_for(mia, ann)
    expect scenarios.stored_rows("notes").size == 3
    ann.open_tab("/").click("Stay where I am")
    expect scenarios.stored_rows("notes").size == 2

    board_tab = pat.open_tab("/groups?show=stranded")
    expect board_tab.texts(css(".stats dd")) == ["2", "2", "0", "2"]
    for tab in [board_tab, bo.open_tab("/"), cy.open_tab("/")] {
      expect tab.texts(css(".group .badge")) == ["Stranded"]
      expect tab.texts(css(".outside .sign-off")) == ["Was turned down"]
      expect tab.is_visible(
        "Ann's move was turned down, so D1 stays taken. That strands Bo and Cy."
      )
    }
  })
}
