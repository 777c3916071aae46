import tasks
import test_tabs { css }
import server/scenarios { TestClient }
import ./desks { add_desks, find_desk, seat_at }
import ./main { play }
import ./office {
  approve_for, ask_for, board, march, open_office, refuse_for, releasing, request_of,
  withdraw_request,
}
import ./people { change_manager, find_person }
import ./sign_offs

fn steps_of(client: TestClient, number: Int) -> Text {
  move = client.send(Server.moves.one(number))
  move.steps.map(step => "{step.person.name} {step.from?.name else "-"}>{step.to.name}").join(", ")
}

test "a chain is released front first, and a circle by way of a temporary desk" with scenarios {
  (cys_desk, expected) = each(
    ("D4", "Cy D3>D4, Bo D2>D3, Ann D1>D2"),
    ("D1", "Ann D1>D4, Cy D3>D1, Bo D2>D3, Ann D4>D2"),
  )
  play(() => {
    here = open_office()
    here.agree_on("Ann D2, Bo D3, Cy {cys_desk}")
    expect here.mia.send(releasing(here.bo)) fails e and e.kind is :forbidden
    expect steps_of(here.ann, here.admin.send(releasing(here.bo))) == expected
    expect board(here.ann) == ""
    expect here.cy.send(Server.moves.mine())?.number == 1
      and here.mia.send(Server.moves.mine()) is none
  })
}

test "a group that isn't ready isn't released, and the planner is told why" with scenarios {
  play(() => {
    here = open_office()
    here.agree_on("Ann D2")
    expect here.admin.send(releasing(here.ann)) fails e and e.message.contains("still taken")
    ask_for(here.bo, "D4")
    expect here.admin.send(releasing(here.ann)) fails e
      and e.message.contains("Not everyone's manager")
    refuse_for(here.mia, here.bo)
    expect here.admin.send(releasing(here.ann)) fails e and e.message.contains("stranded")
  })
}

test "part of a group can't be released, whether it's old or made up" with scenarios {
  play(() => {
    here = open_office()
    here.agree_on("Ann D4")
    while_alone = releasing(here.ann)
    ask_for(here.bo, "D1")
    approve_for(here.mia, here.bo)
    group = here.bo.send(Server.groups.mine()) else panic("Bo has asked")
    only_bo =
      Server.moves.release(Seen.of(Group { ..group, members: [request_of(here.bo)] }), march(5))
    for call in [while_alone, only_bo] {
      expect here.admin.send(call) fails e and e.code == "changed_elsewhere"
    }

    expect board(here.ann) == "ready: Ann, Bo"
  })
}

test "a move can be for today, but not for a day that has passed everywhere" with scenarios {
  play(() => {
    here = open_office()
    here.agree_on("Ann D4")
    scenarios.wait(28h)
    expect here.admin.send(releasing(here.ann, march(1))) fails e
      and e.message == "That day has already passed."
    expect here.admin.send(releasing(here.ann, march(2))) == 1
  })
}

test "nobody can pull a person or a desk out of a released move" with scenarios {
  play(() => {
    here = open_office()
    (admin, ann) = (here.admin, here.ann)
    _ = here.release("Ann D2, Bo D1")

    moving = "Ann is in move 1, which has been released."
    expect withdraw_request(ann) fails e and e.message == moving
    expect ask_for(ann, "D5") fails e and e.message == moving
    expect refuse_for(here.mia, ann) fails e and e.message == moving
    expect seat_at(admin, "Ann", "D5") fails e and e.message == moving
    expect admin.send(Server.sign_offs.cancel(Seen.of(request_of(ann)), "")) fails e
      and e.message == moving
    expect admin.send(Server.desks.clear(Seen.of(find_desk(admin, "D1")))) fails e
      and e.message == moving
    expect admin.send(Server.people.remove(Seen.of(find_person(admin, "Ann")))) fails e
      and e.message == moving

    in_use = "D4 is in use until move 1 has finished."
    expect ask_for(here.cy, "D4") fails e and e.message == in_use
    expect seat_at(admin, "Cy", "D4") fails e and e.message == in_use
    expect admin.send(Server.desks.remove(Seen.of(find_desk(admin, "D4")))) fails e
      and e.message == in_use
  })
}

test "a move that's called off goes back whole, and a new manager then has their say"
    with scenarios {
  play(() => {
    here = open_office()
    here.agree_on("Ann D2, Bo D1")
    here.admin.send(Server.moves.call_off(here.admin.send(releasing(here.ann))))
    expect board(here.ann) == "ready: Ann, Bo"
    expect here.admin.send(releasing(here.ann)) == 2
    change_manager(here.admin, "Ann", "Cy")
    here.admin.send(Server.moves.call_off(2))
    expect request_of(here.ann).stage is :pending and request_of(here.bo).stage is :approved
  })
}

test "a release races a refusal, a withdrawal and another release" with scenarios {
  set_time_limit(2m)
  play(() => {
    here = open_office()
    here.agree_on("Ann D2, Bo D3, Cy D1")
    release_call = releasing(here.ann)
    (bos, cys) = (Seen.of(request_of(here.bo)), Seen.of(request_of(here.cy)))
    simulate(only: [], () => {
      replies = tasks.map_index(4, i => match i {
        0 | 3 => here.admin.post_call(release_call)
        1 => here.mia.post_call(Server.sign_offs.refuse(bos, ""))
        else => here.cy.post_call(Server.requests.withdraw(cys))
      })

      expect replies.map(reply => reply.status() == 200) is [true, false, false, false]
        | [false, false, false, true]
        | [false, true, true, false]
    })
  })
}

test "two swaps race for the last empty desk, and one has to wait" with scenarios {
  set_time_limit(2m)
  play(() => {
    here = open_office()
    seat_at(here.admin, "Mia", "D4")
    change_manager(here.admin, "Mia", "Ann")
    here.agree_on("Ann D2, Bo D1, Cy D4")
    ask_for(here.mia, "D3")
    approve_for(here.ann, here.mia)
    both = [releasing(here.ann), releasing(here.cy)]
    simulate(only: [], () => {
      replies = tasks.map_index(2, i => here.admin.post_call(both[i]))
      expect replies.count(reply => reply.contains("no empty desk")) == 1
    })

    expect here.ann.send(Server.moves.list()).size == 1
  })
}

test "a release is stopped if its temporary desk isn't the one that the planner saw"
    with scenarios, test_tabs {
  play(() => {
    here = open_office()
    here.agree_on("Ann D2, Bo D1")
    tab = here.admin.open_tab("/groups")
    tab.click("Release Ann and Bo")
    expect tab.texts(css(".steps .target")) == ["D4", "D1", "D2"]
    tab.set_network(:late_request(2s))
    tab.click("Release 3 steps")
    ask_for(here.cy, "D4")
    scenarios.wait(15s)
    expect here.ann.send(Server.moves.list()).is_empty()

    tab.set_network(:ok)
    expect tab.texts(css(".steps .target")) == ["D5", "D1", "D2"]
    tab.click("Release 3 steps")
    expect steps_of(here.ann, 1) == "Ann D1>D5, Bo D2>D1, Ann D5>D2"
  })
}

test "whatever happens first, a release saves the steps that were shown, or nothing"
    with scenarios {
  (bos_desk, event) = (each("D1", "D5"), each(0..9))
  play(() => {
    here = open_office()
    here.agree_on("Ann D2, Bo {bos_desk}")
    (shown, call) = (here.ann.send(Server.groups.mine()), releasing(here.ann))
    match event {
      0 => ask_for(here.cy, "D4")
      1 => ask_for(here.mia, "D3")
      2 => seat_at(here.admin, "Cy", "D4")
      3 => seat_at(here.admin, "Ann", "D4")
      4 => add_desks(here.admin, "T1", 1, is_temporary: true)
      5 => here.admin.send(Server.desks.remove(Seen.of(find_desk(here.admin, "D4"))))
      6 => here.admin.send(Server.desks.clear(Seen.of(find_desk(here.admin, "D3"))))
      7 => here.admin.send(Server.people.remove(Seen.of(find_person(here.admin, "Bo"))))
      else => change_manager(here.admin, "Bo", "Cy")
    }

    if here.ann.send(Server.groups.mine()) == shown {
      expect here.ann.send(Server.moves.one(here.admin.send(call))).steps == shown?.steps
    } else {
      expect here.admin.send(call) fails _
      expect here.ann.send(Server.moves.list()).is_empty()
    }
  })
}
