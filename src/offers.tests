import tasks
import server/scenarios { checkpoint, wait }
import ./desks { add_desks, find_desk, seat_at }
import ./history { latest_deeds }
import ./main { play }
import ./notices { news_for }
import ./office {
  approve_for, ask_for, board, cancel_for, offer_of, offer_to, open_planned_office, PlannedOffice,
  refuse_for, releasing, request_of, withdraw_offer, withdraw_request,
}
import ./people { find_person }
import ./sign_offs
import ./groups

test "an offer joins a group and holds its desk, until it's withdrawn" with scenarios {
  play(() => {
    PlannedOffice { admin, mia, pat, ann, bo, cy, .. } = open_planned_office()
    ask_for(bo, "D1")
    approve_for(mia, bo)
    expect board(pat) == "blocked: Bo"
    wait(10s)
    since = checkpoint()
    offer_to(pat, "Ann", "D4")
    expect board(pat) == "awaiting_answers: Ann, Bo"
    expect pat.send(releasing(bo)) fails e and e.message.contains("answered their offer")

    promised = "D4 is already promised to Ann."
    expect ask_for(cy, "D4") fails e and e.message == promised
    expect offer_to(pat, "Cy", "D4") fails e and e.message == promised
    expect seat_at(pat, "Max", "D4") fails e and e.message == promised
    expect pat.send(Server.desks.remove(Seen.of(find_desk(pat, "D4")))) fails e
      and e.message == promised
    expect ask_for(ann, "D5") fails e and e.message.starts_with("You've been offered a desk.")

    seen = Seen.of(offer_of(ann))
    unanswered = "Ann has been offered a desk, and has to answer that first."
    expect mia.send(Server.sign_offs.approve(seen)) fails e and e.message == unanswered
    expect mia.send(Server.sign_offs.refuse(seen, "")) fails e and e.message == unanswered
    expect pat.send(Server.sign_offs.cancel(seen, "")) fails e and e.message == unanswered
    expect mia.send(Server.sign_offs.list()).map(it => it.asked.request.person.name) == ["Bo"]
    expect mia.send(Server.offers.make(find_person(pat, "Cy").id, find_desk(pat, "D5").id)) fails e
      and e.kind is :forbidden
    expect withdraw_offer(mia, ann) fails e and e.kind is :forbidden

    withdraw_offer(admin, ann)
    expect board(pat) == "blocked: Bo"
    wait(10s)
    expect news_for(since, "ann") == [
      "Pat has offered you D4, which you can accept or decline.",
      "Your offer of D4 has been withdrawn.",
    ]
    expect since.outgoing_calls("MAIL").size == 2
    expect latest_deeds(pat)[..2]
      == ["Admin withdrew the offer of D4 to Ann.", "Pat offered D4 to Ann."]
  })
}

test "a desk is only offered to someone who could ask for it, and has nothing open" with scenarios {
  play(() => {
    PlannedOffice { mia, pat, ann, bo, .. } = open_planned_office()
    add_desks(pat, "T1", 1, is_temporary: true)
    ask_for(ann, "D4")
    approve_for(mia, ann)
    ask_for(bo, "D1")
    refuse_for(mia, bo)
    offer_to(pat, "Max", "D3")
    refusals: [(Str, Str, Str)] = [
      ("Bo", "D1", "Bo was turned down for D1, and Ann's group is ready to move."),
      ("Ann", "D5", "Ann has already asked for D4."),
      ("Max", "D5", "Max has already been offered D3."),
      ("Cy", "D3", "Cy already sits at D3."),
      ("Cy", "T1", "T1 is a temporary desk, so nobody can have it for good."),
    ]
    for (name, label, why) in refusals {
      expect offer_to(pat, name, label) fails e and e.message == why
    }

    expect pat.send(Server.offers.make("gone", find_desk(pat, "D5").id)) fails e
      and e.message == "That person is no longer on the list."
  })
}

test "an earlier turn-down is left as it was while there's an offer, and after" with scenarios {
  is_canceled = each(false, true)
  play(() => {
    PlannedOffice { mia, pat, ann, bo, .. } = open_planned_office()
    ask_for(ann, "D4", reason: "Daylight")
    ask_for(bo, "D1")
    mia.send(Server.sign_offs.refuse(Seen.of(request_of(ann)), "Not this year"))
    if is_canceled { cancel_for(pat, ann) }
    before = ann.send(Server.requests.mine()).asked
    expect before?.reason == "Daylight" and (is_canceled or before?.answer == "Not this year")

    offer_to(pat, "Ann", "D5")
    expect board(pat) == "awaiting_answers: Ann, Bo"
    expect approve_for(mia, ann) fails e and e.message.contains("has to answer that first")
    expect withdraw_request(ann) fails e and e.message.contains("has to answer that first")
    expect ann.send(Server.requests.mine()).asked == before

    withdraw_offer(pat, ann)
    expect board(pat) == "stranded: Bo" and ann.send(Server.requests.mine()).asked == before
  })
}

test "removing a person deletes their offer" with scenarios {
  play(() => {
    PlannedOffice { pat, bo, .. } = open_planned_office()
    offer_to(pat, "Ann", "D4")
    pat.send(Server.people.remove(Seen.of(find_person(pat, "Ann"))))
    expect board(pat) == ""
    ask_for(bo, "D4")
  })
}

test "two offers and a request race for one desk, and just one gets it" with scenarios {
  set_time_limit(2m)
  play(() => {
    PlannedOffice { admin, pat, cy, .. } = open_planned_office()
    desk_id = find_desk(pat, "D4").id
    rivals = [
      (pat, Server.offers.make(find_person(pat, "Ann").id, desk_id)),
      (admin, Server.offers.make(find_person(pat, "Bo").id, desk_id)),
      (cy, Server.requests.ask(desk_id, Seen.of(none), "")),
    ]
    simulate(only: [], () => {
      replies = tasks.map_index(rivals.size, i => rivals[i].0.post_call(rivals[i].1))
      expect replies.count(reply => reply.contains("is already promised")) == 2
    })

    expect pat.send(Server.groups.list()).size == 1
  })
}
