import tasks
import test_tabs { css }
import server/scenarios { becomes_true, checkpoint, wait }
import ./desks { add_desks, find_desk, seat_at }
import ./history { latest_deeds }
import ./main { play }
import ./notices { news_for }
import ./office {
  accept_offer, approve_for, ask_for, board, cancel_for, decline_offer, offer_of, offer_to, Office,
  open_office, refuse_for, releasing, request_of, steps_for, withdraw_offer, withdraw_request,
}
import ./people { find_person }
import ./sign_offs
import ./groups

test "an offer joins a group and holds its desk, until it's withdrawn" with scenarios {
  play(() => {
    Office { admin, mia, pat, ann, bo, cy, .. } = open_office()
    ask_for(bo, "D1")
    approve_for(mia, bo)
    expect board(pat) == "blocked: Bo"
    wait(10s)
    since = checkpoint()
    offer_to(pat, "Ann", "D4")
    expect board(pat) == "awaiting_answers: Ann, Bo"
    expect pat.send(releasing(bo)) fails e and e.message.contains("answered their offer")

    promised = "D4 is already promised to Ann."
    expect ask_for(cy, "D4") fails e and e.message == promised
    expect offer_to(pat, "Cy", "D4") fails e and e.message == promised
    expect seat_at(pat, "Max", "D4") fails e and e.message == promised
    expect pat.send(Server.desks.remove(Seen.of(find_desk(pat, "D4")))) fails e
      and e.message == promised
    expect ask_for(ann, "D5") fails e and e.message.starts_with("You've been offered a desk.")

    seen = Seen.of(offer_of(ann))
    unanswered = "Ann has been offered a desk, and has to answer that first."
    expect mia.send(Server.sign_offs.approve(seen)) fails e and e.message == unanswered
    expect mia.send(Server.sign_offs.refuse(seen, "")) fails e and e.message == unanswered
    expect pat.send(Server.sign_offs.cancel(seen, "")) fails e and e.message == unanswered
    expect mia.send(Server.sign_offs.list()).map(it => it.asked.request.person.name) == ["Bo"]
    expect mia.send(Server.offers.make(find_person(pat, "Cy").id, find_desk(pat, "D5").id)) fails e
      and e.kind is :forbidden
    expect withdraw_offer(mia, ann) fails e and e.kind is :forbidden

    withdraw_offer(admin, ann)
    expect board(pat) == "blocked: Bo"
    wait(10s)
    expect news_for(since, "ann") == [
      "Pat has offered you D4, which you can accept or decline.",
      "Your offer of D4 has been withdrawn.",
    ]
    expect since.outgoing_calls("MAIL").size == 2
    expect latest_deeds(pat)[..2]
      == ["Admin withdrew the offer of D4 to Ann.", "Pat offered D4 to Ann."]
  })
}

test "a desk is only offered to someone who could ask for it, and has nothing open" with scenarios {
  play(() => {
    Office { mia, pat, ann, bo, .. } = open_office()
    add_desks(pat, "T1", 1, is_temporary: true)
    ask_for(ann, "D4")
    approve_for(mia, ann)
    ask_for(bo, "D1")
    refuse_for(mia, bo)
    offer_to(pat, "Max", "D3")
    refusals: [(Str, Str, Str)] = [
      ("Bo", "D1", "Bo was turned down for D1, and Ann's group is ready to move."),
      ("Ann", "D5", "Ann has already asked for D4."),
      ("Max", "D5", "Max has already been offered D3."),
      ("Cy", "D3", "Cy already sits at D3."),
      ("Cy", "T1", "T1 is a temporary desk, so nobody can have it for good."),
    ]
    for (name, label, why) in refusals {
      expect offer_to(pat, name, label) fails e and e.message == why
    }

    expect pat.send(Server.offers.make("gone", find_desk(pat, "D5").id)) fails e
      and e.message == "That person is no longer on the list."
  })
}

test "an earlier turn-down is left as it was while there's an offer, and after" with scenarios {
  is_canceled = each(false, true)
  play(() => {
    Office { mia, pat, ann, bo, .. } = open_office()
    ask_for(ann, "D4", reason: "Daylight")
    ask_for(bo, "D1")
    mia.send(Server.sign_offs.refuse(Seen.of(request_of(ann)), "Not this year"))
    if is_canceled { cancel_for(pat, ann) }
    before = ann.send(Server.requests.mine()).asked
    expect before?.reason == "Daylight" and (is_canceled or before?.answer == "Not this year")

    offer_to(pat, "Ann", "D5")
    expect board(pat) == "awaiting_answers: Ann, Bo"
    expect approve_for(mia, ann) fails e and e.message.contains("has to answer that first")
    expect withdraw_request(ann) fails e and e.message.contains("has to answer that first")
    expect ann.send(Server.requests.mine()).asked == before

    withdraw_offer(pat, ann)
    expect board(pat) == "stranded: Bo" and ann.send(Server.requests.mine()).asked == before
  })
}

test "removing a person deletes their offer" with scenarios {
  play(() => {
    Office { pat, bo, .. } = open_office()
    offer_to(pat, "Ann", "D4")
    pat.send(Server.people.remove(Seen.of(find_person(pat, "Ann"))))
    expect board(pat) == ""
    ask_for(bo, "D4")
  })
}

test "two offers and a request race for one desk, and just one gets it" with scenarios {
  set_time_limit(2m)
  play(() => {
    Office { admin, pat, cy, .. } = open_office()
    desk_id = find_desk(pat, "D4").id
    rivals = [
      (pat, Server.offers.make(find_person(pat, "Ann").id, desk_id)),
      (admin, Server.offers.make(find_person(pat, "Bo").id, desk_id)),
      (cy, Server.requests.ask(desk_id, Seen.of(none), "")),
    ]
    simulate(only: [], () => {
      replies = tasks.map_index(rivals.size, i => rivals[i].0.post_call(rivals[i].1))
      expect replies.count(reply => reply.contains("is already promised")) == 2
    })

    expect pat.send(Server.groups.list()).size == 1
  })
}

// ## Answering

test "only its person accepts an offer, and then their manager is asked" with scenarios {
  play(() => {
    Office { admin, mia, pat, ann, bo, .. } = open_office()
    ask_for(bo, "D1")
    approve_for(mia, bo)
    wait(10s)
    since = checkpoint()
    offer_to(pat, "Ann", "D4")
    offer = offer_of(ann)
    for other in [pat, mia, admin] {
      expect other.send(Server.offers.accept(Seen.of(offer))) fails e and e.kind is :forbidden
      expect other.send(Server.offers.decline(Seen.of(offer), "")) fails e and e.kind is :forbidden
    }

    wait(10s)
    expect news_for(since, "mia").is_empty()
    accept_offer(ann)
    expect request_of(ann).asked_at == offer.asked_at and board(pat) == "needs_sign_offs: Ann, Bo"
    expect latest_deeds(pat)[0] == "Ann accepted the offer of D4."
    wait(10s)
    expect news_for(since, "mia") == ["Ann has asked for D4, and needs your sign-off."]
    expect pat.send(Server.offers.withdraw(Seen.of(offer))) fails e
      and e.message == "That offer has been answered or withdrawn."

    approve_for(mia, ann)
    expect board(pat) == "ready: Ann, Bo" and steps_for(ann) == "Ann D4, Bo D1"
  })
}

test "accepting replaces a refused request, and its notes" with scenarios {
  play(() => {
    Office { mia, pat, ann, .. } = open_office()
    ask_for(ann, "D4", reason: "Daylight")
    mia.send(Server.sign_offs.refuse(Seen.of(request_of(ann)), "Not this year"))
    offer_to(pat, "Ann", "D4")
    accept_offer(ann)
    asked = ann.send(Server.requests.mine()).asked else panic("she has no request")
    expect asked.request.stage is :pending and (asked.reason, asked.answer) == ("", "")
    expect board(pat) == "needs_sign_offs: Ann"
  })
}

test "an old screen can't answer or withdraw a different offer" with scenarios {
  label = each("D2", "D4")
  play(() => {
    Office { pat, ann, .. } = open_office()
    offer_to(pat, "Ann", "D4")
    seen = Seen.of(offer_of(ann))
    withdraw_offer(pat, ann)
    offer_to(pat, "Ann", label)
    expect ann.send(Server.offers.accept(seen)) fails e and e.code == "changed_elsewhere"
    expect ann.send(Server.offers.decline(seen, "")) fails e and e.code == "changed_elsewhere"
    expect pat.send(Server.offers.withdraw(seen)) fails e and e.code == "changed_elsewhere"
    expect offer_of(ann).to.name == label
  })
}

test "a late offer holds up a ready group until it's declined, which isn't a turn-down"
    with scenarios {
  play(() => {
    Office { mia, pat, ann, cy, .. } = open_office()
    ask_for(ann, "D4")
    approve_for(mia, ann)
    offer_to(pat, "Cy", "D1")
    expect board(pat) == "awaiting_answers: Ann, Cy"
    decline_offer(cy)
    expect board(pat) == "ready: Ann"
    offer_to(pat, "Cy", "D1")
    decline_offer(cy)
    ask_for(cy, "D1")
  })
}

test "a decline strands those behind it, until its person has an open request" with scenarios {
  play(() => {
    Office { pat, max, ann, bo, cy, .. } = open_office()
    for (name, label) in [("Ann", "D4"), ("Bo", "D1"), ("Cy", "D2")] { offer_to(pat, name, label) }

    accept_offer(bo)
    wait(10s)
    since = checkpoint()
    decline_offer(ann, "Too near the door")
    expect board(pat) == "stranded: Bo, Cy"
    expect latest_deeds(pat)[0] == "Ann declined the offer of D4."
    wait(10s)
    expect news_for(since, "pat") == ["Ann has declined your offer of D4."]
    for name in ["bo", "cy"] {
      expect news_for(since, name) == ["Your move is stranded, since Ann has declined an offer."]
    }

    sent = since.outgoing_calls("MAIL")
    expect sent.size == 3 and sent.all(email => not email.body.contains("door"))
    expect latest_deeds(pat).all(deed => not deed.contains("door"))

    ask_for(max, "D4")
    withdraw_request(max)
    accept_offer(cy)
    scenarios.kill()
    scenarios.start([])
    expect board(pat) == "stranded: Bo, Cy"
    offer_to(pat, "Ann", "D5")
    expect board(pat) == "awaiting_answers: Ann, Bo, Cy"
    withdraw_offer(pat, ann)
    expect board(pat) == "stranded: Bo, Cy"
    expect bo.send(Server.groups.mine())?.blocker?.has_declined == true

    offer_to(pat, "Ann", "D5")
    accept_offer(ann)
    withdraw_request(ann)
    expect board(pat) == "blocked: Bo, Cy"
  })
}

test "a withdrawal is told to those whom it strands, and to nobody else behind it" with scenarios {
  was_refused = each(true, false)
  play(() => {
    Office { mia, pat, ann, bo, cy, .. } = open_office()
    if was_refused {
      ask_for(ann, "D4", reason: "a private reason")
      mia.send(Server.sign_offs.refuse(Seen.of(request_of(ann)), "a private answer"))
    }

    offer_to(pat, "Ann", "D5")
    ask_for(bo, "D1")
    ask_for(cy, "D2")
    wait(10s)
    since = checkpoint()
    withdraw_offer(pat, ann)
    wait(10s)
    expect board(pat) == if was_refused { "stranded: Bo, Cy" } else { "blocked: Bo, Cy" }
    expect news_for(since, "ann") == ["Your offer of D5 has been withdrawn."]
    sent = since.outgoing_calls("MAIL")
    expect sent.size == if was_refused { 3 } else { 1 }
    expect sent.all(email => not email.body.contains("private"))
    if not was_refused { return }
    for name in ["bo", "cy"] {
      expect news_for(since, name)
        == ["Your move is stranded, since Ann's offer has been withdrawn."]
    }
  })
}

type Past = nothing | refused | canceled | cleared | declined

// Cy has been refused, so an offer of his D3 strands Ann and Bo before it's withdrawn. D2 is Bo's.
test "whatever came before an offer, its withdrawal is told to just those whom it strands"
    with scenarios {
  set_time_limit(2m)
  (past, label) = (Past.all[each(0..Past.all.size)], each("D2", "D3", "D5"))
  play(() => {
    Office { mia, pat, ann, bo, cy, .. } = open_office()
    ask_for(cy, "D5")
    refuse_for(mia, cy)
    ask_for(bo, "D1")
    if past is :refused | :canceled | :cleared { ask_for(ann, "D4") }
    if past is :refused | :cleared { refuse_for(mia, ann) }
    if past is :canceled { cancel_for(pat, ann) }
    if past is :cleared { withdraw_request(ann) }
    if past is :declined {
      offer_to(pat, "Ann", "D4")
      decline_offer(ann)
    }

    offer_to(pat, "Ann", label)
    expect board(pat).starts_with("stranded") == (label == "D3")
    wait(10s)
    since = checkpoint()
    withdraw_offer(pat, ann)
    wait(10s)
    expect board(pat) == if past is :nothing { "blocked: Bo" } else { "stranded: Bo" }
    times_told = Int(past is not :nothing and label != "D3")
    expect news_for(since, "bo").count(news => news.contains("is stranded")) == times_told
    expect since.outgoing_calls("MAIL").size == 1 + times_told
  })
}

test "a group that a decline has stranded isn't said to have been refused" with scenarios {
  play(() => {
    Office { mia, pat, ann, bo, .. } = open_office()
    offer_to(pat, "Ann", "D4")
    ask_for(bo, "D1")
    approve_for(mia, bo)
    decline_offer(ann)
    expect pat.send(releasing(bo)) fails e and e.message == "This group is stranded."
    expect board(pat) == "stranded: Bo" and latest_deeds(pat)[0] == "Ann declined the offer of D4."
  })
}

test "an answer races a withdrawal, and just one of them happens" with scenarios {
  set_time_limit(2m)
  play(() => {
    Office { pat, ann, .. } = open_office()
    offer_to(pat, "Ann", "D4")
    seen = Seen.of(offer_of(ann))
    rivals = [
      (ann, Server.offers.accept(seen)),
      (ann, Server.offers.decline(seen, "")),
      (pat, Server.offers.withdraw(seen)),
    ]
    simulate(only: [], () => {
      replies = tasks.map_index(rivals.size, i => rivals[i].0.post_call(rivals[i].1))
      expect replies.count(reply => reply.contains("has been answered or withdrawn")) == 2
    })

    [latest, earlier, ..] = latest_deeds(pat) else panic("the history is too short")
    expect earlier == "Pat offered D4 to Ann."
    expect board(pat) == if latest.contains("accepted") { "needs_sign_offs: Ann" } else { "" }
  })
}

// ## Through the page

test "someone finds an offer on My move, beside their refusal, and accepts it"
    with scenarios, test_tabs {
  play(() => {
    Office { mia, pat, ann, bo, .. } = open_office()
    ask_for(ann, "D4", reason: "Daylight")
    refuse_for(mia, ann)
    offer_to(pat, "Bo", "D1")
    offer_to(pat, "Ann", "D5")
    sign_offs = mia.open_tab("/sign-offs")
    expect sign_offs.texts(css(".impact"))
      == ["This can't be changed until Ann has answered an offer."]
    expect sign_offs.is_visible("Nobody is waiting for you.")
      and sign_offs.count(css("article button")) == 0
    expect ann.open_tab("/floor/{find_desk(ann, "D4").id}")
      .is_visible("You've been offered a desk. Accept or decline it on My move first.")

    tab = ann.open_tab("/")
    expect tab.texts(css(".my-offer h2")) == ["Pat has offered you D5"]
    expect tab.texts(css(".my-request .sign-off")) == ["Refused by Mia"]
    expect tab.has_text(css(".note"), "Daylight")
    expect tab.texts(css(".group .badge")) == ["Awaiting answers"]
    expect tab.is_visible("Still to answer an offer: Ann and Bo.")
    tab.click("Accept")
    expect tab.texts(css(".my-request .desk-tag")) == ["D1", "D5"] and tab.count(css(".note")) == 0
    expect tab.texts(css(".group .sign-off")) == ["Offered, no answer yet", "Waiting for Mia"]
    expect offer_of(bo).to.name == "D1"
  })
}

test "the screens say who declined, and show the reason only to those who may read it"
    with scenarios, test_tabs {
  play(() => {
    Office { mia, pat, ann, bo, cy, .. } = open_office()
    ask_for(ann, "D5")
    refuse_for(mia, ann)
    for (name, label) in [("Ann", "D4"), ("Bo", "D1"), ("Cy", "D2")] { offer_to(pat, name, label) }

    accept_offer(bo)
    tab = ann.open_tab("/")
    tab.click("Decline")
    tab.type("Why not?", "Too near the door")
    tab.click("Decline the offer")
    expect tab.texts(css(".declined p"))
      == ["You declined Pat's offer of D4.", "Reason Too near the door"]
    expect mia.open_tab("/sign-offs").texts(css(".declined p"))
      == ["Ann declined Pat's offer of D4.", "Reason Too near the door"]

    for is_cleared in [false, true] {
      if is_cleared { tab.click("Stay where I am") }
      for other in [bo.open_tab("/"), cy.open_tab("/")] {
        expect other.texts(css(".group .badge")) == ["Stranded"]
        expect other.texts(css(".outside .sign-off")) == ["Declined an offer"]
        expect other.is_visible("Ann declined an offer, so D1 stays taken. That strands Bo and Cy.")
        expect not other.screen().contains("door")
      }
    }

    expect tab.is_visible("Bo has asked for your desk. It stays yours unless you choose to move.")
  })
}

test "an Accept that arrives after its offer was replaced is refused" with scenarios, test_tabs {
  play(() => {
    Office { pat, ann, .. } = open_office()
    offer_to(pat, "Ann", "D4")
    tab = ann.open_tab("/")
    tab.set_network(:late_request(5s))
    tab.click("Accept")
    withdraw_offer(pat, ann)
    offer_to(pat, "Ann", "D2")
    tab.set_network(:ok)
    wait(10s)
    expect becomes_true(10s, () => tab.is_visible("Pat has offered you D2"))
    expect board(pat) == "blocked: Ann" and offer_of(ann).to.name == "D2"
  })
}

test "a planner offers a desk from the floor plan, which marks it as an offer"
    with scenarios, test_tabs {
  play(() => {
    Office { pat, ann, bo, .. } = open_office()
    ask_for(bo, "D5")
    tab = pat.open_tab("/floor")
    tab.click(css(".desk-label", text: "D4"))
    tab.type("Offer it to", "Bo")
    tab.click("Offer")
    expect tab.has_text(css("dialog"), "Bo has already asked for D5.")
    tab.type("Offer it to", "Ann")
    tab.click("Offer")
    expect tab.is_visible("It has been offered to Ann, who has yet to answer.")

    plan = bo.open_tab("/floor/{find_desk(bo, "D3").id}")
    expect plan.count(css("[name=offered_to]")) == 0
    plan.click("Close")
    expect plan.texts(css(".desk small"))
      == ["Has an offer of D4", "Asked for D5", "Offered to Ann", "Wanted by Bo"]
    expect plan.texts(css(".legend li"))
      == ["Your desk 1", "May come free 1", "Promised 1", "Offered 1", "Taken 1"]
    accept_offer(ann)
    plan.reload()
    expect plan.texts(css(".desk small"))
      == ["Asked for D4", "Asked for D5", "Wanted by Ann", "Wanted by Bo"]
  })
}

test "a planner offers a desk to whoever holds a group up, and withdraws the offer"
    with scenarios, test_tabs {
  play(() => {
    Office { pat, bo, cy, .. } = open_office()
    ask_for(bo, "D1")
    ask_for(cy, "D2")
    expect bo.open_tab("/groups").count(css(".group button")) == 0
    tab = pat.open_tab("/groups")
    expect tab.texts(css(".group .badge")) == ["Desk still taken"]
    tab.click("Offer Ann a desk")
    tab.type("Desk", "D4 (empty)")
    tab.click("Make the offer")
    expect tab.texts(css(".group .badge")) == ["Awaiting answers"]
    expect tab.texts(css(".group .sign-off"))
      == ["Waiting for Mia", "Waiting for Mia", "Offered, no answer yet"]
    expect tab.texts(css(".stats dt"))[..3]
      == ["People asking", "Unanswered offers", "Sign-offs to come"]
    expect tab.texts(css(".stats dd")) == ["2", "1", "2", "0", "0"]

    tab.click("Cancel or withdraw")
    tab.click("Withdraw Ann's offer")
    tab.click("Withdraw it")
    expect tab.texts(css(".group .badge")) == ["Desk still taken"] and tab.count(css("dialog")) == 0
  })
}

test "a planner lists the unanswered offers and the declined ones" with scenarios, test_tabs {
  play(() => {
    Office { mia, pat, ann, bo, .. } = open_office()
    tab = pat.open_tab("/")
    tab.click("Offers")
    expect tab.is_visible("No offer is waiting for an answer.")
    expect tab.is_visible("There are no declined offers.")
    for (name, label) in [("Max", "D3"), ("Ann", "D4"), ("Bo", "D1"), ("Cy", "D2")] {
      offer_to(pat, name, label)
    }

    accept_offer(bo)
    decline_offer(ann, "Too near the door")
    tab.reload()
    expect tab.texts(css(".unanswered td:nth-child(-n+4)"))
      == ["Max", "", "D3", "Pat", "Cy", "D3", "D2", "Pat"]
    expect tab.texts(css(".declines td:nth-child(-n+3)")) == ["Ann", "D4", "Pat"]
    expect tab.texts(css("td.reason")) == ["Too near the door"]
    tab.click("Withdraw Max's offer")
    tab.click("Withdraw it")
    expect tab.texts(css(".unanswered td:first-child")) == ["Cy"]
    expect mia.send(Server.offers.list()) fails e and e.kind is :forbidden
  })
}
