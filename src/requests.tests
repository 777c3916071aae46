import tasks
import test_tabs { css }
import server/scenarios { becomes_true }
import ./desks { add_desks, find_desk, seat_at }
import ./main { play }
import ./office { ask_for, Office, open_office, request_of, withdraw_request }

test "someone asks for a desk, changes their mind, and withdraws" with scenarios, test_tabs {
  play(() => {
    tab = open_office().ann.open_tab("/")
    expect tab.is_visible("You sit at D1. Mia signs off on your moves.")
    tab.click("Choose a desk")
    tab.click(css(".desk-label", text: "D4"))
    tab.type("Why this desk?", "It's quieter")
    tab.click("Ask for D4")
    expect tab.texts(css(".my-request .desk-tag")) == ["D1", "D4"]
    expect tab.texts(css(".my-request .sign-off")) == ["Waiting for Mia"]
    expect tab.has_text(css(".note"), "It's quieter")

    tab.click("Choose another desk")
    expect tab.texts(css(".legend li")) == ["Your desk 1", "Free 1", "Promised 1", "Taken 2"]
    expect tab.texts(css(".desk small")) == ["Asked for D4", "Wanted by Ann"]
    tab.click(css(".desk-label", text: "D5"))
    expect tab.is_visible("This replaces your request for D4, and needs a sign-off of its own.")
    tab.click("Ask for D5")
    expect tab.texts(css(".my-request .desk-tag")) == ["D1", "D5"] and tab.count(css(".note")) == 0

    tab.click("Withdraw")
    tab.click("Withdraw it")
    expect tab.is_visible("Want a different desk?")
  })
}

test "a desk is promised to one person, until they let it go" with scenarios {
  play(() => {
    Office { admin, ann, bo, .. } = open_office()
    ask_for(ann, "D4")
    refusal = "D4 is already promised to Ann."
    expect ask_for(bo, "D4") fails e and e.message == refusal
    expect seat_at(admin, "Bo", "D4") fails e and e.message == refusal
    expect admin.send(Server.desks.remove(Seen.of(find_desk(admin, "D4")))) fails e
      and e.message == refusal
    withdraw_request(ann)
    ask_for(bo, "D4")
  })
}

test "nobody can ask for their own desk, a temporary one, or one that isn't there" with scenarios {
  play(() => {
    Office { admin, ann, .. } = open_office()
    add_desks(admin, "T1", 1, is_temporary: true)
    expect ask_for(ann, "D1") fails e and e.message == "Ann already sits at D1."
    expect ask_for(ann, "T1") fails e and e.message.contains("is a temporary desk")
    expect ann.send(Server.requests.ask("gone", Seen.of(none), "")) fails e
      and e.message == "That desk has been removed."
  })
}

test "a request isn't thrown away by an old tab, or by someone else" with scenarios {
  play(() => {
    Office { ann, bo, .. } = open_office()
    ask_for(ann, "D4")
    expect ann.send(Server.requests.ask(find_desk(ann, "D5").id, Seen.of(none), "")) fails e
      and e.code == "changed_elsewhere"
    expect bo.send(Server.requests.withdraw(Seen.of(request_of(ann)))) fails e
      and e.kind is :forbidden
    expect request_of(ann).to.name == "D4"
  })
}

test "four people race for one desk, and just one gets it" with scenarios {
  set_time_limit(2m)
  play(() => {
    Office { mia, ann, bo, cy, .. } = open_office()
    asking = Server.requests.ask(find_desk(ann, "D4").id, Seen.of(none), "")
    rivals = [mia, ann, bo, cy]
    simulate(only: [], () => {
      replies = tasks.map_index(rivals.size, i => rivals[i].post_call(asking))
      expect replies.count(reply => reply.contains("is already promised")) == 3
    })

    expect rivals.count(rival => rival.send(Server.requests.mine()).asked is not none) == 1
  })
}

test "of two people who both see a desk as free, the slower is told who has it"
    with scenarios, test_tabs {
  play(() => {
    Office { ann, bo, .. } = open_office()
    tab = bo.open_tab("/floor/{find_desk(bo, "D4").id}")
    tab.set_network(:late_request(2s))
    tab.click("Ask for D4")
    ask_for(ann, "D4")
    expect becomes_true(5s, () => tab.has_text(css("body"), "D4 is already promised to Ann."))
    expect bo.send(Server.requests.mine()).asked is none
  })
}
