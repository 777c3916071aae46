// Who is told that they're stranded, and what their screens blame it on.
import test_tabs { css }
import server/scenarios { checkpoint, wait }
import ./main { play }
import ./notices { news_for }
import ./office {
  ask_for, board, cancel_for, decline_offer, offer_to, Office, open_office, refuse_for,
  withdraw_request,
}

test "nobody is emailed that a new request has stranded them" with scenarios, test_tabs {
  play(() => {
    Office { mia, ann, bo, cy, .. } = open_office()
    ask_for(ann, "D4")
    refuse_for(mia, ann)
    ask_for(cy, "D2")
    expect cy.open_tab("/").texts(css(".group .badge")) == ["Desk still taken"]
    wait(10s)
    since = checkpoint()
    ask_for(bo, "D1")
    wait(10s)
    expect board(cy) == "stranded: Bo, Cy" and since.outgoing_calls("MAIL").size == 1
    expect news_for(since, "mia") == ["Bo has asked for D1, and needs your sign-off."]
  })
}

test "a turn-down is emailed to everyone behind it, even if they were stranded already"
    with scenarios {
  play(() => {
    Office { mia, pat, ann, bo, cy, .. } = open_office()
    for (person, label) in [(ann, "D4"), (bo, "D1"), (cy, "D2")] { ask_for(person, label) }

    since = checkpoint()
    refuse_for(mia, ann)
    cancel_for(pat, bo)
    wait(10s)
    behind_ann = "Your move is stranded, since Ann's has been turned down."
    expect news_for(since, "bo") == [behind_ann, "Your request for D1 has been turned down."]
    expect news_for(since, "cy")
      == [behind_ann, "Your move is stranded, since Bo's has been turned down."]
  })
}

test "a decline is still to blame after an earlier refusal is cleared, but not for a new request"
    with scenarios, test_tabs {
  play(() => {
    Office { mia, pat, ann, bo, .. } = open_office()
    ask_for(ann, "D4")
    ask_for(bo, "D1")
    refuse_for(mia, ann)
    offer_to(pat, "Ann", "D5")
    decline_offer(ann)
    ann.open_tab("/").click("Stay where I am")
    tab = bo.open_tab("/")
    expect tab.texts(css(".group .badge")) == ["Stranded"]
    expect tab.is_visible("Ann declined an offer, so D1 stays taken. That strands Bo.")

    withdraw_request(bo)
    ask_for(bo, "D1")
    tab.reload()
    expect tab.texts(css(".group .badge")) == ["Desk still taken"]
    expect not tab.screen().lower_ascii().contains("decline")
  })
}
