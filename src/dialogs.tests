// A dialog stays about what it was opened for, or closes, whatever other people do meanwhile.
import test_tabs { BrowserTab, css }
import server/scenarios { wait }
import ./main { play }
import ./office {
  approve_for, ask_for, decline_offer, offer_to, open_planned_office, PlannedOffice, request_of,
  withdraw_request,
}
import ./offers

// Lets the page catch up, and returns the title of each dialog that's open.
fn dialogs_in(tab: BrowserTab) -> List<Text> {
  wait(3s)
  tab.texts(css("dialog[open] h2"))
}

test "a dialog for withdrawing one offer doesn't come back for the next" with scenarios, test_tabs {
  play(() => {
    PlannedOffice { admin, pat, cy, .. } = open_planned_office()
    offer_to(pat, "Cy", "D5")
    tab = pat.open_tab("/offers")
    tab.click("Withdraw Cy's offer")
    expect dialogs_in(tab) == ["Withdraw the offer of D5 to Cy?"]
    decline_offer(cy)
    expect dialogs_in(tab) == []
    offer_to(admin, "Cy", "D5")
    expect dialogs_in(tab) == []
    expect tab.texts(css(".unanswered td:nth-child(-n+4)")) == ["Cy", "D3", "D5", "Admin"]

    tab.click("Withdraw Cy's offer")
    tab.click("Withdraw it")
    expect pat.send(Server.offers.list()).is_empty()
  })
}

test "a dialog for canceling one request doesn't come back for the next" with scenarios, test_tabs {
  play(() => {
    PlannedOffice { mia, pat, ann, bo, .. } = open_planned_office()
    ask_for(ann, "D4")
    approve_for(mia, ann)
    ask_for(bo, "D1")
    tab = pat.open_tab("/groups")
    tab.click("Cancel a request")
    tab.click("Cancel Bo's request")
    expect dialogs_in(tab) == ["Cancel Bo's request for D1?"]
    withdraw_request(bo)
    expect dialogs_in(tab) == []
    ask_for(bo, "D1")
    expect dialogs_in(tab) == []
    expect tab.is_visible("Still to be signed off: Bo.") and request_of(bo).stage is :pending
  })
}

test "an offer for one person doesn't turn into one for another" with scenarios, test_tabs {
  play(() => {
    PlannedOffice { pat, ann, .. } = open_planned_office()
    ask_for(ann, "D2")
    tab = pat.open_tab("/groups")
    tab.click("Offer Bo a desk")
    expect dialogs_in(tab) == ["An offer for Bo"]
    ask_for(ann, "D3")
    expect dialogs_in(tab) == []
    expect tab.is_visible("Offer Cy a desk")
    ask_for(ann, "D2")
    expect dialogs_in(tab) == []
  })
}
