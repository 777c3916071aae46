// A dialog stays about what it was opened for, or closes, whatever other people do meanwhile.
import calls { Seen }
import random
import test_tabs { BrowserTab, css, role }
import server/scenarios { TestClient, wait }
import ./desks { add_desks, find_desk, seat_at }
import ./history { latest_deeds }
import ./main { play }
import ./moves
import ./office {
  accept_offer, approve_for, ask_for, decline_offer, offer_to, Office, open_office, refuse_for,
  releasing, request_of, withdraw_offer, withdraw_request,
}
import ./offers
import ./people { add_person, find_person }
import ./requests
import ./groups

// Lets the page catch up, and returns the title of each dialog that's open.
fn dialogs_in(tab: BrowserTab) -> List<Text> {
  wait(3s)
  tab.texts(css("dialog[open] h2"))
}

test "a dialog for withdrawing one offer doesn't come back for the next" with scenarios, test_tabs {
  play(() => {
    Office { admin, pat, cy, .. } = open_office()
    offer_to(pat, "Cy", "D5")
    tab = pat.open_tab("/offers")
    tab.click("Withdraw Cy's offer")
    expect dialogs_in(tab) == ["Withdraw the offer of D5 to Cy?"]
    decline_offer(cy)
    expect dialogs_in(tab) == []
    offer_to(admin, "Cy", "D5")
    expect dialogs_in(tab) == []
    expect tab.texts(css(".unanswered td:nth-child(-n+4)")) == ["Cy", "D3", "D5", "Admin"]

    tab.click("Withdraw Cy's offer")
    tab.click("Withdraw it")
    expect pat.send(Server.offers.list()).is_empty()
  })
}

test "a dialog for canceling one request doesn't come back for the next" with scenarios, test_tabs {
  play(() => {
    Office { mia, pat, ann, bo, .. } = open_office()
    ask_for(ann, "D4")
    approve_for(mia, ann)
    ask_for(bo, "D1")
    tab = pat.open_tab("/groups")
    tab.click("Cancel a request")
    tab.click("Cancel Bo's request")
    expect dialogs_in(tab) == ["Cancel Bo's request for D1?"]
    withdraw_request(bo)
    expect dialogs_in(tab) == []
    ask_for(bo, "D1")
    expect dialogs_in(tab) == []
    expect tab.is_visible("Still to be signed off: Bo.") and request_of(bo).stage is :pending
  })
}

test "an offer for one person doesn't turn into one for another" with scenarios, test_tabs {
  play(() => {
    Office { pat, ann, .. } = open_office()
    ask_for(ann, "D2")
    tab = pat.open_tab("/groups")
    tab.click("Offer Bo a desk")
    expect dialogs_in(tab) == ["An offer for Bo"]
    ask_for(ann, "D3")
    expect dialogs_in(tab) == []
    expect tab.is_visible("Offer Cy a desk")
    ask_for(ann, "D2")
    expect dialogs_in(tab) == []
  })
}

test "a dialog that a refusal has closed stays closed when that's reversed"
    with scenarios, test_tabs {
  play(() => {
    Office { mia, pat, ann, bo, .. } = open_office()
    ask_for(ann, "D4")
    ask_for(bo, "D1")
    tab = pat.open_tab("/groups")
    tab.click("Cancel a request")
    tab.click("Cancel Bo's request")
    approve_for(mia, bo)
    expect dialogs_in(tab) == ["Cancel Bo's request for D1?"]
    refuse_for(mia, bo)
    expect dialogs_in(tab) == []
    approve_for(mia, bo)
    expect dialogs_in(tab) == [] and tab.texts(css(".group h2")) == ["Chain of 2"]
  })
}

// Keying a card by its request would close its dialog too, but would lose this.
test "the first press on a card is stopped if another request or offer has taken its place"
    with scenarios, test_tabs {
  play(() => {
    Office { mia, pat, ann, bo, .. } = open_office()
    ask_for(ann, "D4")
    offer_to(pat, "Bo", "D3")
    (mias, bos) = (mia.open_tab("/sign-offs"), bo.open_tab("/"))
    bos.hide()
    ask_for(ann, "D5")
    withdraw_offer(pat, bo)
    offer_to(pat, "Bo", "D4")
    bos.show()
    wait(3s)
    mias.click("Approve Ann")
    bos.click("Accept")
    expect latest_deeds(pat)[0] == "Pat offered D4 to Bo."
  })
}

// ## Every dialog about a request, an offer or a group

// Each of these is about Bo.
table Dialog            | path: Str    | opener: Str           | confirmer: Str {
  withdrawing_on_offers | "/offers"    | "Withdraw Bo's offer" | "Withdraw it"
  withdrawing_on_groups | "/groups"    | "Withdraw Bo's offer" | "Withdraw it"
  declining             | "/"          | "Decline"             | "Decline the offer"
  canceling             | "/groups"    | "Cancel Bo's request" | "Cancel the request"
  refusing              | "/sign-offs" | "Refuse Bo"           | "Refuse the move"
  withdrawing_own       | "/"          | "Withdraw"            | "Withdraw it"
  release               | "/groups"    | "Release Bo"          | "Release 1 step"
  offering              | "/groups"    | "Offer Bo a desk"     | "Make the offer"
}

// Leaves the office with just what this dialog needs, which is new even if it looks the same.
fn Dialog.prepare(self, here: Office, label: Str) {
  Office { mia, pat, ann, bo, .. } = here
  for move in pat.send(Server.moves.list()) { pat.send(Server.moves.call_off(move.number)) }

  for person in [ann, bo] {
    if person.send(Server.requests.mine()).offer is not none { withdraw_offer(pat, person) }
    if person.send(Server.requests.mine()).asked is not none { withdraw_request(person) }
  }

  match self {
    :withdrawing_on_offers | :withdrawing_on_groups | :declining => offer_to(pat, "Bo", label)
    :offering => ask_for(ann, "D2")
    else => ask_for(bo, label)
  }

  if self is :release { approve_for(mia, bo) }
}

fn Dialog.user(self, here: Office) -> TestClient {
  match self {
    :declining | :withdrawing_own => here.bo
    :refusing => here.mia
    else => here.pat
  }
}

fn Dialog.open_in(self, tab: BrowserTab) {
  if self is :withdrawing_on_groups { tab.click("Cancel or withdraw") }
  if self is :canceling { tab.click("Cancel a request") }
  tab.click(@opener)
  if self is :offering { tab.type("Desk", "D1 (Ann)") }
}

type Change = start_over | ask | withdraw | answer | approve | refuse | ann_asks

// Returns whether that ended the request or the offer that Bo had.
fn Change.make(self, here: Office, dialog: Dialog, edit dice: random.Rng) -> Bool {
  Office { mia, pat, ann, bo, .. } = here
  (label, place) = (["D4", "D5"][dice.below(2)], bo.send(Server.requests.mine()))
  (has_offer, stage) = (place.offer is not none, place.asked?.request.stage)
  match self {
    :start_over => dialog.prepare(here, label)
    :ask if not has_offer and place.asked?.request.to.name != label => ask_for(bo, label)
    :withdraw if has_offer => withdraw_offer(pat, bo)
    :withdraw if stage is not none => withdraw_request(bo)
    :answer if has_offer => if dice.below(2) == 0 { accept_offer(bo) } else { decline_offer(bo) }
    :approve if stage is some(:pending | :refused) => approve_for(mia, bo)
    :refuse if stage is some(:pending | :approved) => refuse_for(mia, bo)
    :ann_asks => {
      if ann.send(Server.requests.mine()).asked is not none { withdraw_request(ann) }
      ask_for(ann, ["D2", "D3"][dice.below(2)])
      approve_for(mia, ann)
    }
    else => return false
  }

  self is :start_over | :ask | :withdraw | :answer
}

test "a dialog never reopens, changes its subject, or acts on what has replaced it"
    with scenarios, test_tabs {
  set_time_limit(5m)
  dialog = Dialog.all[each(0..Dialog.all.size)]
  play(() => {
    here = open_office()
    var dice = random.new(Int(dialog))
    for _ in 0..20 {
      dialog.prepare(here, "D5")
      tab = dialog.user(here).open_tab(dialog.path)
      dialog.open_in(tab)
      var showing = dialogs_in(tab), is_replaced = false
      expect showing.size == 1

      // A hidden tab misses the changes in between.
      for _ in 0..=dice.below(3) {
        tab.hide()
        for _ in 0..=dice.below(2) {
          change = Change.all[dice.below(Change.all.size)]
          if change.make(here, dialog, edit dice) { is_replaced = true }
        }

        tab.show()
        now = dialogs_in(tab)
        expect now == showing or now == []
        showing = now
      }

      is_another_thing = match dialog {
        :offering => false
        :release => is_replaced or here.bo.send(Server.groups.mine())?.members.size != 1
        else => is_replaced
      }

      if is_another_thing {
        expect dialog is not :release or showing == []  // Its button counts the steps.
        expect_nothing_done(here, tab, dialog.confirmer)
      }

      tab.close()
    }
  })
}

// The page stops the first press after a change, so this makes a second too.
fn expect_nothing_done(here: Office, tab: BrowserTab, confirmer: Str) {
  deeds = latest_deeds(here.pat)
  for _ in 0..2 {
    wait(3s)
    if tab.is_visible(role(:button, confirmer)) { tab.click(role(:button, confirmer)) }
  }

  wait(3s)
  expect latest_deeds(here.pat) == deeds
}

test "a dialog stays open through a change to something else, and then acts"
    with scenarios, test_tabs {
  dialog = Dialog.all[each(0..Dialog.all.size)]
  play(() => {
    here = open_office()
    dialog.prepare(here, "D5")
    tab = dialog.user(here).open_tab(dialog.path)
    dialog.open_in(tab)
    ask_for(here.cy, "D4")
    expect dialogs_in(tab).size == 1
    tab.click(dialog.confirmer)
    expect dialogs_in(tab) == [] and latest_deeds(here.pat)[1] == "Cy asked for D4."
  })
}

// ## The questions about a desk, a person or a move

test "a question isn't applied to a desk, a person or a move that took its subject's place"
    with scenarios, test_tabs {
  (opener, confirmer) = each(
    ("Remove this desk", "Remove"),
    ("Mark as empty", "It's empty"),
    ("Remove from the list", "Remove"),
    ("Call off", "Call it off"),
  )
  is_hidden = each(false, true)
  play(() => {
    here = open_office()
    Office { admin, mia, pat, ann, .. } = here
    ask_for(ann, "D4")
    approve_for(mia, ann)
    number = admin.send(releasing(ann))
    tab = pat.open_tab(match opener {
      "Remove this desk" => "/floor/{find_desk(pat, "D5").id}"
      "Mark as empty" => "/floor/{find_desk(pat, "D2").id}"
      "Remove from the list" => "/people/{find_person(pat, "Bo").id}"
      else => "/moves/{number}"
    })

    tab.click(opener)
    expect tab.is_visible(confirmer)
    if is_hidden { tab.hide() }
    admin.send(Server.desks.remove(Seen.of(find_desk(admin, "D5"))))
    admin.send(Server.people.remove(Seen.of(find_person(admin, "Bo"))))
    admin.send(Server.moves.call_off(number))
    wait(3s)
    add_desks(admin, "D5", 1)
    _ = add_person(admin, "Bo")
    seat_at(admin, "Bo", "D2")
    _ = admin.send(releasing(ann))
    if is_hidden { tab.show() }
    expect_nothing_done(here, tab, confirmer)
  })
}
