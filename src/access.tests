import calls { Seen }
import server/access_test { Customer }
import server/scenarios { TestClient, anonymous }
import server/two_worlds
import ./account { signed_in }
import ./desks { add_desks, find_desk, seat_at }
import ./groups { Group }
import ./layouts { lay_out }
import ./logins { Account, invited, account_of }
import ./main { play }
import ./office {
  accept_offer, approve_for, ask_for, decline_offer, march, offer_of, offer_to, Office, open_office,
  refuse_for, releasing, request_of, tick, undo, withdraw_offer, withdraw_request,
}
import ./people { add_person, change_manager }
import ./requests
import ./roles { Role }
import ./sign_offs
import ./moves
import ./spreadsheet
import ./offers

// This fails if an employee can see or change what's another's, or use what's only for planners. It
// finds each export by itself.
test "each route keeps users apart" with scenarios {
  set_time_limit(5m)
  access_test.run(play, set_up_users, [
    :shared("/_calls/reset/*"),
    :shared("/_calls/floor/plan"),
    :shared("/_calls/groups/*"),
    :shared("/_calls/moves/list"),
    :shared("/_calls/moves/one"),
    :shared("/_calls/requests/prospect"),
    :shared_input("/_calls/requests/ask", "desk_id"),
  ])
}

// The test above lets a `:shared` route send anything. This one plays a scene twice, changing only
// a secret, and fails if any route then sends an outsider something different.
test "only planners can tell what someone's email address is" with scenarios {
  set_time_limit(5m)
  two_worlds.run(play, worlds => {
    (admin, (bo, _)) = (signed_in("admin"), invited("Bo"))
    ann_id = add_person(admin, "Ann")
    _ = worlds.secretly_either(
      owner: admin,
      outsiders: [bo, anonymous()],
      () => admin.post_call(Server.logins.invite(ann_id, "ann@example.com", :employee)),
      () => admin.post_call(Server.logins.invite(ann_id, "amy@example.com", :employee)),
    )

    // The test can't make these calls up by itself.
    group = Group {
      id: "",
      shape: :single,
      standing: :ready,
      members: [],
      blocker: none,
      steps: [],
    }

    _ = bo.post_call(Server.moves.release(Seen.of(group), march(5)))
    _ = bo.post_call(Server.spreadsheet.load("Name,Email\nCy,ann@example.com"))
    _ = bo.post_call(Server.offers.make(ann_id, ""))
    _ = bo.post_call(Server.layouts.save("Name,Desk", Seen.of([])))
    guess = Seen.of(Account { ..account_of(admin, ann_id).value, email: "ann@example.com" })
    _ = bo.post_call(Server.logins.invite_again(guess))
    _ = bo.post_call(Server.logins.set_role(guess, :employee))
    _ = bo.post_call(Server.logins.set_disabled(guess, false))
    _ = bo.post_call(Server.logins.withdraw(guess))
  })
}

test "a colleague can't tell why someone asked for a desk" with scenarios {
  set_time_limit(5m)
  two_worlds.run(play, worlds => {
    Office { ann, bo, .. } = open_office()
    desk_id = find_desk(ann, "D2").id
    _ = worlds.secretly_either(
      owner: ann,
      outsiders: [bo, anonymous()],
      () => ann.post_call(Server.requests.ask(desk_id, Seen.of(none), "migraines")),
      () => ann.post_call(Server.requests.ask(desk_id, Seen.of(none), "neighbors")),
    )
  })
}

test "a colleague can't tell why a request was refused" with scenarios {
  set_time_limit(5m)
  two_worlds.run(play, worlds => {
    Office { mia, ann, bo, .. } = open_office()
    ask_for(ann, "D2")
    ask_for(bo, "D1")
    seen = Seen.of(request_of(ann))
    _ = worlds.secretly_either(
      owner: mia,
      outsiders: [bo, anonymous()],
      () => mia.post_call(Server.sign_offs.refuse(seen, "probation")),
      () => mia.post_call(Server.sign_offs.refuse(seen, "promotion")),
    )
  })
}

test "a colleague can't tell why an offer was declined" with scenarios {
  set_time_limit(5m)
  two_worlds.run(play, worlds => {
    Office { admin, ann, bo, .. } = open_office()
    offer_to(admin, "Ann", "D4")
    ask_for(bo, "D1")
    seen = Seen.of(offer_of(ann))
    _ = worlds.secretly_either(
      owner: ann,
      outsiders: [bo, anonymous()],
      () => ann.post_call(Server.offers.decline(seen, "migraines")),
      () => ann.post_call(Server.offers.decline(seen, "neighbors")),
    )
  })
}

// This lists what a planner may use, so that a route that's added later is refused too.
const only_for_admins = """
  /_calls/logins/* except /_calls/logins/list /_calls/logins/invite /_calls/logins/withdraw
  /_calls/logins/invite_again /_calls/logins/set_disabled
  """

// This is called for each of two users, on one server.
fn set_up_users(name: Str) -> Customer {
  ((user, _), (signed_out, _), admin) = (invited(name), invited("old-{name}"), signed_in("admin"))
  expect signed_out.post("/_calls/sign_out", "").status() == 204
  ((planner, _), (leaver, leaver_id)) =
    (invited("planner-{name}", :planner), invited("left-{name}", :planner))
  ((manager, _), (report, _)) = (invited("boss-{name}"), invited("report-{name}"))
  change_manager(admin, name, "boss-{name}")
  add_desks(admin, name, 1)
  ask_for(user, name, reason: "the reason of {name}")
  refuse_for(manager, user)
  approve_for(manager, user)
  mover = set_up_mover(name, admin, manager)
  set_up_offers(name, admin, manager, report)
  set_up_invitation(name, admin)
  Customer {
    people: [manager, user, mover, report],
    staff: [copy admin, copy planner],
    staff_only: [
      "/_calls/logins/*", "/_calls/people/*", "/_calls/desks/*", "/_calls/history/*",
      "/_calls/spreadsheet/*", "/_calls/sign_offs/one", "/_calls/sign_offs/cancel",
      "/_calls/moves/release", "/_calls/moves/call_off", "/_calls/offers/make",
      "/_calls/offers/withdraw", "/_calls/offers/list", "/_calls/declines/list",
      "/_calls/layouts/*",
    ],
    refused: [(signed_out, "/_calls/account/me"), (planner, only_for_admins)],
    leavers: [
      (leaver, admin.new_call(Server.logins.set_disabled(account_of(admin, leaver_id), true))),
    ],
  }
}

// Returns someone who is first in a chain that has been released.
fn set_up_mover(name: Str, admin: TestClient, manager: TestClient) -> TestClient {
  ((mover, _), (follower, _)) = (invited("mover-{name}"), invited("follower-{name}"))
  add_desks(admin, "{name}-1", 2)
  seat_at(admin, "mover-{name}", "{name}-1")
  ask_for(mover, "{name}-2")
  ask_for(follower, "{name}-1")
  change_manager(admin, "mover-{name}", "boss-{name}")
  change_manager(admin, "follower-{name}", "boss-{name}")
  approve_for(manager, mover)
  approve_for(manager, follower)

  number = admin.send(releasing(mover))
  tick(mover, 1, number)
  undo(mover, 1, number)
  mover
}

// Leaves the manager, and someone whom they manage, with an offer that they've declined.
fn set_up_offers(name: Str, admin: TestClient, manager: TestClient, report: TestClient) {
  change_manager(admin, "report-{name}", "boss-{name}")
  add_desks(admin, "{name}-3", 1)
  for (role, person) in [("report", report), ("boss", manager)] {
    offer_to(admin, "{role}-{name}", "{name}-3")
    accept_offer(person)
    withdraw_request(person)
    offer_to(admin, "{role}-{name}", "{name}-3")
    withdraw_offer(admin, person)
    lay_out(admin, "{role}-{name},{name}-3")
    decline_offer(person, "the reason of {name}")
  }
}

// The test can't make up the account that these calls have to have seen.
fn set_up_invitation(name: Str, admin: TestClient) {
  id = add_person(admin, "new-{name}")
  admin.send(Server.logins.invite(id, "new-{name}@example.com", :employee))
  for role in Role.all.reversed() {
    admin.send(Server.logins.set_role(account_of(admin, id), role))
  }

  seen = account_of(admin, id)
  admin.send(Server.logins.invite_again(seen))
  admin.send(Server.logins.set_disabled(seen, false))
  admin.send(Server.logins.withdraw(seen))
}
