// These tests break each rule on purpose. The mutations never do, so nothing else would notice if a
// rule were weakened or removed.
import time
import server/private_rows { Private }
import server/saved_state
import ./start_check
import ./steps { Step }
import ./roles { Role }
import ./state { Decision, Decline, Desk, Event, Move, Offer, PastRequest, Person, Request, Status }

// Max manages Ann. Each person's account has the same id as they do.
fn office() -> State {
  var db = State {}
  db.people.insert("max", Person { name: "Max", account_id: "max" })
  db.people.insert("ann", Person { name: "Ann", manager_id: "max", account_id: "ann" })
  db.desks.insert("1", Desk { label: "1", area: "North", occupant_id: "ann" })
  db.desks.insert("2", Desk { label: "2", area: "North", occupant_id: "max" })
  db.desks.insert("3", Desk { label: "3", area: "North" })
  db
}

table role_of(user_id: Str) -> Role {
  "admin" => :admin
  "pat"   => :planner
  else    => :employee
}

// Returns the rule that stops this user from making an edit, if any does.
fn broken_by(user_id: Str, before: State, make_edit: fn(edit State)) -> Text? {
  var after = copy before
  var tx = saved_state.fake_tx(user_id, Moment.epoch(), role_of(user_id).rank())
  make_edit(edit after)
  saved_state.run_rules(before, after, edit tx)
  tx.broken_rule.map(rule => "{rule.text()}")
}

fn set_manager(edit db: State, id: Str, manager_id: Text?) {
  _ = db.people.update(id, person => { person.manager_id = manager_id })
}

test "only a planner changes the list of people" {
  newcomer = Person { name: "Bo", manager_id: "max" }
  expect broken_by("pat", office(), db => db.people.insert("bo", newcomer)) is none
  rule = "only a planner changes the lists of people and desks"
  expect broken_by("ann", office(), db => db.people.insert("bo", newcomer)) == rule
  expect broken_by("ann", office(), db => set_manager(edit db, "max", "ann")) == rule
}

test "only an admin names, changes or removes the manager of someone who is listed" {
  (id, manager_id) = each(("max", some(Text("ann"))), ("ann", some(Text("pat"))), ("ann", none))
  expect broken_by("admin", office(), db => set_manager(edit db, id, manager_id)) is none
  expect broken_by("pat", office(), db => set_manager(edit db, id, manager_id))
    == "only an admin changes who manages someone who is listed"
}

test "nobody is their own manager" {
  expect broken_by("admin", office(), db => set_manager(edit db, "ann", "ann"))
    == "nobody is their own manager"
}

test "only a planner changes the list of desks" {
  expect broken_by("pat", office(), db => db.desks.remove("3")) is none
  expect broken_by("ann", office(), db => db.desks.remove("3"))
    == "only a planner changes the lists of people and desks"
}

fn by(person_id: Str) -> Decision { Decision { by: person_id, at: Moment.epoch() } }

fn put_request(edit db: State, person_id: Str, desk_id: Str, status: Status = :pending) {
  db.requests.put(person_id, Request { desk_id, asked_at: Moment.epoch(), status })
}

// Ann has asked for desk 3.
fn with_request(status: Status) -> State {
  var db = office()
  put_request(edit db, "ann", "3", status)
  db
}

test "two people are never promised the same desk" {
  expect broken_by("max", with_request(:refused(by("max"))), db => put_request(edit db, "max", "3"))
    is none
  before = with_request(each(Status.pending, Status.approved(by("max"))))
  expect broken_by("max", before, db => put_request(edit db, "max", "3"))
    == "two people are never promised the same desk"
}

test "nobody asks or withdraws for someone else" {
  (before, rule) = (with_request(:pending), "nobody asks for someone else")
  expect broken_by("ann", before, db => put_request(edit db, "ann", "2")) is none
  expect broken_by(each("max", "pat"), before, db => put_request(edit db, "ann", "2")) == rule
  expect broken_by(each("max", "pat"), before, db => db.requests.remove("ann"))
    == "nobody withdraws for someone else"
}

test "only a person's manager approves or refuses" {
  (before, rule) = (with_request(:pending), "only a person's manager approves or refuses")
  status = each(Status.approved(by("max")), Status.refused(by("max")))
  expect broken_by("max", before, db => put_request(edit db, "ann", "3", status)) is none
  expect broken_by(each("ann", "pat"), before, db => put_request(edit db, "ann", "3", status))
    == rule
  expect broken_by("ann", before, db => put_request(edit db, "ann", "3", :approved(by("ann"))))
    == rule
  expect broken_by("ann", with_request(status), db => put_request(edit db, "ann", "2", status))
    == rule
}

test "only a planner cancels a request" {
  before = with_request(:approved(by("max")))
  expect broken_by("pat", before, db => put_request(edit db, "ann", "3", :canceled(by("pat"))))
    is none
  expect broken_by(
    each("ann", "max"),
    before,
    db => put_request(edit db, "ann", "3", :canceled(by("pat"))),
  ) == "only a planner cancels a request"
}

test "a decision is only wiped by asking again, or by a new manager" {
  status = each(Status.approved(by("max")), Status.refused(by("max")), Status.canceled(by("pat")))
  before = with_request(status)
  expect broken_by("ann", before, db => put_request(edit db, "ann", "3")) is none
  expect broken_by(each("max", "pat"), before, db => put_request(edit db, "ann", "3"))
    == "nobody else reopens a request"

  with_new_manager = broken_by("admin", before, db => {
    set_manager(edit db, "ann", "pat")
    put_request(edit db, "ann", "3")
  })

  expect (with_new_manager is none) == (status is :approved(_))
}

test "a manager doesn't reverse a cancellation" {
  before = with_request(:canceled(by("pat")))
  status = each(Status.approved(by("max")), Status.refused(by("max")))
  expect broken_by("max", before, db => put_request(edit db, "ann", "3", status))
    == "nobody else reopens a request"
}

// Bo has asked for Ann's desk, and she has asked for desk 3.
fn with_bo_behind(anns: Status, bos: Status) -> State {
  var db = with_request(anns)
  db.people.insert("bo", Person { name: "Bo", manager_id: "max", account_id: "bo" })
  put_request(edit db, "bo", "1", bos)
  if bos is :refused(_) | :canceled(_) { db.turn_downs.put(("1", "bo"), ()) }
  db
}

test "a turn-down lasts until there's a new occupant or an approval" {
  rule = "a turn-down lasts until there's a new occupant or an approval"
  (user, status) = each(("max", Status.refused(by("max"))), ("pat", Status.canceled(by("pat"))))
  asked = with_bo_behind(:pending, :pending)
  expect broken_by(user, asked, db => put_request(edit db, "bo", "1", status)) == rule

  refused = with_bo_behind(:pending, :refused(by("max")))
  expect broken_by("bo", refused, db => {
    db.requests.remove("bo")
    db.turn_downs.remove(("1", "bo"))
  }) == rule

  for (desk_id, broken) in [("1", none), ("2", some(Text(rule)))] {
    var before = copy refused
    put_request(edit before, "bo", desk_id)
    expect broken_by("max", before, db => {
      put_request(edit db, "bo", desk_id, :approved(by("max")))
      db.turn_downs.remove(("1", "bo"))
    }) == broken
  }
}

test "asking again after a turn-down doesn't hold up a ready group" {
  status = each(Status.refused(by("max")), Status.canceled(by("pat")))
  (waiting, ready) =
    (with_bo_behind(:pending, status), with_bo_behind(:approved(by("max")), status))
  expect broken_by("bo", waiting, db => put_request(edit db, "bo", "1")) is none
  expect broken_by("bo", ready, db => put_request(edit db, "bo", "1"))
    == "asking again after a turn-down doesn't hold up a ready group"
}

// ## Offers

fn put_offer(edit db: State, person_id: Str, desk_id: Str) {
  earlier = db.requests.get(person_id)?.set_aside()
  put_request(edit db, person_id, desk_id, :offered(Offer { by: "pat", earlier }))
}

// Ann has been offered desk 3, which she may have been refused before.
fn with_offer(was_refused: Bool = false) -> State {
  var db = if was_refused { with_request(:refused(by("max"))) } else { office() }
  put_offer(edit db, "ann", "3")
  db
}

test "only a planner makes or withdraws an offer" {
  rule = "only a planner makes or withdraws an offer"
  expect broken_by("pat", office(), db => put_offer(edit db, "ann", "3")) is none
  expect broken_by(each("ann", "max"), office(), db => put_offer(edit db, "ann", "3")) == rule
  expect broken_by("ann", with_offer(), db => put_offer(edit db, "ann", "2")) == rule
  expect broken_by("pat", with_offer(), db => db.requests.remove("ann")) is none
  expect broken_by("max", with_offer(), db => db.requests.remove("ann")) == rule
}

test "an offer only changes a request if its person accepts it" {
  (before, rule) =
    (with_offer(was_refused: true), "an offer only changes a request if its person accepts it")
  expect broken_by("ann", before, db => put_request(edit db, "ann", "3")) is none
  expect broken_by("pat", before, db => put_request(edit db, "ann", "3")) == rule
  expect broken_by("ann", before, db => put_request(edit db, "ann", "2")) == rule
  expect broken_by("ann", before, db => db.requests.remove("ann")) == rule
  expect broken_by("pat", with_request(:pending), db => put_offer(edit db, "ann", "2")) is not none

  // Her manager can't skip her answer, even if they're a planner.
  var managed_by_pat = copy before
  managed_by_pat.people.insert("pat", Person { name: "Pat", account_id: "pat" })
  set_manager(edit managed_by_pat, "ann", "pat")
  expect broken_by(
    "pat",
    managed_by_pat,
    db => put_request(edit db, "ann", "3", :approved(by("pat"))),
  ) == rule
}

test "nobody declines for someone else" {
  decline = Decline { desk_id: "3", offered_by: "pat", at: Moment.epoch(), reason: "" }
  for (user, broken) in [("ann", none), ("pat", some(Text("nobody declines for someone else")))] {
    expect broken_by(user, with_offer(), db => {
      db.requests.remove("ann")
      db.declines.put("ann", Private("ann", decline))
    }) == broken
  }
}

test "an offer is a promise, and doesn't hold up a ready group after a turn-down" {
  expect broken_by("max", with_offer(), db => put_request(edit db, "max", "3"))
    == "two people are never promised the same desk"
  ready = with_bo_behind(:approved(by("max")), :refused(by("max")))
  expect broken_by("pat", ready, db => put_offer(edit db, "bo", "1"))
    == "asking again after a turn-down doesn't hold up a ready group"
  expect broken_by("pat", with_swap(0), db => put_offer(edit db, "bo", "3"))
    == "steps lead to the desks that were approved"
  expect broken_by("pat", with_offer(), db => put_move(edit db, [anns_step]))
    == "nobody is released without their manager's approval"
}

// ## Moves

const anns_step = Step { person_id: "ann", from: "1", to: "3" }

fn put_move(edit db: State, take ordered: List<Step>) {
  db.moves.put(1, Move { steps: ordered, day: time.date(Moment.epoch()), released_by: "pat" })
}

fn seat(edit db: State, desk_id: Str, person_id: Text?) {
  _ = db.desks.update(desk_id, desk => { desk.occupant_id = person_id })
}

// Ann's move to desk 3 has been released.
fn with_move() -> State {
  var db = with_request(:approved(by("max")))
  put_move(edit db, [anns_step])
  db
}

test "only a planner releases a move or calls it off" {
  (before, rule) =
    (with_request(:approved(by("max"))), "only a planner releases a move or calls it off")
  expect broken_by("pat", before, db => put_move(edit db, [anns_step])) is none
  expect broken_by("max", before, db => put_move(edit db, [anns_step])) == rule
  expect broken_by("ann", with_move(), db => db.moves.remove(1)) == rule
}

test "nobody is released without their own manager's approval" {
  before = with_request(each(Status.pending, Status.refused(by("max")), Status.approved(by("pat"))))
  expect broken_by("pat", before, db => put_move(edit db, [anns_step]))
    == "nobody is released without their manager's approval"
}

test "a group is released whole" {
  var before = with_request(:approved(by("max")))
  put_request(edit before, "max", "1")
  expect broken_by("pat", before, db => put_move(edit db, [anns_step]))
    == "a group is released whole"
}

test "every step that's left can be done" {
  rule = "every step that's left can be done"
  expect broken_by("pat", with_move(), db => seat(edit db, "3", "bo")) == rule
  expect broken_by("pat", with_move(), db => seat(edit db, "1", none)) == rule
  expect broken_by("pat", with_move(), db => db.desks.remove("3")) == rule
}

test "steps lead to the desks that were approved" {
  rule = "steps lead to the desks that were approved"
  expect broken_by("ann", with_move(), db => db.requests.remove("ann")) == rule

  var before = with_request(:approved(by("max")))
  seat(edit before, "2", none)
  expect broken_by("pat", before, db => put_move(edit db, [Step { ..anns_step, to: "2" }])) == rule
}

fn tick_off(edit db: State) {
  _ = db.moves.update(1, move => { move.done = 1 })
}

fn move_ann(edit db: State) {
  seat(edit db, "1", none)
  seat(edit db, "3", "ann")
}

test "nobody is put at an occupied desk" {
  expect broken_by("pat", office(), db => seat(edit db, "2", "bo"))
    == "nobody is put at an occupied desk"
}

test "people only change desks by their own step" {
  expect broken_by("ann", with_move(), db => {
    move_ann(edit db)
    tick_off(edit db)
  }) is none

  rule = "people only change desks by their own step"
  expect broken_by("max", with_move(), db => {
    move_ann(edit db)
    tick_off(edit db)
  }) == rule

  expect broken_by("ann", office(), db => move_ann(edit db)) == rule
}

test "a move ends with everyone at the desk that they asked for" {
  expect broken_by("pat", with_move(), db => tick_off(edit db))
    == "a move ends with everyone at the desk that they asked for"
}

test "released steps never change" {
  rule = "released steps never change, and are done one at a time"
  expect broken_by("pat", with_move(), db => put_move(edit db, [])) == rule

  var finished = with_move()
  move_ann(edit finished)
  tick_off(edit finished)
  expect broken_by("pat", finished, db => db.moves.remove(1)) == rule
}

// Ann and Max swap by way of desk 3, and this many of their steps are done.
fn with_swap(done: Size) -> State {
  var db = office()
  put_request(edit db, "ann", "2", :approved(by("max")))
  put_request(edit db, "max", "1", :approved(by("ann")))
  ordered = [
    anns_step,
    Step { person_id: "max", from: "2", to: "1" },
    Step { person_id: "ann", from: "3", to: "2" },
  ]
  db.moves.put(1, Move { steps: ordered, done, day: time.date(Moment.epoch()), released_by: "pat" })
  for step in ordered[..done] {
    if step.from is some(id) { seat(edit db, id, none) }
    seat(edit db, step.to, step.person_id)
  }

  db
}

test "steps are done one at a time, and a move that has begun isn't called off" {
  rule = "released steps never change, and are done one at a time"
  (from, to) = each((0, 2), (2, 0))
  expect broken_by("pat", with_swap(from), db => {
    _ = db.moves.update(1, move => { move.done = to })
  }) == rule

  expect broken_by("pat", with_swap(1), db => db.moves.remove(1)) == rule
}

test "a temporary desk is promised to nobody" {
  var before = with_swap(each(0, 1, 2))
  before.people.insert("bo", Person { name: "Bo", account_id: "bo" })
  expect broken_by("bo", before, db => put_request(edit db, "bo", "3"))
    == "steps lead to the desks that were approved"
}

fn put_past(edit db: State, number: Int, desk_id: Str) {
  request = Request { desk_id, asked_at: Moment.epoch(), status: :approved(by("max")) }
  db.past_requests.put(("ann", number), PastRequest { request })
}

fn finish(edit db: State) {
  move_ann(edit db)
  tick_off(edit db)
  db.requests.remove("ann")
  put_past(edit db, 1, "3")
}

// Ann's move to desk 3 has finished.
fn with_finished_move() -> State {
  var db = with_move()
  finish(edit db)
  db
}

test "a finished move keeps its requests as they were" {
  rule = "a finished move keeps its requests as they were"
  expect broken_by("ann", with_move(), db => finish(edit db)) is none
  (number, desk_id) = each((1, "2"), (2, "3"))
  expect broken_by("pat", with_move(), db => {
    finish(edit db)
    put_past(edit db, number, desk_id)
  }) == rule

  expect broken_by("pat", with_finished_move(), db => put_past(edit db, number, desk_id)) == rule
  expect broken_by("pat", with_finished_move(), db => db.past_requests.remove(("ann", 1))) == rule
}

fn reopen(edit db: State) {
  seat(edit db, "3", none)
  seat(edit db, "1", "ann")
  _ = db.moves.update(1, move => { move.done = 0 })
  put_request(edit db, "ann", "3", :approved(by("max")))
  db.past_requests.remove(("ann", 1))
}

test "a request only comes back as it was, with its move, and never over a later one" {
  (finished, rule) = (with_finished_move(), "nobody asks for someone else")
  expect broken_by(each("ann", "pat"), finished, db => reopen(edit db)) is none
  expect broken_by("pat", finished, db => put_request(edit db, "ann", "3", :approved(by("max"))))
    == rule
  expect broken_by("ann", finished, db => {
    reopen(edit db)
    put_request(edit db, "ann", "3", :approved(by("pat")))
  }) == "only a person's manager approves or refuses"

  var asked_again = copy finished
  put_request(edit asked_again, "ann", "2")
  expect broken_by("pat", asked_again, db => reopen(edit db)) == rule
}

test "only a step's own person or a planner ticks it off or undoes it" {
  expect broken_by("max", with_finished_move(), db => reopen(edit db))
    == "people only change desks by their own step"
  (from, to) = each((2, 3), (3, 2))
  expect broken_by("max", with_swap(from), db => {
    _ = db.moves.update(1, move => { move.done = to })
  }) == "only a step's own person or a planner ticks it off or undoes it"
}

test "the history is never rewritten" {
  var before = office()
  before.history.insert("1", Event { at: Moment.epoch(), text: "Ann asked for 3." })
  expect broken_by("pat", before, db => db.history.remove("1")) == "the history is never rewritten"
}

// ## Rows that another release saved

test "a start accepts a move at any stage" {
  expect start_check.are_rows_sound(with_move())
  expect start_check.are_rows_sound(with_swap(each(0, 1, 2, 3)))
}

test "a start refuses a move that has been spoiled" {
  var db = with_swap(each(0, 1, 2))
  db.people.insert("bo", Person { name: "Bo" })
  match each(0..5) {
    0 => seat(edit db, "3", "bo")
    1 => put_request(edit db, "bo", "3")
    2 => put_request(edit db, "max", "1", :pending)
    3 => db.people.remove("max")
    else => db.desks.remove("2")
  }

  expect not start_check.are_rows_sound(db)
}

test "a start refuses a kept request for another desk than its step's" {
  var db = with_finished_move()
  expect start_check.are_rows_sound(db)
  put_past(edit db, 1, "2")
  expect not start_check.are_rows_sound(db)
}

test "a start refuses a promise of a desk that isn't on the list" {
  var before = State {}
  before.desks.insert("3", Desk { label: "3", area: "North" })
  put_request(edit before, "ann", "3")
  expect broken_by("pat", before, db => db.desks.remove("3")) == "the saved rows are sound"
}

test "a start refuses a desk whose occupant isn't on the list" {
  var db = office()
  seat(edit db, "3", "bo")
  expect not start_check.are_rows_sound(db)
}
