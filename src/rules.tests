// These tests break each rule on purpose. The mutations never do, so nothing else would notice if a
// rule were weakened or removed.
import server/saved_state
import ./roles { Role }
import ./state { Decision, Desk, Person, Request, Status }

// Max manages Ann. Each person's account has the same id as they do.
fn office() -> State {
  var db = State {}
  db.people.insert("max", Person { name: "Max", account_id: "max" })
  db.people.insert("ann", Person { name: "Ann", manager_id: "max", account_id: "ann" })
  db.desks.insert("1", Desk { label: "1", area: "North", occupant_id: "ann" })
  db.desks.insert("2", Desk { label: "2", area: "North", occupant_id: "max" })
  db.desks.insert("3", Desk { label: "3", area: "North" })
  db
}

// Returns the rule that stops this user from making an edit, if any does. Pat is the planner.
fn broken_by(user_id: Str, before: State, make_edit: fn(edit State)) -> Text? {
  role = if user_id == "pat" { Role.planner } else { Role.employee }
  var after = copy before, tx = saved_state.fake_tx(user_id, Moment.epoch(), role.rank())
  make_edit(edit after)
  saved_state.run_rules(before, after, edit tx)
  tx.broken_rule.map(rule => "{rule.text()}")
}

fn set_manager(edit db: State, id: Str, manager_id: Str) {
  _ = db.people.update(id, person => { person.manager_id = Text(manager_id) })
}

test "only a planner changes the list of people" {
  expect broken_by("pat", office(), db => set_manager(edit db, "max", "ann")) is none
  expect broken_by("ann", office(), db => set_manager(edit db, "max", "ann"))
    == "only a planner changes the lists of people and desks"
}

test "nobody is their own manager" {
  expect broken_by("pat", office(), db => set_manager(edit db, "ann", "ann"))
    == "nobody is their own manager"
}

test "only a planner changes the list of desks" {
  expect broken_by("pat", office(), db => db.desks.remove("3")) is none
  expect broken_by("ann", office(), db => db.desks.remove("3"))
    == "only a planner changes the lists of people and desks"
}

fn by(person_id: Str) -> Decision { Decision { by: person_id, at: Moment.epoch() } }

fn put_request(edit db: State, person_id: Str, desk_id: Str, status: Status = :pending) {
  db.requests.put(person_id, Request { desk_id, asked_at: Moment.epoch(), status })
}

// Ann has asked for desk 3.
fn with_request(status: Status) -> State {
  var db = office()
  put_request(edit db, "ann", "3", status)
  db
}

test "two people are never promised the same desk" {
  expect broken_by("max", with_request(:refused(by("max"))), db => put_request(edit db, "max", "3"))
    is none
  before = with_request(each(Status.pending, Status.approved(by("max"))))
  expect broken_by("max", before, db => put_request(edit db, "max", "3"))
    == "two people are never promised the same desk"
}

test "nobody asks or withdraws for someone else" {
  (before, rule) = (with_request(:pending), "nobody asks or withdraws for someone else")
  expect broken_by("ann", before, db => put_request(edit db, "ann", "2")) is none
  expect broken_by(each("max", "pat"), before, db => put_request(edit db, "ann", "2")) == rule
  expect broken_by("max", before, db => db.requests.remove("ann")) == rule
}

test "only a person's manager approves or refuses" {
  (before, rule) = (with_request(:pending), "only a person's manager approves or refuses")
  status = each(Status.approved(by("max")), Status.refused(by("max")))
  expect broken_by("max", before, db => put_request(edit db, "ann", "3", status)) is none
  expect broken_by(each("ann", "pat"), before, db => put_request(edit db, "ann", "3", status))
    == rule
  expect broken_by("ann", before, db => put_request(edit db, "ann", "3", :approved(by("ann"))))
    == rule
  expect broken_by("ann", with_request(status), db => put_request(edit db, "ann", "2", status))
    == rule
}
