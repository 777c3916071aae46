// The requests that finished moves carried out. They show nowhere, and are only kept so that a
// move's last step can be undone.
import calls
import ./moves
import ./soundness
import ./state { Move, PastRequest, Request, State }
import ./steps { is_round_trip }

// Copies the requests and the notes of a move's people, as it finishes.
pub fn keep(edit db: State, number: Int, person_ids: [Text]) {
  claim every key: (Text, Int) {
    if key.1 == number and person_ids.has(key.0) {
      db.past_requests.row(key) is some(past) and db.requests.row(key.0) == past.request
    } else {
      identical(db.past_requests.row(key), (old db).past_requests.row(key))
    }
  }

  for id in person_ids {
    request = db.requests.get(id) else panic("a rule keeps a request for everyone in a move")
    db.past_requests.put((id, number), PastRequest { request })
    if db.notes.get(id) is some(notes) { db.past_notes.put((id, number), notes) }
  }
}

pub fn forget_person(edit db: State, person_id: Text) {
  _ = db.past_requests.remove_range(:under(person_id))
  _ = db.past_notes.remove_range(:under(person_id))
}

// ## Undoing the last step
// A finished move has let its people and desks go, so anything may have become of them since.

// Returns why this move's last step can never be undone, or none if it can, or hasn't been done.
pub fn lasting_obstacle(db: State, number: Int, move: Move) -> Text? {
  if not move.is_finished() { return none }
  missing = move.people().filter(id => not db.past_requests.has((id, number)))
  if missing.is_empty() { return none }
  if missing.any(id => db.people.has(id)) {
    "This move can't be undone, since it finished before the app could undo a last step."
  } else {
    "This move can't be undone, since someone in it is no longer on the list."
  }
}

pub fn give_back(edit db: State, number: Int, person_ids: [Text]) {
  proved require every id in person_ids { soundness.may_have_it_back(db, number, id) }
  claim gives_back(old db, db, number, person_ids)
  claim every id: Text {
    if person_ids.has(id) and db.requests.row(id) is some(request) {
      db.requests.count_by(it => it.promised_desk, request.desk_id) <= 1
    }
  } by {
    if person_ids.has(id) and db.wanted_by(id) is some(desk_id) {
      soundness.a_lone_promise_is_counted_once(db, id, desk_id)
    }
  }

  for at, id in person_ids {
    invariant gives_back(old db, db, number, person_ids[..at])

    db.requests.put(id, kept(db, number, id))
    if db.past_notes.get((id, number)) is some(notes) { db.notes.put(id, notes) }
    db.past_requests.remove((id, number))
    db.past_notes.remove((id, number))
  }
}

spec fn gives_back(before: State, after: State, number: Int, person_ids: [Text]) -> Bool {
  are_back = every id: Text {
    if person_ids.has(id) {
      before.past_requests.row((id, number)) is some(past)
        and after.requests.row(id) == past.request
    } else {
      identical(after.requests.row(id), before.requests.row(id))
    }
  }

  are_back and every key: (Text, Int) {
    if key.1 == number and person_ids.has(key.0) {
      after.past_requests.row(key) is none
    } else {
      identical(after.past_requests.row(key), before.past_requests.row(key))
    }
  }
}

fn kept(db: State, number: Int, person_id: Str) -> Request {
  db.past_requests.get((person_id, number))?.request else panic("that would be a lasting obstacle")
}

// Fails unless this finished move could be under way again.
pub fn check_may_reopen(db: State, number: Int, move: Move) {
  require move.done == move.steps.size > 0
  claim if succeeds { soundness.may_reopen(db, number, move) }

  if lasting_obstacle(db, number, move) is some(why) { fail calls.invalid(why) }
  for at, step in move.steps {
    invariant every it in move.steps[..at] { soundness.may_have_it_back(db, number, it.person_id) }

    refuse_if(obstacle_to_request(db, step.person_id, kept(db, number, step.person_id).desk_id))
  }

  refuse_if(obstacle_to_going_back(db, move))
}

fn refuse_if(obstacle: Text?) {
  if obstacle is some(why) { fail calls.invalid("That step can't be undone. {why}") }
}

fn obstacle_to_request(db: State, person_id: Str, desk_id: Str) -> Text? {
  if moves.hold_on_person(db, person_id) is some(why) { return why }
  (name, label) = (db.name_of(person_id), db.label_of(desk_id))
  if db.desk_of(person_id) != desk_id { return "{name} no longer sits at {label}." }
  if db.requests.get(person_id) is some(later) {
    wanted = db.label_of(later.desk_id)
    return match later.status {
      :offered(_) => "{name} has since been offered {wanted}."
      :pending | :approved(_) => "{name} has since asked for {wanted}."
      :refused(_) | :canceled(_) => "{name} has yet to clear a turned-down request for {wanted}."
    }
  }

  promise_of(db, desk_id)
}

fn obstacle_to_going_back(db: State, move: Move) -> Text? {
  desk_id = try move.steps.last()?.from
  desk = db.desks.get(desk_id) else return "The desk that it left has been removed."
  if desk.occupant_id is some(id) { return "{db.name_of(id)} now sits at {desk.label}." }
  if db.move_using(desk_id) is some(number) {
    return "{desk.label} is in use until move {number} has finished."
  }

  // The desk that a chain's last person leaves may be promised, but a circle's temporary one can't.
  if is_round_trip(move.steps) { return promise_of(db, desk_id) }
  if desk.is_temporary { "{desk.label} is now a temporary desk, so it stays empty." } else { none }
}

fn promise_of(db: State, desk_id: Str) -> Text? {
  "{db.label_of(desk_id)} is now promised to {db.name_of(try db.promised_to(desk_id))}."
}
