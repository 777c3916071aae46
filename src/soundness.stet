// What makes the saved rows sound: seats and promises don't clash, and every unfinished move can be
// carried out, and leads where it should. state/rule_list.stet proves that every change keeps that
// true.
part proofs/soundness

import ./linking { is_circle }
import ./planning { Plan }
import ./state { Move, State }
import ./steps { is_round_trip, Step }

pub spec fn is_sound(db: State) -> Bool {
  seats_each_person_once(db)
    and can_keep_promises(db)
    and remembers_finished_moves(db)
    and every number: Int {
      if db.moves.row(number) is some(move) and move.done < move.steps.size {
        is_on_track(db, move) and is_apart(db, number, move.steps)
      }
    }
}

// Whoever has a desk is on the list of people, and has no other.
pub spec fn seats_each_person_once(db: State) -> Bool {
  every desk_id: Text {
    if db.occupant(desk_id) is some(id) {
      db.people.row(id) is not none
        and every other_id: Text { other_id == desk_id or db.occupant(other_id) != id }
    }
  }
}

// A desk that's promised is on the list, and is promised to only one person.
pub spec fn can_keep_promises(db: State) -> Bool {
  db.promises_each_desk_once() and every id: Text {
    if db.wanted_by(id) is some(desk_id) { db.desks.row(desk_id) is not none }
  }
}

pub spec fn remembers_finished_moves(db: State) -> Bool {
  every number: Int {
    if db.moves.row(number) is some(move) and move.done == move.steps.size {
      matches_the_past(db, number, move.steps)
    }
  }
}

// Any requests that a finished move has kept would suit its steps again.
pub spec fn matches_the_past(db: State, number: Int, ordered: [Step]) -> Bool {
  every i, step in ordered {
    if db.past_requests.row((step.person_id, number)) is some(past) {
      steps.are_well_formed(ordered)
        and (past.request.desk_id == step.to or (i == 0 and is_round_trip(ordered)))
    }
  }
}

// No other unfinished move has these steps' people, or the desks that they go to.
pub spec fn is_apart(db: State, number: Int, ordered: [Step]) -> Bool {
  every other_number: Int {
    if other_number != number and db.moves.row(other_number) is some(other) {
      holds_none_of(other, ordered)
    }
  }
}

pub spec fn holds_none_of(move: Move, ordered: [Step]) -> Bool {
  every step in ordered {
    not move.holds_person(step.person_id) and not move.holds_desk(step.to)
  }
}

pub spec fn is_on_track(db: State, move: Move) -> Bool {
  steps.are_well_formed(move.steps)
    and matches_the_seating(db, move)
    and matches_the_requests(db, move.steps)
}

// The gap is at the next step's desk. Those before it have arrived, and the others haven't left.
pub spec fn matches_the_seating(db: State, move: Move) -> Bool {
  last = move.steps.last() else return false
  has_last_stayed = match last.from {
    some(id) => is_round_trip(move.steps) or db.occupant(id) == last.person_id
    none => every id: Text { db.occupant(id) != last.person_id }
  }

  has_last_stayed and every i, step in move.steps {
    db.desks.row(step.to) is not none
      and if i == move.done {
        db.occupant(step.to) is none
      } else {
        db.occupant(step.to) == move.steps[if i < move.done { i } else { i - 1 }].person_id
      }
  }
}

// Each step goes to the desk that was approved, apart from a circle's first, whose desk is promised
// to nobody.
pub spec fn matches_the_requests(db: State, ordered: [Step]) -> Bool {
  every i, step in ordered {
    db.people.row(step.person_id) is not none
      and db.requests.row(step.person_id)?.status is some(:approved(_))
      and if i == 0 and is_round_trip(ordered) {
        every id: Text { db.wanted_by(id) != step.to }
      } else {
        db.wanted_by(step.person_id) == step.to
      }
  }
}

pub proof fn a_new_office_is_sound() { claim is_sound(State {}) }

// ## What follows from it

// The next step finds its person where it says, and their new desk empty. Doing it leaves the rows
// sound, so the same goes for every step that's left.
pub proof fn the_next_step_can_be_done(db: State, number: Int, move: Move, step: Step) {
  require is_sound(db) and db.moves.row(number) == move and move.steps.get(move.done) == step
  claim db.desks.row(step.to) is some(desk) and desk.occupant_id is none
  claim match step.from {
    some(id) => db.occupant(id) == step.person_id
    none => every id: Text { db.occupant(id) != step.person_id }
  }
}

// Acted out from today's seating, none of the steps that are left goes to an occupied desk.
pub proof fn no_released_step_meets_an_occupied_desk(
  db: State,
  number: Int,
  move: Move,
  seating: Map<Text, Text>,
) {
  require is_sound(db) and db.moves.row(number) == move
  require every id: Text { seating.get(id) == db.occupant(id) }
  claim steps.meet_only_empty_desks(move.steps[move.done..], seating)
  claim every step in move.steps[move.done..] { step.from != step.to }

  // A move that's on track meets each condition of the lemma in steps.stet.
  if move.done < move.steps.size {
    steps.no_step_goes_to_the_desk_that_it_leaves(move.steps)
    steps.nobody_is_sent_to_an_occupied_desk(move.steps[move.done..], seating)
  }
}

// Nor does any step that the board shows for a group that's ready.
pub proof fn no_planned_step_meets_an_occupied_desk(
  db: State,
  plan: Plan,
  seating: Map<Text, Text>,
) {
  require is_sound(db) and planning.is_right(db, plan) and plan.standing is :ready
  require every id: Text { seating.get(id) == db.occupant(id) }
  claim steps.meet_only_empty_desks(plan.steps, seating)

  // A ready plan meets them too.
  a_ready_plan_is_well_formed(db, plan)
  steps.no_step_goes_to_the_desk_that_it_leaves(plan.steps)
  steps.nobody_is_sent_to_an_occupied_desk(plan.steps, seating)
}

// Of two people who are waiting, if one wants the other's desk, both are released or neither is.
pub spec fn releases_only_whole_groups(before: State, after: State) -> Bool {
  every id: Text {
    if before.wanted_by(id) is some(desk_id)
        and before.occupant(desk_id) is some(ahead_id)
        and before.is_waiting(id)
        and before.is_waiting(ahead_id) {
      every number: Int {
        if after.moves.row(number) is some(move) {
          move.holds_person(id) == move.holds_person(ahead_id)
        }
      }
    }
  }
}

// ## The changes that need a lemma

// The plan's steps are saved as a new move, and nothing else that a move depends on changes.
pub spec fn releases(before: State, after: State, number: Int, plan: Plan) -> Bool {
  before.moves.row(number) is none
    and after.moves.row(number) is some(move)
    and move.steps == plan.steps
    and move.done == 0
    and after.moves.differs_only_at(before.moves, number)
    and identical(
      (after.people, after.desks, after.requests, after.past_requests),
      (before.people, before.desks, before.requests, before.past_requests),
    )
}

// A move's next step is done, and nobody else changes desks. The last step also ends its people's
// requests, and keeps them.
pub spec fn does_a_step(before: State, after: State, number: Int) -> Bool {
  (some(was), some(now)) = (before.moves.row(number), after.moves.row(number)) else return false
  step = was.steps.get(was.done) else return false
  is_seated = every id: Text {
    (after.desks.row(id) is none) == (before.desks.row(id) is none)
      and after.occupant(id)
        == if step.to == id {
          some(step.person_id)
        } else if step.from == id {
          none
        } else {
          before.occupant(id)
        }
  }

  are_requests_ended = every id: Text {
    after.requests.row(id)
      == if now.done == now.steps.size and was.holds_person(id) {
        none
      } else {
        before.requests.row(id)
      }
  }

  are_requests_kept = every key: (Text, Int) {
    after.past_requests.row(key)?.request
      == if now.done == now.steps.size and key.1 == number and was.holds_person(key.0) {
        before.requests.row(key.0)
      } else {
        before.past_requests.row(key)?.request
      }
  }

  now.steps == was.steps
    and now.done == was.done + 1
    and after.moves.differs_only_at(before.moves, number)
    and identical(after.people, before.people)
    and is_seated
    and are_requests_ended
    and are_requests_kept
}

// One step is taken back: doing it would lead to the rows as they were, and its person is where it
// expects them.
pub spec fn undoes_a_step(before: State, after: State, number: Int) -> Bool {
  move = after.moves.row(number) else return false
  step = move.steps.get(move.done) else return false
  does_a_step(after, before, number)
    and (step.from == step.to or after.occupant(step.to) is none)
    and if step.from is some(id) { after.occupant(id) == step.person_id }
}

// `untick` claims the first condition, and `tick` the second.
pub proof fn ticking_again_restores_everything(
  first: State,
  undone: State,
  last: State,
  number: Int,
) {
  require undoes_a_step(first, undone, number) and does_a_step(undone, last, number)
  claim every id: Text {
    last.occupant(id) == first.occupant(id) and last.requests.row(id) == first.requests.row(id)
  }

  claim every key: (Text, Int) {
    last.past_requests.row(key)?.request == first.past_requests.row(key)?.request
  }
}

// Nothing that has happened since this move finished is in the way of its last step's undo.
pub spec fn may_reopen(db: State, number: Int, move: Move) -> Bool {
  last = move.steps.last() else return false
  is_way_back_clear = if last.from is some(desk_id) {
    db.occupant(desk_id) is none
      and (every other_number: Int {
        if db.moves.row(other_number) is some(other) { not other.holds_desk(desk_id) }
      })
      and if is_round_trip(move.steps) {
        every id: Text { db.wanted_by(id) != desk_id }
      }
  }

  is_way_back_clear and every step in move.steps { may_have_it_back(db, number, step.person_id) }
}

pub spec fn may_have_it_back(db: State, number: Int, person_id: Text) -> Bool {
  past = db.past_requests.row((person_id, number)) else return false
  db.requests.row(person_id) is none
    and not db.is_moving(person_id)
    and db.occupant(past.request.desk_id) == person_id
    and every id: Text { db.wanted_by(id) != past.request.desk_id }
}
