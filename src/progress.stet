// Carrying a move out. Ticking a step off is what changes who sits where.
import calls
import server/backend { Tx, User }
import ./access
import ./past_requests
import ./requests
import ./history
import ./soundness { is_sound }
import ./state { Desk, Move, State }
import ./steps { Step }
import ./turn_downs

// `position` counts from 0. It says which step the caller meant, so that two people who tick the
// same one don't tick the next as well.
export mutation tick(user: User, edit db: State, edit tx: Tx, number: Int, position: Int) {
  claim if succeeds {
    (old db).moves.row(number)?.done == position and soundness.does_a_step(old db, db, number)
  }

  claim if succeeds and is_sound(old db) { is_sound(db) } by {
    soundness.a_step_keeps_it_sound(old db, db, number)
  }

  // The last step leaves everyone at the desk that they asked for.
  claim if succeeds
      and is_sound(old db)
      and db.moves.row(number) is some(now)
      and now.done == now.steps.size {
    every it in now.steps {
      (old db).wanted_by(it.person_id) is some(id) and db.occupant(id) == it.person_id
    }
  }

  move = access.move(db, number)
  step = step_at(move, position)
  access.viewer(db, user).check_may_tick(step)
  if position < move.done { fail calls.invalid("That step has already been done.") }
  if position > move.done {
    fail calls.invalid("Step {move.done + 1} has to be done first.")
  }

  relocate(edit db, step.person_id, step.from, step.to)
  advanced = Move { ..move, done: move.done + 1 }
  db.moves.put(number, advanced)
  history.record(edit db, edit tx, "marked step {advanced.done} of move {number} done")
  if advanced.is_finished() {
    past_requests.keep(edit db, number, move.people())
    requests.forget(edit db, move.people())
  }
}

// Takes back the latest tick, which may have been a mistake.
export mutation untick(user: User, edit db: State, edit tx: Tx, number: Int, position: Int) {
  claim if succeeds {
    db.moves.row(number)?.done == position and soundness.undoes_a_step(old db, db, number)
  }

  // Only that step's desks change, and the move holds them again.
  claim if succeeds and db.moves.row(number) is some(now) {
    every id: Text {
      identical(db.desks.row(id), (old db).desks.row(id))
        or (now.holds_desk(id) and (now.steps[position].to == id or now.steps[position].from == id))
    }
  }

  claim if succeeds and is_sound(old db) { is_sound(db) } by {
    soundness.an_undo_keeps_it_sound(old db, db, number)
  }

  move = access.move(db, number)
  step = step_at(move, position)
  access.viewer(db, user).check_may_tick(step)
  if position >= move.done {
    fail calls.invalid("That step isn't done. Someone may have undone it already.")
  }

  if position < move.done - 1 { fail calls.invalid("Only the latest step can be undone.") }

  if move.is_finished() {
    past_requests.check_may_reopen(db, number, move)
    past_requests.give_back(edit db, number, move.people())
  }

  relocate(edit db, step.person_id, step.to, step.from)
  db.moves.put(number, Move { ..move, done: move.done - 1 })
  history.record(edit db, edit tx, "undid step {move.done} of move {number}")
  prove soundness.does_a_step(db, old db, number)
}

fn step_at(move: Move, position: Int) -> Step {
  move.steps.get(position) else fail calls.not_found("This move has no such step.")
}

fn relocate(edit db: State, person_id: Text, from: Text?, to: Text?) {
  claim if succeeds {
    every id: Text {
      (db.desks.row(id) is none) == ((old db).desks.row(id) is none)
        and db.occupant(id)
          == if to == id {
            some(person_id)
          } else if from == id {
            none
          } else {
            (old db).occupant(id)
          }
        and (old db).occupant(id)
          == if from == id { some(person_id) } else if to == id { none } else { db.occupant(id) }
    }
  }

  if from is some(id) { replace_occupant(edit db, id, person_id, none) }
  if to is some(id) { replace_occupant(edit db, id, none, person_id) }
  if from is some(id) and from != to { turn_downs.forget_desk(edit db, id) }
}

fn replace_occupant(edit db: State, desk_id: Str, expected_id: Text?, occupant_id: Text?) {
  desk = access.desk(db, desk_id)
  if desk.occupant_id != expected_id { panic("a rule keeps every step that's left possible") }
  db.desks.put(desk_id, Desk { ..desk, occupant_id })
}
