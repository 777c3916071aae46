// When a new release starts, this checks that the rows it finds are sound, since the proofs only
// cover its own changes. Each check claims to match a spec function in soundness.stet, which can't
// be run.
import server/saved_state
import ./soundness {
  can_keep_promises, is_apart, is_on_track, is_sound, matches_the_past, remembers_finished_moves,
  seats_each_person_once,
}
import ./state { Move, State }
import ./steps { is_round_trip, Step }

pub fn guard(db: State, edit checks: saved_state.Checks) {
  claim if checks.have_passed() { is_sound(db) }

  checks.guard_rule("the saved rows are sound", are_rows_sound(db))
}

pub fn are_rows_sound(db: State) -> Bool {
  claim result == is_sound(db)

  are_seats_sound(db)
    and are_promises_sound(db)
    and are_finished_moves_sound(db)
    and db.moves.all()
      .to_list()
      .all(((number, move)) => move.is_finished() or is_move_sound(db, number, move))
}

fn are_seats_sound(db: State) -> Bool {
  claim result == seats_each_person_once(db)

  db.desks.all().to_list().all(((desk_id, desk)) => {
    id = desk.occupant_id else return true
    db.people.has(id) and db.desk_of(id) == desk_id
  })
}

fn are_promises_sound(db: State) -> Bool {
  claim result == can_keep_promises(db)

  prove every (id, request) in db.requests.entries() {
    if request.is_open() { db.wanted_by(id) == request.desk_id }
  }

  db.requests.all().to_list().all(((id, request)) => {
    not request.is_open()
      or (db.desks.has(request.desk_id) and db.promised_to(request.desk_id) == id)
  })
}

fn are_finished_moves_sound(db: State) -> Bool {
  claim result == remembers_finished_moves(db)

  db.moves.all()
    .to_list()
    .all(
      ((number, move)) => not move.is_finished() or are_kept_requests_sound(db, number, move.steps)
    )
}

fn are_kept_requests_sound(db: State, number: Int, ordered: [Step]) -> Bool {
  claim result == matches_the_past(db, number, ordered)

  is_well_formed = has_sound_form(ordered)
  every i in 0..ordered.size {
    desk_id = db.past_requests.get((ordered[i].person_id, number))?.request.desk_id
    desk_id is none
      or (is_well_formed and (desk_id == ordered[i].to or (i == 0 and is_round_trip(ordered))))
  }
}

fn is_move_sound(db: State, number: Int, move: Move) -> Bool {
  proved require db.moves.row(number) == move and move.done < move.steps.size
  claim result == (is_on_track(db, move) and is_apart(db, number, move.steps))

  last = move.steps.last() else return false
  has_sound_form(move.steps)
    and (is_round_trip(move.steps) or db.desk_of(last.person_id) == last.from)
    and every i in 0..move.steps.size { is_step_sound(db, number, move, i) }
}

fn is_step_sound(db: State, number: Int, move: Move, i: Int) -> Bool {
  step = move.steps[i]
  occupant_id: Text? = if i == move.done {
    none
  } else {
    move.steps[if i < move.done { i } else { i - 1 }].person_id
  }

  promised_id: Text? = if i == 0 and is_round_trip(move.steps) { none } else { step.person_id }
  db.desks.get(step.to) is some(desk)
    and desk.occupant_id == occupant_id
    and db.promised_to(step.to) == promised_id
    and db.people.has(step.person_id)
    and db.requests.get(step.person_id)?.status is some(:approved(_))
    and db.move_of(step.person_id) == number
    and db.move_using(step.to) == number
}

fn has_sound_form(ordered: [Step]) -> Bool {
  claim result == steps.are_well_formed(ordered)

  (some(first), some(last)) = (ordered.first(), ordered.last()) else return false
  steps.follows_the_gap(ordered)
    and Set.of(ordered.map(step => step.to)).size == ordered.size
    and ordered[1..].all(step => last.from != step.to)
    and (not is_round_trip(ordered) or (ordered.size > 1 and last.person_id == first.person_id))
}
