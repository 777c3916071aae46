// Why releasing a group, doing a step, undoing one and promising desks keep the rows sound.
part of soundness

pub proof fn releasing_keeps_it_sound(before: State, after: State, number: Int, plan: Plan) {
  require is_sound(before) and releases(before, after, number, plan)
  require planning.is_right(before, plan) and plan.standing is :ready
  claim is_sound(after)

  move = after.moves.row(number) else return
  a_ready_plan_is_on_track(before, plan, move)
  prove every other_number: Int {
    if before.moves.row(other_number) is some(other) and other.done < other.steps.size {
      is_on_track(after, other)
        and holds_none_of(other, move.steps)
        and holds_none_of(move, other.steps)
    }
  } by {
    if before.moves.row(other_number) is some(earlier) {
      a_ready_plan_is_apart(before, plan, move, earlier)
    }
  }
}

pub proof fn a_release_is_whole(before: State, after: State, number: Int, plan: Plan) {
  require is_sound(before) and releases(before, after, number, plan)
  require planning.is_right(before, plan) and plan.standing is :ready
  claim releases_only_whole_groups(before, after)

  line = plan.line
  released = after.moves.row(number) else return
  prove every i, wish in line { released.steps[i].person_id == wish.person_id }
  prove every id: Text { released.holds_person(id) == planning.has_person(line, id) }
  prove every id: Text {
    if before.wanted_by(id) is some(desk_id)
        and before.occupant(desk_id) is some(ahead_id)
        and before.is_waiting(id)
        and before.is_waiting(ahead_id) {
      planning.has_person(line, id) == planning.has_person(line, ahead_id)
    }
  } by {
    if before.wanted_by(id) is some(wanted_id) and before.occupant(wanted_id) is some(other_id) {
      planning.people_stay_together(before, line, other_id, id)
    }
  }
}

proof fn a_ready_plan_is_well_formed(db: State, plan: Plan) {
  require db.promises_each_desk_once() and planning.is_right(db, plan) and plan.standing is :ready
  claim steps.are_well_formed(plan.steps) and db.occupant(plan.steps[0].to) is none

  line = plan.line
  prove every wish in line {
    if wish.from is some(id) { db.occupant(id) == wish.person_id }
  }

  prove every i in 1..line.size { db.occupant(line[i].to) == line[i - 1].person_id }
}

proof fn a_ready_plan_is_on_track(db: State, plan: Plan, move: Move) {
  require can_keep_promises(db) and planning.is_right(db, plan) and plan.standing is :ready
  require move.steps == plan.steps and move.done == 0
  claim is_on_track(db, move)

  line = plan.line
  a_ready_plan_is_well_formed(db, plan)
  prove every wish in line {
    if wish.from is some(id) { db.occupant(id) == wish.person_id }
  }

  prove every i in 1..line.size { db.occupant(line[i].to) == line[i - 1].person_id }
  prove is_round_trip(move.steps) == is_circle(line)
  prove matches_the_seating(db, move)
  prove matches_the_requests(db, move.steps)
}

proof fn a_ready_plan_is_apart(db: State, plan: Plan, move: Move, other: Move) {
  require db.promises_each_desk_once() and planning.is_right(db, plan) and plan.standing is :ready
  require move.steps == plan.steps and move.done == 0 and is_on_track(db, move)
  require other.done < other.steps.size
    and is_on_track(db, other)
    and any number: Int { db.moves.row(number) == other }
  claim holds_none_of(other, move.steps) and holds_none_of(move, other.steps)

  prove every step in move.steps { not db.is_moving(step.person_id) }
  prove every step in other.steps { db.is_moving(step.person_id) }

  desks_have_only_its_people(db, move)
  desks_have_only_its_people(db, other)
  prove every step in move.steps {
    every other_step in other.steps { step.to != other_step.to }
  }
}

// Each of a move's desks has one of its people, unless it's where the next step goes.
proof fn desks_have_only_its_people(db: State, move: Move) {
  require move.done < move.steps.size and is_on_track(db, move)
  claim every id: Text {
    if move.holds_desk(id) {
      match db.occupant(id) {
        some(person_id) => move.holds_person(person_id)
        none => move.steps[move.done].to == id
      }
    }
  }
}

pub proof fn a_step_keeps_it_sound(before: State, after: State, number: Int) {
  require is_sound(before) and does_a_step(before, after, number)
  claim is_sound(after)

  (some(was), some(now)) = (before.moves.row(number), after.moves.row(number)) else return
  step = was.steps[was.done]
  prove is_on_track(before, was)
  if now.done < now.steps.size {
    prove step.from == was.steps[now.done].to
    prove matches_the_seating(after, now)
    prove matches_the_requests(after, now.steps)
  }

  prove if step.from is some(id) { before.occupant(id) == step.person_id }
  prove every other_number: Int {
    if other_number != number
        and before.moves.row(other_number) is some(other)
        and other.done < other.steps.size {
      is_on_track(after, other)
    }
  }
}

pub proof fn an_undo_keeps_it_sound(before: State, after: State, number: Int) {
  require is_sound(before) and undoes_a_step(before, after, number)
  require if before.moves.row(number) is some(move) and move.done == move.steps.size {
    may_reopen(before, number, move)
  }

  claim is_sound(after)

  (some(was), some(now)) = (before.moves.row(number), after.moves.row(number)) else return
  if was.done == was.steps.size {
    reopening_keeps_it_sound(before, after, number, was)
    return
  }

  prove is_on_track(before, was)
  prove now.steps[now.done].from == was.steps[was.done].to
  prove matches_the_seating(after, now)
  prove matches_the_requests(after, now.steps)
  prove every other_number: Int {
    if other_number != number
        and before.moves.row(other_number) is some(other)
        and other.done < other.steps.size {
      is_on_track(after, other)
    }
  }
}

proof fn reopening_keeps_it_sound(before: State, after: State, number: Int, was: Move) {
  require is_sound(before) and undoes_a_step(before, after, number)
  require before.moves.row(number) == was and was.done == was.steps.size
  require may_reopen(before, number, was)
  claim is_sound(after)

  now = after.moves.row(number) else return
  prove matches_the_past(before, number, was.steps)
  prove steps.are_well_formed(now.steps)
  prove every id: Text {
    if after.wanted_by(id) is some(desk_id) {
      if now.holds_person(id) {
        before.occupant(desk_id) == id
          and every other_id: Text { before.wanted_by(other_id) != desk_id }
      } else {
        before.wanted_by(id) == desk_id
      }
    }
  }

  prove seats_each_person_once(after)
  prove can_keep_promises(after)
  prove matches_the_seating(after, now)
  prove matches_the_requests(after, now.steps)
  prove every other_number: Int {
    if before.moves.row(other_number) is some(other) and other.done < other.steps.size {
      is_on_track(after, other)
        and holds_none_of(other, now.steps)
        and holds_none_of(now, other.steps)
    }
  } by {
    if before.moves.row(other_number) is some(earlier) and earlier.done < earlier.steps.size {
      desks_have_only_its_people(before, earlier)
    }
  }
}

// The rule against promising a desk twice counts by an index, so a loop that makes promises needs
// this.
pub proof fn a_lone_promise_is_counted_once(db: State, person_id: Text, desk_id: Text) {
  require db.is_only_for(person_id, desk_id)
  claim db.requests.count_by(it => it.promised_desk, desk_id) <= 1
}
