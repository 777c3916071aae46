// What the claims in planning.stet mean by a plan that's right, in terms of the saved rows.
part of planning

// The wish says where someone who is waiting sits, and what they've asked for.
pub spec fn is_wish(db: State, wish: Wish) -> Bool {
  db.is_waiting(wish.person_id)
    and db.wanted_by(wish.person_id) == wish.to
    and every id: Text { (wish.from == id) == (db.occupant(id) == wish.person_id) }
}

// The line is a circle, or a chain with nobody else waiting ahead of it or behind it.
pub spec fn is_whole_group(db: State, line: [Wish]) -> Bool {
  (some(first), some(last)) = (line.first(), line.last()) else return false
  is_anyone_ahead = db.occupant(first.to) is some(id) and db.is_waiting(id)
  is_anyone_behind = any id: Text { db.is_waiting(id) and db.wanted_by(id) == last.from }
  linking.is_linked(line)
    and line.all_distinct(wish => wish.to)
    and (every wish in line { is_wish(db, wish) })
    and (is_circle(line) or not (is_anyone_ahead or is_anyone_behind))
}

// A group is ready just when everyone is signed off, and its first person has somewhere to go. Just
// one person can strand it: whoever has the desk at its front, by being refused or canceled, or by
// declining an offer. Any other group waits for that desk, its answers, its sign-offs, a temporary
// desk or the move ahead, in that order.
pub spec fn stands_as_it_should(db: State, found: Plan) -> Bool {
  first = found.line.first() else return false
  has_room = if is_circle(found.line) {
    any id: Text { db.is_spare(id) }
  } else {
    db.occupant(first.to) is none
  }

  is_approved = every wish in found.line { db.has_sign_off(wish.person_id) }
  has_offers = any wish in found.line { db.is_offered(wish.person_id) }
  is_stranded = not is_circle(found.line)
    and db.occupant(first.to) is some(id)
    and db.is_stranded_by(first.person_id, id)
  is_blocked = db.occupant(first.to) is some(id) and db.requests.row(id) is none and not is_stranded
  (found.standing is :ready) == (is_approved and has_room)
    and (found.standing is :stranded) == is_stranded
    and (found.standing is :blocked) == (is_blocked and not is_circle(found.line))
    and (found.standing is :awaiting_answers)
      == (has_offers and not (found.standing is :stranded | :blocked))
    and (found.standing is :needs_sign_offs)
      == not (is_approved or has_offers or found.standing is :stranded | :blocked)
    and (found.standing is :needs_temporary_desk)
      == (is_approved and is_circle(found.line) and not has_room)
}

// A ready group's steps take its people where they asked to go, and a circle's first person by way
// of a spare desk.
pub spec fn has_right_steps(db: State, found: Plan) -> Bool {
  Plan { line, standing, steps: ordered } = found
  if standing is not :ready { return true }
  if not is_circle(line) { return steps.are_for_chain(ordered, line) }
  steps.are_for_circle(ordered, line) and db.is_spare(ordered[0].to)
}

// A ready group's first step goes to an empty desk, and each other to one that has just been left.
pub spec fn has_a_clear_path(db: State, found: Plan) -> Bool {
  if found.standing is not :ready { return true }
  steps.follows_the_gap(found.steps)
    and found.steps.size > 0
    and db.occupant(found.steps[0].to) is none
}

pub spec fn is_right(db: State, found: Plan) -> Bool {
  stands_as_it_should(db, found)
    and has_right_steps(db, found)
    and has_a_clear_path(db, found)
    and if db.promises_each_desk_once() { is_whole_group(db, found.line) }
}

pub spec fn has_person(line: [Wish], person_id: Text) -> Bool {
  any wish in line { wish.person_id == person_id }
}
