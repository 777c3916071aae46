// Proves that a refusal holds up the moves that depend on it, and no others, and that clearing it
// changes nothing on the board. Nothing calls this. The claims in planning.stet show that every
// plan `is_right`, those in sign_offs.stet that each refusal or cancellation `turns_down` someone,
// and the one in requests.stet that withdrawing such a request `clears` it.
import ./linking { is_circle, Wish }
import ./planning {
  group_has_the_wish, has_person, is_right, is_whole_group, is_wish, neighbors_stay_together, Plan,
}
import ./state { Request, State, Stranding }

// This person, who isn't in a released move, is turned down. No other request changes, and nor does
// any person, desk or move.
pub spec fn turns_down(before: State, after: State, person_id: Text) -> Bool {
  after.is_turned_down(person_id)
    and not before.is_moving(person_id)
    and (every id: Text {
      id == person_id or after.requests.row(id) == before.requests.row(id)
    })
    and identical(
      (after.people, after.desks, after.moves),
      (before.people, before.desks, before.moves),
    )
}

// Whoever is at this position in a line can't move unless that person does.
pub spec fn depends_on(line: [Wish], position: Int, person_id: Text) -> Bool {
  any i, wish in line {
    wish.person_id == person_id and (i <= position or is_circle(line))
  }
}

// `was` and `now` are the plans of one person, who was at this position in their line.
pub proof fn a_refusal_leaves_everyone_else_ready(
  before: State,
  after: State,
  refused_id: Text,
  was: Plan,
  now: Plan,
  position: Size,
) {
  require before.promises_each_desk_once() and turns_down(before, after, refused_id)
  require is_right(before, was) and is_right(after, now)
  require position < was.line.size and has_person(now.line, was.line[position].person_id)
  require was.standing is :ready and not depends_on(was.line, position, refused_id)
  claim now.standing is :ready

  others_are_left_alone(before, after, refused_id)
  group_has_the_wish(after, now.line, was.line[position])
  stays_in_one_group(after, now.line, was.line, 0, position)
  if is_circle(was.line) {
    stays_a_circle(after, now.line, was.line)
  } else {
    comes_first(after, now.line, was.line[0])
  }

  gains_nobody(before, was.line, now.line, was.line[0])
}

pub proof fn a_refusal_strands_those_who_depend_on_it(
  before: State,
  after: State,
  refused_id: Text,
  was: Plan,
  now: Plan,
  position: Size,
) {
  require before.promises_each_desk_once() and turns_down(before, after, refused_id)
  require is_right(before, was) and is_right(after, now)
  require position < was.line.size and has_person(now.line, was.line[position].person_id)
  require depends_on(was.line, position, refused_id)
  claim now.standing is :stranded

  others_are_left_alone(before, after, refused_id)
  (line, last) = (was.line, was.line.size - 1)
  at = line.find_where(wish => wish.person_id == refused_id) else return
  prove every i, wish in line { i == at or is_wish(after, wish) }
  group_has_the_wish(after, now.line, line[position])

  // Whoever wanted the refused person's desk is now at the front, even if that's round the circle.
  next = if at == last { 0 } else { at + 1 }
  if next <= position {
    // Everyone between the two is still waiting.
    stays_in_one_group(after, now.line, line, next, position)
  } else {
    stays_in_one_group(after, now.line, line, 0, position)
    neighbors_stay_together(after, now.line, line[last], line[0])
    stays_in_one_group(after, now.line, line, next, last)
  }

  prove line[at].from == line[next].to
  prove after.occupant(line[next].to) == refused_id
  comes_first(after, now.line, line[next])
}

// This person's turned-down request goes, and whoever wants their desk is noted as stranded.
pub spec fn clears(before: State, after: State, person_id: Text) -> Bool {
  are_others_kept = every id: Text {
    was = before.requests.row(id)
    is_behind = before.wanted_by(id) is some(desk_id) and before.occupant(desk_id) == person_id
    id == person_id
      or after.requests.row(id)
        == if is_behind and was is some(request) {
          cause = request.stranding?.cause else :turn_down
          some(Request { ..request, stranding: Stranding { occupant_id: person_id, cause } })
        } else {
          was
        }
  }

  before.is_turned_down(person_id)
    and after.requests.row(person_id) is none
    and are_others_kept
    and identical(
      (after.people, after.desks, after.moves),
      (before.people, before.desks, before.moves),
    )
}

// `was` and `now` are the plans of one person.
pub proof fn clearing_changes_no_standing(
  before: State,
  after: State,
  cleared_id: Text,
  was: Plan,
  now: Plan,
  wish: Wish,
) {
  require before.promises_each_desk_once() and clears(before, after, cleared_id)
  require is_right(before, was) and is_right(after, now)
  require was.line.has(wish) and has_person(now.line, wish.person_id)
  claim now.standing == was.standing

  clearing_keeps_the_groups(before, after, cleared_id)
  group_has_the_wish(after, now.line, wish)
  gains_nobody(before, was.line, now.line, wish)
  gains_nobody(after, now.line, was.line, wish)
  if is_circle(was.line) {
    stays_a_circle(after, now.line, was.line)
  } else {
    comes_first(after, now.line, was.line[0])
  }

  prove (any it in now.line { after.is_offered(it.person_id) })
    == any it in was.line { before.is_offered(it.person_id) }
  prove (every it in now.line { after.has_sign_off(it.person_id) })
    == every it in was.line { before.has_sign_off(it.person_id) }
}

// ## Lemmas

proof fn clearing_keeps_the_groups(before: State, after: State, cleared_id: Text) {
  require before.promises_each_desk_once() and clears(before, after, cleared_id)
  claim after.promises_each_desk_once()
  claim every id: Text {
    after.wanted_by(id) == before.wanted_by(id)
      and after.is_waiting(id) == before.is_waiting(id)
      and after.has_sign_off(id) == before.has_sign_off(id)
      and after.is_offered(id) == before.is_offered(id)
  }

  claim every wish: Wish { is_wish(after, wish) == is_wish(before, wish) }
  claim every id: Text { after.is_spare(id) == before.is_spare(id) }
}

proof fn others_are_left_alone(before: State, after: State, refused_id: Text) {
  require before.promises_each_desk_once() and turns_down(before, after, refused_id)
  claim after.promises_each_desk_once()
  claim every wish: Wish {
    is_wish(after, wish) == (is_wish(before, wish) and wish.person_id != refused_id)
  }

  claim every id: Text {
    id == refused_id or after.has_sign_off(id) == before.has_sign_off(id)
  }

  claim every id: Text {
    if before.is_spare(id) { after.is_spare(id) }
  }
}

// A stretch of an old line, whose people are all still waiting, is still in one group.
proof fn stays_in_one_group(db: State, group: [Wish], line: [Wish], first: Int, last: Int) {
  require db.promises_each_desk_once() and is_whole_group(db, group) and linking.is_linked(line)
  require 0 <= first <= last < line.size and every i in first..=last { is_wish(db, line[i]) }
  decreases last
  claim group.has(line[first]) == group.has(line[last])

  if first < last {
    neighbors_stay_together(db, group, line[last - 1], line[last])
    stays_in_one_group(db, group, line, first, last - 1)
  }
}

proof fn stays_a_circle(db: State, group: [Wish], circle: [Wish]) {
  require db.promises_each_desk_once() and is_whole_group(db, group)
  require is_whole_group(db, circle) and is_circle(circle) and group.has(circle[0])
  claim is_circle(group)

  gains_nobody(db, circle, group, circle[0])
  i = circle.find(group[0]) else return
  prove db.occupant(group[0].to) == circle[if i > 0 { i - 1 } else { circle.size - 1 }].person_id
}

// Someone is at the front of a chain if nobody who is waiting has the desk that they want.
proof fn comes_first(db: State, group: [Wish], wish: Wish) {
  require is_whole_group(db, group) and group.has(wish)
  require not (db.occupant(wish.to) is some(id) and db.is_waiting(id))
  claim group[0] == wish and not is_circle(group)
}

// A line that has one wish from a group has none from outside it.
proof fn gains_nobody(db: State, group: [Wish], line: [Wish], shared: Wish) {
  require db.promises_each_desk_once() and is_whole_group(db, group) and linking.is_linked(line)
  require group.has(shared) and line.has(shared) and every wish in line { is_wish(db, wish) }
  claim every wish in line { group.has(wish) }

  at = line.find(shared) else return
  prove every i in 0..line.size { group.has(line[i]) } by {
    stays_in_one_group(db, group, line, min(i, at), max(i, at))
  }
}
