// From the groups that `link` makes of a list of wishes, to the groups in the saved rows.
part of planning

spec fn are_spare_desks(db: State, spare: [(Text, Desk)]) -> Bool {
  (every (id, _) in spare { db.is_spare(id) }) and every id: Text {
    if db.is_spare(id) { spare.size > 0 }
  }
}

spec fn are_the_wishes(db: State, everyone: [Wish]) -> Bool {
  everyone.all_distinct(wish => wish.person_id)
    and (every wish in everyone { is_wish(db, wish) })
    and every id: Text {
      if db.is_waiting(id) { has_person(everyone, id) }
    }
}

spec fn are_the_groups(db: State, linked: [List<Wish>]) -> Bool {
  (every line in linked { is_whole_group(db, line) }) and every id: Text {
    if db.is_waiting(id) { linked.count(line => has_person(line, id)) == 1 }
  }
}

proof fn linking_finds_the_groups(db: State, everyone: [Wish], linked: [List<Wish>]) {
  require db.promises_each_desk_once() and are_the_wishes(db, everyone)
  require if linking.can_be_linked(everyone) {
    (every line in linked { linking.is_group(line, everyone) })
      and every wish in everyone { linked.count(line => line.has(wish)) == 1 }
  }

  claim are_the_groups(db, linked)

  prove every wish in everyone {
    if wish.from is some(id) { db.occupant(id) == wish.person_id }
  }

  prove linking.can_be_linked(everyone)
  prove every wish in everyone { linked.count(line => has_person(line, wish.person_id)) == 1 } by {
    count_same(linked, line => has_person(line, wish.person_id), line => line.has(wish))
  }
}

pub proof fn group_has_the_wish(db: State, group: [Wish], wish: Wish) {
  require is_whole_group(db, group) and is_wish(db, wish) and has_person(group, wish.person_id)
  claim group.has(wish)

  other = group.first_where(it => it.person_id == wish.person_id) else return
  if wish.from is some(id) { prove db.occupant(id) == wish.person_id }
  if other.from is some(id) { prove db.occupant(id) == wish.person_id }
}

pub proof fn neighbors_stay_together(db: State, group: [Wish], ahead: Wish, behind: Wish) {
  require db.promises_each_desk_once() and is_whole_group(db, group)
  require is_wish(db, ahead) and is_wish(db, behind) and ahead.from == behind.to
  claim group.has(ahead) == group.has(behind)

  people_stay_together(db, group, ahead.person_id, behind.person_id)
  if has_person(group, ahead.person_id) { group_has_the_wish(db, group, ahead) }
}

pub proof fn people_stay_together(db: State, group: [Wish], ahead_id: Text, behind_id: Text) {
  require db.promises_each_desk_once() and is_whole_group(db, group)
  require db.is_waiting(ahead_id) and db.is_waiting(behind_id)
  require db.wanted_by(behind_id) is some(id) and db.occupant(id) == ahead_id
  claim has_person(group, ahead_id) == has_person(group, behind_id)

  if group.find_where(wish => wish.person_id == ahead_id) is some(i) {
    prove group[i].from == db.wanted_by(behind_id)
    prove group[if i + 1 < group.size { i + 1 } else { 0 }].person_id == behind_id
  }
}
