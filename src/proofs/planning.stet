// From the groups that `link` makes of a list of wishes, to the groups in the saved rows.
part of planning

spec fn are_spare_desks(db: State, spare: [(Text, Desk)]) -> Bool {
  (every (id, _) in spare { db.is_spare(id) }) and every id: Text {
    if db.is_spare(id) { spare.size > 0 }
  }
}

spec fn are_the_wishes(db: State, everyone: [Wish]) -> Bool {
  everyone.all_distinct(wish => wish.person_id)
    and (every wish in everyone { is_wish(db, wish) })
    and every id: Text {
      if db.is_waiting(id) { has_person(everyone, id) }
    }
}

spec fn are_the_groups(db: State, linked: [List<Wish>]) -> Bool {
  (every line in linked { is_whole_group(db, line) }) and every id: Text {
    if db.is_waiting(id) { linked.count(line => has_person(line, id)) == 1 }
  }
}

proof fn linking_finds_the_groups(db: State, everyone: [Wish], linked: [List<Wish>]) {
  require db.promises_each_desk_once() and are_the_wishes(db, everyone)
  require if linking.can_be_linked(everyone) {
    (every line in linked { linking.is_group(line, everyone) })
      and every wish in everyone { linked.count(line => line.has(wish)) == 1 }
  }

  claim are_the_groups(db, linked)

  prove every wish in everyone {
    if wish.from is some(id) { db.occupant(id) == wish.person_id }
  }

  prove linking.can_be_linked(everyone)
  prove every line in linked { is_whole_group(db, line) } by { group_is_whole(db, everyone, line) }
  prove every wish in everyone { linked.count(line => has_person(line, wish.person_id)) == 1 } by {
    count_same(linked, line => has_person(line, wish.person_id), line => line.has(wish))
  }
}

proof fn group_is_whole(db: State, everyone: [Wish], line: [Wish]) {
  require are_the_wishes(db, everyone) and linking.is_group(line, everyone)
  claim is_whole_group(db, line)

  prove every wish in line { is_wish(db, wish) } by { prove everyone.has(wish) }
}
