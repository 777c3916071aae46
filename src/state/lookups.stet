// The questions that the rest of the server asks of the saved rows.
part of state

// ## People and desks

pub fn State.name_of(self, person_id: Str) -> Text {
  @people.get(person_id)?.name else "Someone who has left"
}

pub fn State.manager_of(self, person_id: Str) -> Text? { @people.get(person_id)?.manager_id }

pub fn State.reports_of(self, manager_id: Str) -> List<Text> {
  claim every id: Text {
    result.has(id) == (@people.row(id)?.manager_id == manager_id)
  }

  @people.all_with_key(it => it.manager, manager_id).keys()
}

pub fn State.person_named(self, name: Str) -> Text? {
  (try @people.find(it => it.name, unicode.name_key(name))).0
}

pub fn State.label_of(self, desk_id: Str) -> Text {
  @desks.get(desk_id)?.label else "a removed desk"
}

pub fn State.desk_labeled(self, label: Str) -> Text? {
  (try @desks.find(it => it.label, unicode.name_key(label))).0
}

pub fn State.desk_of(self, person_id: Str) -> Text? {
  claim every id: Text { (result == id) == (@occupant(id) == person_id) }

  (try @desks.find(it => it.occupant, person_id)).0
}

// ## Requests and offers

pub fn State.promised_to(self, desk_id: Str) -> Text? {
  claim every id: Text { (result == id) == (@wanted_by(id) == desk_id) }

  (try @requests.find(it => it.promised_desk, desk_id)).0
}

pub fn State.open_request(self, person_id: Str) -> Request? {
  request = try @requests.get(person_id)
  if request.is_open() { request } else { none }
}

pub fn State.has_offer(self, person_id: Str) -> Bool {
  @requests.get(person_id)?.status is some(:offered(_))
}

// Whether this person's request has been approved by whoever is their manager now.
pub fn State.is_signed_off(self, person_id: Str) -> Bool {
  // A rule and the planning both call this, so only this claim would notice a mistake in it.
  claim result == @has_sign_off(person_id)

  @requests.get(person_id)?.status is some(:approved(decision))
    and @manager_of(person_id) == decision.by
}

// ## Moves

pub fn State.unfinished_moves(self) -> List<Move> { @moves.all_by(it => it.day).values() }

// Use this in a loop over people, since `move_of` copies the move with all its steps.
pub fn State.is_in_a_move(self, person_id: Str) -> Bool {
  claim result == @is_moving(person_id)

  not @moves_with(person_id).is_empty()
}

// This has at most one number, and doesn't copy the move either.
pub fn State.moves_with(self, person_id: Str) -> List<Int> {
  claim every number: Int {
    result.has(number) == (@moves.row(number) is some(move) and move.holds_person(person_id))
  }

  @moves.all_with_key(it => it.person, person_id).keys()
}

pub fn State.move_of(self, person_id: Str) -> Int? {
  claim every number: Int {
    (result == number) == (@moves.row(number) is some(move) and move.holds_person(person_id))
  }

  (try @moves.find(it => it.person, person_id)).0
}

pub fn State.move_using(self, desk_id: Str) -> Int? {
  claim every number: Int {
    (result == number) == (@moves.row(number) is some(move) and move.holds_desk(desk_id))
  }

  (try @moves.find(it => it.desk, desk_id)).0
}
