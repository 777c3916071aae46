// The words that claims use for the saved rows. Some look like the lookups, but these read the rows
// themselves, so a mistake in an index or a lookup can't get into a claim too.
part of state

pub spec fn State.occupant(self, desk_id: Text) -> Text? { @desks.row(desk_id)?.occupant_id }

// The desk that this person's open request or offer is for.
pub spec fn State.wanted_by(self, person_id: Text) -> Text? {
  request = @requests.row(person_id) else return none
  if request.status is :pending | :approved(_) | :offered(_) { request.desk_id } else { none }
}

// Nobody else has been promised this desk.
pub spec fn State.is_only_for(self, person_id: Text, desk_id: Text) -> Bool {
  every id: Text { id == person_id or @wanted_by(id) != desk_id }
}

pub spec fn State.is_offered(self, person_id: Text) -> Bool {
  @requests.row(person_id)?.status is some(:offered(_))
}

pub spec fn State.is_turned_down(self, person_id: Text) -> Bool {
  @requests.row(person_id)?.status is some(:refused(_) | :canceled(_))
}

// The occupant has been turned down, or cleared a turn-down or declined an offer while this person
// waited for their desk.
pub spec fn State.is_stranded_by(self, person_id: Text, occupant_id: Text) -> Bool {
  @is_turned_down(occupant_id)
    or (@requests.row(occupant_id) is none
      and @requests.row(person_id)?.stranding?.occupant_id == occupant_id)
}

pub spec fn State.has_sign_off(self, person_id: Text) -> Bool {
  @requests.row(person_id)?.status is some(:approved(approval))
    and @people.row(person_id)?.manager_id == approval.by
}

pub spec fn State.is_moving(self, person_id: Text) -> Bool {
  any number: Int {
    @moves.row(number) is some(move) and move.holds_person(person_id)
  }
}

// They have an offer, or an open request that hasn't been released.
pub spec fn State.is_waiting(self, person_id: Text) -> Bool {
  @wanted_by(person_id) is not none and not @is_moving(person_id)
}

// Nobody has this desk or is counting on it.
pub spec fn State.is_spare(self, desk_id: Text) -> Bool {
  @desks.row(desk_id) is some(desk)
    and desk.occupant_id is none
    and (every id: Text { @wanted_by(id) != desk_id })
    and not any number: Int {
      @moves.row(number) is some(move) and move.holds_desk(desk_id)
    }
}

pub spec fn State.promises_each_desk_once(self) -> Bool {
  every one: Text {
    every other: Text {
      if @wanted_by(one) is some(id) and @wanted_by(other) == id { one == other }
    }
  }
}
