// The floor plan, which everyone in the office may see.
import extra/text_order
import server/backend { User }
import ../share/words { Area, Label }
import ./access
import ./moves
import ./state { Desk, State }

// A person or a desk, as another record mentions it.
pub data Named { id: Text, name: Text }

pub fn named_person(db: State, id: Str) -> Named { Named { id, name: db.name_of(id) } }

pub fn named_desk(db: State, id: Str) -> Named { Named { id, name: db.label_of(id) } }

pub data ShownDesk {
  key id: Text,
  label: Label,
  area: Area,
  is_temporary: Bool,
  is_lent: Bool,  // A released circle is using it as its temporary desk.
  occupant: Named?,
  occupant_wants: Named?,
  promised_to: Named?,
  is_offered: Bool,          // Its promise is an unanswered offer.
  occupant_has_offer: Bool,  // So is what its occupant wants.
}

pub fn shown(db: State, id: Str, desk: Desk) -> ShownDesk {
  promised_id = db.promised_to(id)

  // A request stays open until its whole move has finished.
  has_arrived = promised_id is not none and promised_id == desk.occupant_id
  ShownDesk {
    id,
    label: desk.label,
    area: desk.area,
    is_temporary: desk.is_temporary,
    is_lent: promised_id is none and moves.hold_on_desk(db, id) is not none,
    occupant: desk.occupant_id.map(person_id => named_person(db, person_id)),
    occupant_wants: if has_arrived { none } else { wanted_by_occupant(db, desk) },
    promised_to: if has_arrived { none } else { promised_id.map(it => named_person(db, it)) },
    is_offered: promised_id is some(chosen_id) and db.has_offer(chosen_id),
    occupant_has_offer: desk.occupant_id is some(occupant_id) and db.has_offer(occupant_id),
  }
}

fn wanted_by_occupant(db: State, desk: Desk) -> Named? {
  request = try db.open_request(try desk.occupant_id)
  named_desk(db, request.desk_id)
}

export query plan(user: User, db: State) -> List<ShownDesk> {
  _ = access.viewer(db, user)
  in_order(db)
}

// Lists the desks by area and then by label, with A-2 before A-10.
pub fn in_order(db: State) -> List<ShownDesk> {
  desks = db.desks.all().map(row => shown(db, row.key(), row.value()))
  desks.sorted_by(desk => (text_order.sort_key(desk.area), text_order.sort_key(desk.label)))
}
