// Why someone can't have a desk. Each function returns the first reason, as whole sentences, or
// none if there's nothing in the way.
//
// However a desk comes to be promised, `to_any_promise` applies. That's all that stops a manager
// from reversing a refusal. Asking and offering each add a test before it, of what the person
// already has, and a test after it, of whether they've been turned down for that desk.
import ./moves
import ./planning
import ./state { State }
import ./turn_downs

// This is said to the person who is asking. Their request would replace any other that they have.
pub fn to_asking(db: State, person_id: Str, desk_id: Str) -> Text? {
  if db.has_offer(person_id) {
    return "You've been offered a desk. Accept or decline it on My move first."
  }

  if to_any_promise(db, person_id, desk_id) is some(why) { return why }
  occupant_id = try turn_downs.protected_occupant(db, person_id, desk_id)
  if not planning.people_who_are(db, :ready).has(occupant_id) { return none }
  (label, occupant) = (db.label_of(desk_id), db.name_of(occupant_id))
  "You were turned down for {label}, and {occupant}'s group is ready to move. You can ask again once it has been released."
}

// This is said to a planner. `ready` has everyone whose group is ready, so that a layout can work
// the groups out just once.
pub fn to_offering(db: State, ready: Set<Text>, person_id: Str, desk_id: Str) -> Text? {
  name = db.people.get(person_id)?.name else return "That person is no longer on the list."
  if db.open_request(person_id) is some(request) {
    verb = if request.is_offer() { "been offered" } else { "asked for" }
    return "{name} has already {verb} {db.label_of(request.desk_id)}."
  }

  if to_any_promise(db, person_id, desk_id) is some(why) { return why }
  occupant_id = try turn_downs.protected_occupant(db, person_id, desk_id)
  if not ready.has(occupant_id) { return none }
  (label, occupant) = (db.label_of(desk_id), db.name_of(occupant_id))
  "{name} was turned down for {label}, and {occupant}'s group is ready to move."
}

pub fn to_any_promise(db: State, person_id: Str, desk_id: Str) -> Text? {
  if moves.hold_on_person(db, person_id) is some(why) { return why }
  desk = db.desks.get(desk_id) else return "That desk has been removed."
  if desk.occupant_id == person_id {
    return "{db.name_of(person_id)} already sits at {desk.label}."
  }

  if desk.is_temporary {
    return "{desk.label} is a temporary desk, so nobody can have it for good."
  }

  if db.promised_to(desk_id) is some(other_id) {
    return "{desk.label} is already promised to {db.name_of(other_id)}."
  }

  moves.hold_on_desk(db, desk_id)
}
