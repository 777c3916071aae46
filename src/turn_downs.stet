// Remembers whose request for a desk was refused or canceled, so that they can't keep its occupant
// from moving by asking again.
import server/rules
import ./state { database, State }

// Returns whoever sits at this desk, if this person has been turned down for it.
pub fn protected_occupant(db: State, person_id: Str, desk_id: Str) -> Text? {
  if db.turn_downs.has((desk_id, person_id)) { db.desks.get(desk_id)?.occupant_id } else { none }
}

// An empty desk has nobody to hold up, and its turn-downs would be forgotten as soon as it did.
pub fn remember(edit db: State, person_id: Str, desk_id: Str) {
  if db.desks.get(desk_id)?.occupant_id is not none { db.turn_downs.put((desk_id, person_id), ()) }
}

pub fn forget(edit db: State, person_id: Str, desk_id: Str) {
  db.turn_downs.remove((desk_id, person_id))
}

// Call this when a desk's occupant leaves it.
pub fn forget_desk(edit db: State, desk_id: Text) {
  claim every key: (Text, Text) {
    db.turn_downs.row(key) == if key.0 == desk_id { none } else { (old db).turn_downs.row(key) }
  }

  _ = db.turn_downs.remove_range(:under(desk_id))
}

pub fn forget_person(edit db: State, person_id: Text) {
  claim every key: (Text, Text) {
    key.1 == person_id or db.turn_downs.row(key) == (old db).turn_downs.row(key)
  }

  for (desk_id, _) in db.turn_downs.all().keys() { forget(edit db, person_id, desk_id) }
}

// An earlier release kept a turn-down only in its request. This copies those just once, since a
// second time would bring back any that had been forgotten.
pub fn remember_older_ones() {
  if database.state().has_all_turn_downs { return }
  database.change(rules.no_caller(), (db, _) => {
    for (person_id, request) in db.requests.all().to_list() {
      if not request.is_open() { remember(edit db, person_id, request.desk_id) }
    }

    db.has_all_turn_downs = true
  })
}
