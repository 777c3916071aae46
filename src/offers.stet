// Offering someone a desk. An offer holds its desk as a request does, until it's answered.
import calls { Seen }
import server/backend { Staff, Tx, User }
import ./access
import ./history
import ./notices
import ./requests { ShownRequest }
import ./state { Offer, Request, State }
import ./turn_downs

export mutation make(staff: Staff, edit db: State, edit tx: Tx, person_id: Text, desk_id: Text) {
  planner = access.viewer(db, User.of_staff(staff))
  if obstacle(db, person_id, desk_id) is some(why) { fail calls.invalid(why) }
  add(edit db, edit tx, planner.id, person_id, desk_id)
}

// Returns why this desk can't be offered to this person, or none if it can.
pub fn obstacle(db: State, person_id: Str, desk_id: Str) -> Text? {
  name = db.people.get(person_id)?.name else return "That person is no longer on the list."
  if db.open_request(person_id) is some(request) {
    verb = if request.is_offer() { "been offered" } else { "asked for" }
    return "{name} has already {verb} {db.label_of(request.desk_id)}."
  }

  if requests.obstacle(db, person_id, desk_id) is some(why) { return why }
  "{name} was {try turn_downs.obstacle(db, person_id, desk_id)}."
}

// Saves an offer that has no obstacle.
pub fn add(edit db: State, edit tx: Tx, planner_id: Str, person_id: Text, desk_id: Text) {
  offer = Offer { by: planner_id, earlier: db.requests.get(person_id)?.turned_down() }
  db.offers_made += 1
  db.requests.put(person_id, Request {
    desk_id,
    asked_at: tx.now,
    status: :offered(offer),
    offer_number: db.offers_made,
  })

  label = db.label_of(desk_id)
  history.record(edit db, edit tx, "offered {label} to {db.name_of(person_id)}")
  notices.tell(
    edit db,
    edit tx,
    person_id,
    "{db.name_of(planner_id)} has offered you {label}, which you can accept or decline.",
  )
}

export mutation withdraw(_: Staff, edit db: State, edit tx: Tx, seen: Seen<ShownRequest>) {
  ShownRequest { person, to, .. } = seen.value
  remove(edit db, person.id, unchanged(db, seen))
  history.record(edit db, edit tx, "withdrew the offer of {to.name} to {person.name}")
  notices.tell(edit db, edit tx, person.id, "Your offer of {to.name} has been withdrawn.")
}

// Puts back whatever the person had before the offer.
fn remove(edit db: State, person_id: Text, offer: Request) {
  match offer.own() {
    some(earlier) => db.requests.put(person_id, earlier)
    none => db.requests.remove(person_id)
  }
}

// Returns the saved offer, unless it has changed since it was on the caller's screen.
fn unchanged(db: State, seen: Seen<ShownRequest>) -> Request {
  person_id = seen.value.person.id
  gone = calls.not_found("That offer has been answered or withdrawn.")
  offer = db.requests.get(person_id) else fail gone
  if not offer.is_offer() { fail gone }
  seen.check_unchanged(requests.shown(db, person_id, offer))
  offer
}
