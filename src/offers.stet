// Offering someone a desk. An offer holds its desk as a request does, until it's answered.
import calls { Seen }
import unicode
import server/backend { Staff, Tx, User }
import server/private_rows { Private }
import ../share/words { Note }
import ./access
import ./history
import ./notices
import ./obstacles
import ./planning
import ./requests { ShownRequest }
import ./state { Decline, Offer, Request, State }
import ./stranding

// Lists the unanswered offers, oldest first.
export query list(_: Staff, db: State) -> List<ShownRequest> {
  unanswered = db.requests.all().to_list().filter(((_, request)) => request.is_offer())
  unanswered
    .map(((person_id, request)) => requests.shown(db, person_id, request))
    .sorted_by(offer => offer.offer_number)
}

export mutation make(staff: Staff, edit db: State, edit tx: Tx, person_id: Text, desk_id: Text) {
  planner = access.viewer(db, User.of_staff(staff))
  add(edit db, edit tx, planning.people_who_are(db, :ready), planner.id, person_id, desk_id)
}

pub fn add(
  edit db: State,
  edit tx: Tx,
  ready: Set<Text>,
  planner_id: Str,
  person_id: Text,
  desk_id: Text,
) {
  if obstacles.to_offering(db, ready, person_id, desk_id) is some(why) { fail calls.invalid(why) }
  offer = Offer { by: planner_id, earlier: db.requests.get(person_id)?.set_aside() }
  db.offers_made += 1
  db.requests.put(person_id, Request {
    desk_id,
    asked_at: tx.now,
    status: :offered(offer),
    offer_number: db.offers_made,
  })

  db.declines.remove(person_id)
  label = db.label_of(desk_id)
  history.record(edit db, edit tx, "offered {label} to {db.name_of(person_id)}")
  notices.tell(
    edit db,
    edit tx,
    person_id,
    "{db.name_of(planner_id)} has offered you {label}, which you can accept or decline.",
  )
}

export mutation withdraw(_: Staff, edit db: State, edit tx: Tx, seen: Seen<ShownRequest>) {
  claim if succeeds {
    id = seen.value.person.id
    (old db).is_offered(id)
      and db.wanted_by(id) is none
      and db.requests.differs_only_at((old db).requests, id)
      and identical(
        (db.people, db.desks, db.moves),
        ((old db).people, (old db).desks, (old db).moves),
      )
  }

  ShownRequest { person, to, .. } = seen.value
  (request, _) = unchanged(db, seen)
  stranded_before = planning.people_who_are(db, :stranded)
  remove(edit db, person.id, request)
  history.record(edit db, edit tx, "withdrew the offer of {to.name} to {person.name}")
  notices.tell(edit db, edit tx, person.id, "Your offer of {to.name} has been withdrawn.")
  why = "{person.name}'s offer has been withdrawn"
  stranding.tell_the_newly_stranded(edit db, edit tx, stranded_before, why)
}

export mutation accept(user: User, edit db: State, edit tx: Tx, seen: Seen<ShownRequest>) {
  ShownRequest { person, to, .. } = seen.value
  access.viewer(db, user).check_is(person.id)
  (request, _) = unchanged(db, seen)
  db.requests.put(person.id, Request { ..request, status: :pending })
  db.notes.remove(person.id)
  stranding.lift(edit db, person.id)
  history.record(edit db, edit tx, "accepted the offer of {to.name}")
  requests.tell_manager(edit db, edit tx, person.id)
}

export mutation decline(
  user: User,
  edit db: State,
  edit tx: Tx,
  seen: Seen<ShownRequest>,
  reason: Note,
) {
  // It strands whoever wants their desk, and isn't a turn-down.
  claim if succeeds {
    id = seen.value.person.id
    db.wanted_by(id) is none
      and identical(db.turn_downs, (old db).turn_downs)
      and every other_id: Text {
        if db.wanted_by(other_id) is some(desk_id) and db.occupant(desk_id) == id {
          db.is_stranded_by(other_id, id)
        }
      }
  }

  ShownRequest { person, to, .. } = seen.value
  access.viewer(db, user).check_is(person.id)
  (request, offer) = unchanged(db, seen)
  remove(edit db, person.id, request)
  stranding.note_decline(edit db, person.id)
  declined = Decline {
    desk_id: to.id,
    offered_by: offer.by,
    at: tx.now,
    reason: unicode.trim(reason),
  }

  db.declines.put(person.id, Private(person.id, declined))
  history.record(edit db, edit tx, "declined the offer of {to.name}")
  notices.tell(edit db, edit tx, offer.by, "{person.name} has declined your offer of {to.name}.")
  stranding.tell_everyone_behind(edit db, edit tx, person.id, "{person.name} has declined an offer")
}

// Puts back whatever the person had before the offer.
fn remove(edit db: State, person_id: Text, request: Request) {
  match request.own() {
    some(earlier) => db.requests.put(person_id, earlier)
    none => db.requests.remove(person_id)
  }
}

// Returns the saved offer, unless it has changed since it was on the caller's screen.
fn unchanged(db: State, seen: Seen<ShownRequest>) -> (Request, Offer) {
  person_id = seen.value.person.id
  gone = calls.not_found("That offer has been answered or withdrawn.")
  request = db.requests.get(person_id) else fail gone
  :offered(offer) = request.status else fail gone
  seen.check_unchanged(requests.shown(db, person_id, request))
  (request, offer)
}
