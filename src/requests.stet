// Asking for a desk. Each person has at most one request, and asking again replaces it.
import calls { Seen }
import unicode
import server/backend { Tx, User }
import server/private_rows { Private }
import ../share/words { Note }
import ./access
import ./floor { Named, named_desk, named_person }
import ./groups { Outlook }
import ./moves
import ./history
import ./notices
import ./obstacles
import ./refusals
import ./state { Notes, Request, State }
import ./stranding

pub type Stage = pending | approved | refused | canceled | released | offered

// What everyone may know about a request or an offer.
pub data ShownRequest {
  person: Named,
  from: Named?,
  to: Named,
  asked_at: Moment,
  stage: Stage,
  decider: Text?,       // This is who decided or offered, or else the manager who has yet to.
  decided_at: Moment?,  // This tells a decision from an earlier one that was the same.
  offer_number: Int,    // And this tells one offer from another.
}

pub fn shown(db: State, person_id: Str, request: Request) -> ShownRequest {
  decision = request.decision()
  decider_id = match request.status {
    :pending => db.manager_of(person_id)
    :offered(offer) => some(offer.by)
    else => decision?.by
  }

  ShownRequest {
    person: named_person(db, person_id),
    from: db.desk_of(person_id).map(id => named_desk(db, id)),
    to: named_desk(db, request.desk_id),
    asked_at: request.asked_at,
    stage: match request.status {
      :pending => :pending
      :approved(_) if db.is_in_a_move(person_id) => :released
      :approved(_) => :approved
      :refused(_) => :refused
      :canceled(_) => :canceled
      :offered(_) => :offered
    },
    decider: decider_id.map(id => db.name_of(id)),
    decided_at: decision?.at,
    offer_number: request.offer_number,
  }
}

pub fn shown_for(db: State, person_id: Str) -> ShownRequest? {
  shown(db, person_id, try db.requests.get(person_id))
}

// Returns the saved request, unless it has changed since it was on the caller's screen.
pub fn unchanged(db: State, seen: Seen<ShownRequest>) -> Request {
  person_id = seen.value.person.id
  request = db.requests.get(person_id)
    else fail calls.not_found("That request has been withdrawn or carried out.")
  moves.check_not_moving(db, person_id)
  if request.is_offer() { fail calls.invalid(has_to_answer(db, person_id)) }
  seen.check_unchanged(shown(db, person_id, request))
  request
}

fn has_to_answer(db: State, person_id: Str) -> Text {
  "{db.name_of(person_id)} has been offered a desk, and has to answer that first."
}

// A request, with what only its person, their manager and the planners may read.
pub data RequestWithNotes { request: ShownRequest, reason: Text, answer: Text }

pub fn with_notes(db: State, viewer: access.Viewer, person_id: Str) -> RequestWithNotes? {
  notes = access.notes(db, viewer, person_id) else Notes {}
  RequestWithNotes {
    request: shown(db, person_id, try db.requests.get(person_id)?.own()),
    reason: notes.reason,
    answer: notes.answer,
  }
}

// `successor` is the request or the offer of whoever wants the caller's desk.
pub data MyPlace {
  desk: Named?,
  manager: Text?,
  asked: RequestWithNotes?,
  offer: ShownRequest?,
  successor: ShownRequest?,
  are_desks_listed: Bool,
}

export query mine(user: User, db: State) -> MyPlace {
  viewer = access.viewer(db, user)
  MyPlace {
    desk: db.desk_of(viewer.id).map(id => named_desk(db, id)),
    manager: db.manager_of(viewer.id).map(id => db.name_of(id)),
    asked: with_notes(db, viewer, viewer.id),
    offer: if db.has_offer(viewer.id) { shown_for(db, viewer.id) } else { none },
    successor: successor_of(db, viewer.id),
    are_desks_listed: db.desks.size() > 0,
  }
}

fn successor_of(db: State, person_id: Str) -> ShownRequest? {
  shown_for(db, try db.promised_to(try db.desk_of(person_id)))
}

// `replacing` is the request that the caller knew they had, so that an old tab can't throw away a
// newer one.
export mutation ask(
  user: User,
  edit db: State,
  edit tx: Tx,
  desk_id: Text,
  replacing: Seen<ShownRequest?>,
  reason: Note,
) {
  viewer = access.viewer(db, user)

  // An offer can't be replaced. Its person is told below to answer it, and not that it has changed.
  if not db.has_offer(viewer.id) { replacing.check_unchanged(shown_for(db, viewer.id)) }
  if obstacles.to_asking(db, viewer.id, desk_id) is some(why) { fail calls.invalid(why) }
  db.requests.put(viewer.id, Request { desk_id, asked_at: tx.now })
  stranding.lift(edit db, viewer.id)
  db.declines.remove(viewer.id)
  db.notes.put(viewer.id, Private(viewer.id, Notes { reason: unicode.trim(reason) }))
  history.record(edit db, edit tx, "asked for {db.label_of(desk_id)}")
  tell_manager(edit db, edit tx, viewer.id)
}

// Emails this person's manager, if they have one and their request is pending.
pub fn tell_manager(edit db: State, edit tx: Tx, person_id: Str) {
  request = db.requests.get(person_id) else return
  manager_id = db.manager_of(person_id) else return
  if request.status is not :pending { return }
  (name, label) = (db.name_of(person_id), db.label_of(request.desk_id))
  notices.tell(
    edit db,
    edit tx,
    manager_id,
    "{name} has asked for {label}, and needs your sign-off.",
  )
}

export mutation withdraw(user: User, edit db: State, edit tx: Tx, seen: Seen<ShownRequest>) {
  claim if succeeds and (old db).is_turned_down(seen.value.person.id) {
    refusals.clears(old db, db, seen.value.person.id)
  }

  viewer = access.viewer(db, user)
  viewer.check_is(seen.value.person.id)
  request = unchanged(db, seen)
  if not request.is_open() { stranding.note_clearing(edit db, viewer.id) }
  forget(edit db, [viewer.id])
  history.record(edit db, edit tx, "withdrew their request for {db.label_of(request.desk_id)}")
}

pub fn forget(edit db: State, person_ids: [Text]) {
  claim every id: Text {
    db.requests.row(id) == if person_ids.has(id) { none } else { (old db).requests.row(id) }
  }

  for id in person_ids {
    db.requests.remove(id)
    db.notes.remove(id)
  }
}

// An old manager's approval doesn't speak for a new one, unless the move has been released.
pub fn reopen_outdated(edit db: State, edit tx: Tx, person_ids: [Text]) {
  for id in person_ids {
    invariant promises_nothing_new(old db, db) and only_reopens_outdated(old db, db)
    invariant every key: Text {
      (db.requests.row(key) is none) == ((old db).requests.row(key) is none)
    }

    request = db.requests.get(id) else continue
    if request.status is :approved(_) and not db.is_signed_off(id) and not db.is_in_a_move(id) {
      db.requests.put(id, Request { ..request, status: :pending })
      tell_manager(edit db, edit tx, id)
      notices.tell(
        edit db,
        edit tx,
        id,
        "Your request for {db.label_of(request.desk_id)} needs a new sign-off, since your manager has changed.",
      )
    }
  }
}

spec fn promises_nothing_new(before: State, after: State) -> Bool {
  every id: Text {
    if after.requests.row(id) is some(now) {
      before.requests.row(id) is some(was)
        and was.desk_id == now.desk_id
        and was.is_open() == now.is_open()
        and if was.is_offer() or now.is_offer() { was == now }
    }
  }
}

spec fn only_reopens_outdated(before: State, after: State) -> Bool {
  every id: Text {
    if after.requests.row(id) is some(now) and before.requests.row(id) != now {
      now.status is :pending
        and before.requests.row(id)?.status is some(:approved(_))
        and not before.has_sign_off(id)
    }
  }
}

// What the caller should know before they ask for a desk.
pub data Prospect { obstacle: Text?, outlook: Outlook?, replacing: ShownRequest? }

export query prospect(user: User, db: State, desk_id: Text) -> Prospect {
  viewer = access.viewer(db, user)
  Prospect {
    obstacle: obstacles.to_asking(db, viewer.id, desk_id),
    outlook: groups.outlook(db, viewer.id, desk_id),
    replacing: shown_for(db, viewer.id),
  }
}
