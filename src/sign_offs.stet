// Deciding on requests. A manager can change their mind until the move is released.
import calls { Seen }
import unicode
import server/backend { Staff, Tx, User }
import server/private_rows { Private }
import ../share/words { Note }
import ./access { Viewer }
import ./obstacles
import ./planning
import ./refusals
import ./requests { RequestWithNotes, ShownRequest }
import ./history
import ./notices
import ./state { Decision, Notes, Request, State }
import ./stranding
import ./turn_downs

// Naming everyone for each request would make the list grow with the square of a group's size.
const max_dependents_named = 10

// `dependents` are the names of the nearest of those who can't move unless this person does.
pub data ManagedRequest {
  asked: RequestWithNotes,
  dependents: List<Text>,
  has_more_dependents: Bool,
  has_offer: Bool,  // Then there's nothing to decide until they've answered it.
}

// Lists the requests of the people whom the caller manages, oldest first.
export query list(user: User, db: State) -> List<ManagedRequest> {
  viewer = access.viewer(db, user)

  // The proof in privacy.stet can follow the notes through a `map`, but not through a filter.
  with_dependents(db, db.reports_of(viewer.id).map(id => requests.with_notes(db, viewer, id)))
}

fn with_dependents(db: State, reports: [RequestWithNotes?]) -> List<ManagedRequest> {
  managed = reports.filter_map(report => {
    asked = try report
    behind = planning.depending_on(db, asked.request.person.id, limit: max_dependents_named + 1)
    named = behind[..min(behind.size, max_dependents_named)]
    ManagedRequest {
      asked,
      dependents: named.map(id => db.name_of(id)),
      has_more_dependents: behind.size > named.size,
      has_offer: db.has_offer(asked.request.person.id),
    }
  })

  managed.sorted_by(it => (it.asked.request.asked_at, it.asked.request.offer_number))
}

export mutation approve(user: User, edit db: State, edit tx: Tx, seen: Seen<ShownRequest>) {
  (viewer, person_id) = (access.viewer(db, user), seen.value.person.id)
  request = for_manager(db, viewer, seen)

  // A refusal let the desk go, so someone else may have it by now.
  if not request.is_open()
      and obstacles.to_any_promise(db, person_id, request.desk_id) is some(why) {
    fail calls.invalid(why)
  }

  decision = Decision { by: viewer.id, at: tx.now }
  db.requests.put(person_id, Request { ..request, status: :approved(decision) })
  if not request.is_open() { stranding.lift(edit db, person_id) }
  turn_downs.forget(edit db, person_id, request.desk_id)
  save_answer(edit db, viewer, person_id, "")
  history.record(edit db, edit tx, "approved {described(seen.value)}")
  notices.tell(
    edit db,
    edit tx,
    person_id,
    "Your request for {seen.value.to.name} has been approved.",
  )
}

export mutation refuse(
  user: User,
  edit db: State,
  edit tx: Tx,
  seen: Seen<ShownRequest>,
  answer: Note,
) {
  claim if succeeds { refusals.turns_down(old db, db, seen.value.person.id) }

  viewer = access.viewer(db, user)
  request = for_manager(db, viewer, seen)
  refused = Request { ..request, status: :refused(Decision { by: viewer.id, at: tx.now }) }
  turn_down(edit db, edit tx, viewer, seen.value, refused, answer)
}

// Lets a planner read someone's reason before canceling their request.
export query one(staff: Staff, db: State, person_id: Text) -> RequestWithNotes? {
  requests.with_notes(db, access.viewer(db, User.of_staff(staff)), person_id)
}

// Lets a planner free a desk, or a group that one request is holding up.
export mutation cancel(
  staff: Staff,
  edit db: State,
  edit tx: Tx,
  seen: Seen<ShownRequest>,
  answer: Note,
) {
  claim if succeeds { refusals.turns_down(old db, db, seen.value.person.id) }

  viewer = access.viewer(db, User.of_staff(staff))
  request = requests.unchanged(db, seen)
  canceled = Request { ..request, status: :canceled(Decision { by: viewer.id, at: tx.now }) }
  turn_down(edit db, edit tx, viewer, seen.value, canceled, answer)
}

// Saves a request that has just been refused or canceled, and tells those whom that affects.
fn turn_down(
  edit db: State,
  edit tx: Tx,
  viewer: Viewer,
  shown: ShownRequest,
  decided: Request,
  answer: Str,
) {
  ShownRequest { person, to, .. } = shown
  db.requests.put(person.id, Request { ..decided, stranding: none })
  turn_downs.remember(edit db, person.id, decided.desk_id)
  save_answer(edit db, viewer, person.id, answer)
  verb = if decided.status is :canceled(_) { "canceled" } else { "refused" }
  history.record(edit db, edit tx, "{verb} {described(shown)}")
  notices.tell(edit db, edit tx, person.id, "Your request for {to.name} has been turned down.")
  why = "{person.name}'s has been turned down"
  stranding.tell_everyone_behind(edit db, edit tx, person.id, why)
}

fn for_manager(db: State, viewer: Viewer, seen: Seen<ShownRequest>) -> Request {
  viewer.check_manages(db, seen.value.person.id)
  request = requests.unchanged(db, seen)
  if request.status is :canceled(_) { fail calls.invalid("A planner has canceled that request.") }
  request
}

fn save_answer(edit db: State, viewer: Viewer, person_id: Str, answer: Str) {
  notes = access.notes(db, viewer, person_id) else Notes {}
  db.notes.put(person_id, Private(person_id, Notes { ..notes, answer: unicode.trim(answer) }))
}

fn described(request: ShownRequest) -> Text {
  "{request.person.name}'s request for {request.to.name}"
}
