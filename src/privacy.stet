// Proves that no query tells an outsider anything about the notes on a request, or the reason for a
// decline. Nothing calls this. Each function changes both of someone's in any way, and compares the
// replies, or the refusals.
import server/backend { User }
import server/private_rows { Private }
import server/store
import ./access
import ./account
import ./declines
import ./floor
import ./groups
import ./moves
import ./requests
import ./roles { Role }
import ./sign_offs
import ./state { Decline, Notes, State }

pub fn my_request_hides_them(db: State, user: User, change: NewNotes) -> ProofOnly<Bool>
    fails nothing {
  claim result

  if may_read(db, user, change.person_id) { return proof_only(true) }
  agree(
    db,
    changed(copy db, change),
    it => (outcome(() => requests.mine(user, it)), outcome(() => declines.mine(user, it))),
  )
}

pub fn sign_offs_hide_them(db: State, user: User, change: NewNotes) -> ProofOnly<Bool>
    fails nothing {
  claim result

  if may_read(db, user, change.person_id) { return proof_only(true) }
  other = changed(copy db, change)

  // The list reads only the notes of those whom the caller manages.
  if outcome(() => access.viewer(db, user)) is :replied(viewer) {
    reports = db.reports_of(viewer.id)
    prove not reports.has(change.person_id)
    first = reports.map(id => requests.with_notes(db, viewer, id))
    second = reports.map(id => requests.with_notes(other, viewer, id))
    prove every i in 0..reports.size { identical(first[i], second[i]) }
  }

  agree(db, other, it => sign_offs.list(user, it))
}

pub fn a_managers_declines_hide_them(db: State, user: User, change: NewNotes) -> ProofOnly<Bool>
    fails nothing {
  claim result

  if may_read(db, user, change.person_id) { return proof_only(true) }
  other = changed(copy db, change)
  if outcome(() => access.viewer(db, user)) is :replied(viewer) {
    reports = db.reports_of(viewer.id)
    prove not reports.has(change.person_id)
    first = reports.map(id => declines.shown(db, viewer, id))
    second = reports.map(id => declines.shown(other, viewer, id))
    prove every i in 0..reports.size { identical(first[i], second[i]) }
  }

  agree(db, other, it => declines.of_reports(user, it))
}

// These are all the other queries that an employee may call. They hide the notes from everyone.
pub fn the_rest_hide_them(
  db: State,
  user: User,
  change: NewNotes,
  number: Int,
  desk_id: Text,
) -> ProofOnly<Bool> fails nothing {
  claim result

  other = changed(copy db, change)
  agree(
    db,
    other,
    it => (
      outcome(() => account.me(user, it)),
      outcome(() => floor.plan(user, it)),
      outcome(() => groups.list(user, it)),
      outcome(() => groups.mine(user, it)),
      outcome(() => moves.list(user, it)),
      outcome(() => moves.one(user, it, number)),
      outcome(() => moves.mine(user, it)),
      outcome(() => requests.prospect(user, it, desk_id)),
    ),
  )
}

// `notes` or `decline` is none to remove that. `past_notes` takes the place of all that are kept.
pub data NewNotes {
  person_id: Text,
  notes: Notes?,
  decline: Decline?,
  past_notes: store.Table<(Text, Int), Private<Notes>>,
}

fn changed(take db: State, change: NewNotes) -> State {
  match change.notes {
    some(notes) => db.notes.put(change.person_id, Private(change.person_id, notes))
    none => db.notes.remove(change.person_id)
  }

  match change.decline {
    some(decline) => db.declines.put(change.person_id, Private(change.person_id, decline))
    none => db.declines.remove(change.person_id)
  }

  db.past_notes = copy change.past_notes
  db
}

// This doesn't ask access.stet, or a mistake there would change the rule along with the code.
fn may_read(db: State, user: User, person_id: Str) -> Bool {
  person = db.people.get(person_id)
  is_manager = person?.manager_id is some(id) and db.people.get(id)?.account_id == user.id
  person?.account_id == user.id or is_manager or user.role >= Role.planner.rank()
}

fn agree<T, E>(one: State, other: State, ask: fn(State) -> T fails E) -> ProofOnly<Bool> {
  (first, second) = (outcome(() => ask(one)), outcome(() => ask(other)))
  proof_only(identical(first, second))
}

type Outcome<T, E> = replied(T) | refused(E)

fn outcome<T, E>(ask: fn() -> T fails E) -> Outcome<T, E> {
  :replied(ask() catch refusal { return :refused(refusal) })
}
