// Who may see and do what. An export that's only for planners takes `Staff`, and the others ask
// here.
import calls
import server/backend { Tx, User }
import server/private_rows
import ./roles { Role }
import ./state { Decline, Desk, Move, Notes, Person, State }
import ./steps { Step }

// The person who is calling. Only this module can make one, so an export can't ask as someone else.
pub check Viewer { pub readonly id: Text, pub readonly role: Role }

pub fn viewer(db: State, user: User) -> Viewer {
  (id, _) = db.people.find(it => it.account, user.id)
    else fail calls.forbidden("You aren't on this office's list of people.")
  Viewer { id, role: roles.with_rank(user.role) }
}

pub fn Viewer.is_planner(self) -> Bool { @role is not :employee }

pub fn Viewer.check_is(self, person_id: Str) {
  if @id != person_id { fail calls.forbidden("That isn't your request or offer.") }
}

pub fn Viewer.check_manages(self, db: State, person_id: Str) {
  if db.manager_of(person_id) != @id {
    fail calls.forbidden("Only {db.name_of(person_id)}'s manager can decide that.")
  }
}

// A planner who could do this could sign off for anyone, by becoming their manager.
pub fn check_may_change_manager(tx: Tx) {
  if tx.role < Role.admin.rank() {
    fail calls.forbidden("Only an admin can change who manages someone.")
  }
}

pub fn Viewer.may_tick(self, step: Step) -> Bool { @is_planner() or step.person_id == @id }

pub fn Viewer.check_may_tick(self, step: Step) {
  if not @may_tick(step) { fail calls.forbidden("That isn't your step.") }
}

// This is the only way to read the notes on a request, as a claim in main.stet shows.
pub fn notes(db: State, reader: Viewer, person_id: Str) -> Notes? {
  claim if result is not none {
    reader.id == person_id
      or db.people.row(person_id)?.manager_id == reader.id
      or reader.role is :planner | :admin
  }

  if not reader.may_read_about(db, person_id) { return none }
  stored = try db.notes.get(person_id)
  copy (try stored.read(private_rows.read_as(person_id)))
}

// And this is the only way to read a decline.
pub fn decline(db: State, reader: Viewer, person_id: Str) -> Decline? {
  claim if result is not none {
    reader.id == person_id
      or db.people.row(person_id)?.manager_id == reader.id
      or reader.role is :planner | :admin
  }

  if not reader.may_read_about(db, person_id) { return none }
  stored = try db.declines.get(person_id)
  copy (try stored.read(private_rows.read_as(person_id)))
}

fn Viewer.may_read_about(self, db: State, person_id: Str) -> Bool {
  @id == person_id or db.manager_of(person_id) == @id or @is_planner()
}

pub fn person(db: State, id: Str) -> Person {
  db.people.get(id) else fail calls.not_found("That person is no longer on the list.")
}

pub fn desk(db: State, id: Str) -> Desk {
  db.desks.get(id) else fail calls.not_found("That desk has been removed.")
}

pub fn move(db: State, number: Int) -> Move {
  db.moves.get(number)
    else fail calls.not_found("There's no such move. It may have been called off.")
}
