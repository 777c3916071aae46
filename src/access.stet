// Who may see and do what. An export that's only for planners takes `Staff`, and the others ask
// here.
import calls
import server/backend { User }
import ./roles { Role }
import ./state { Desk, Person, State }

// The person who is calling. Only this module can make one, so an export can't ask as someone else.
pub check Viewer { pub readonly id: Text, pub readonly role: Role }

pub fn viewer(db: State, user: User) -> Viewer {
  (id, _) = db.people.find(it => it.account, user.id)
    else fail calls.forbidden("You aren't on this office's list of people.")
  Viewer { id, role: roles.with_rank(user.role) }
}

pub fn Viewer.is_planner(self) -> Bool { @role is not :employee }

pub fn person(db: State, id: Str) -> Person {
  db.people.get(id) else fail calls.not_found("That person is no longer on the list.")
}

pub fn desk(db: State, id: Str) -> Desk {
  db.desks.get(id) else fail calls.not_found("That desk has been removed.")
}
