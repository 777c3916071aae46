// The planners' list of who works here, and who manages whom.
import calls { Edit, Seen }
import server/backend { Staff, Tx }
import server/members
import ../share/words { Name, Team, tidy }
import ./access
import ./desks
import ./moves
import ./past_requests
import ./requests
import ./history
import ./state { database, Person, State }
import ./turn_downs

pub data PersonDetails { name: Name, team: Team = "", manager_id: Text? = none }
pub data ListedPerson { key id: Text, details: PersonDetails, manager: Text?, desk: Text? }

fn listed(db: State, id: Str, person: Person) -> ListedPerson {
  ListedPerson {
    id,
    details: PersonDetails { name: person.name, team: person.team, manager_id: person.manager_id },
    manager: person.manager_id.map(manager_id => db.name_of(manager_id)),
    desk: db.desk_of(id).map(desk_id => db.label_of(desk_id)),
  }
}

export query list(_: Staff, db: State) -> List<ListedPerson> {
  db.people.all_by(it => it.name).map(row => listed(db, row.key(), row.value()))
}

// Returns the new person's id.
export mutation add(_: Staff, edit db: State, edit tx: Tx, details: PersonDetails) -> Text {
  add_one(edit db, edit tx, details)
}

pub fn add_one(edit db: State, edit tx: Tx, details: PersonDetails) -> Text {
  id = tx.new_id()
  PersonDetails { name, team, manager_id } = checked(db, id, details)
  db.people.insert(id, Person { name, team, manager_id })
  history.record(edit db, edit tx, "listed {name}")
  if manager_id is not none { record_manager(edit db, edit tx, id) }
  id
}

export mutation update(
  _: Staff,
  edit db: State,
  edit tx: Tx,
  id: Text,
  change: Edit<PersonDetails>,
) -> PersonDetails {
  was = listed(db, id, access.person(db, id)).details
  typed = change.over(was)
  if typed.manager_id != was.manager_id { access.check_may_change_manager(tx) }
  now = save(edit db, edit tx, id, typed)
  if now.manager_id != was.manager_id { requests.tell_manager(edit db, edit tx, id) }

  // This comes last, since it sends its own email about a request that it makes pending.
  requests.reopen_outdated(edit db, edit tx, [id])
  now
}

fn record_manager(edit db: State, edit tx: Tx, id: Str) {
  manager = db.manager_of(id).map(manager_id => db.name_of(manager_id)) else "nobody"
  history.record(edit db, edit tx, "made {manager} the manager of {db.name_of(id)}")
}

// Returns the details as they were saved.
pub fn save(edit db: State, edit tx: Tx, id: Str, typed: PersonDetails) -> PersonDetails {
  person = access.person(db, id)
  details = checked(db, id, typed)
  PersonDetails { name, team, manager_id } = details
  db.people.put(id, Person { ..person, name, team, manager_id })
  if name != person.name {
    history.record(edit db, edit tx, "renamed {person.name} to {name}")
  }

  if manager_id != person.manager_id { record_manager(edit db, edit tx, id) }
  details
}

// Takes someone who has left off the list, and deletes their account.
export mutation remove(staff: Staff, edit db: State, edit tx: Tx, seen: Seen<ListedPerson>) {
  id = seen.value.id
  person = access.person(db, id)
  seen.check_unchanged(listed(db, id, person))
  moves.check_not_moving(db, id)
  if person.account_id == staff.id { fail calls.forbidden("You can't remove yourself.") }
  if db.people.count_by(it => it.manager, id) > 0 {
    fail calls.invalid(
      "An admin has to give the people whom {person.name} manages another manager first."
    )
  }

  if person.account_id is some(account_id) {
    members.remove_account(edit tx, account_id, members.as_staff(staff), database)
  }

  if db.desk_of(id) is some(desk_id) { desks.vacate(edit db, desk_id) }
  requests.forget(edit db, [id])
  past_requests.forget_person(edit db, id)
  db.declines.remove(id)
  turn_downs.forget_person(edit db, id)
  db.people.remove(id)
  history.record(edit db, edit tx, "removed {person.name}")
}

// Returns the details as they should be saved for the person with this id.
fn checked(db: State, id: Str, details: PersonDetails) -> PersonDetails {
  name = Name.of(tidy(details.name)) else fail calls.invalid("Enter a name.", field: "name")
  if db.person_named(name) is some(other_id) and other_id != id {
    fail calls.invalid(
      "Someone else has that name. Add an initial to tell them apart.",
      field: "name",
    )
  }

  if details.manager_id is some(manager_id) {
    if manager_id == id { fail calls.invalid("Nobody can be their own manager.") }
    if not db.people.has(manager_id) {
      fail calls.invalid("That manager is no longer on the list.")
    }
  }

  team = Team.of(tidy(details.team)) else panic("tidying makes nothing longer")
  PersonDetails { ..details, name, team }
}
