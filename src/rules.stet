// The tests behind the rules that state.stet lists. Each compares the data before a change with the
// data after it, and looks only at the rows that changed.
import ./state { State }

// ## People and desks

pub fn same_people(before: State, after: State) -> Bool {
  after.people.all_changes(before.people, (_, _, _) => false)
}

pub fn same_desks(before: State, after: State) -> Bool {
  after.desks.all_changes(before.desks, (_, _, _) => false)
}

pub fn nobody_manages_themselves(before: State, after: State) -> Bool {
  after.people.all_changes(
    before.people,
    (id, was, now) => now?.manager_id != id or was?.manager_id == id,
  )
}

// ## Requests

pub fn desks_are_promised_once(before: State, after: State) -> Bool {
  after.requests.all_new_values(
    before.requests,
    request => (request.is_open(), request.desk_id),
    ((is_open, id)) => not is_open or after.requests.count_by(it => it.promised_desk, id) <= 1,
  )
}

// Someone else can only decide on a request, though a planner removes it along with its person.
pub fn people_ask_for_themselves(
  before: State,
  after: State,
  account_id: Str,
  is_planner: Bool,
) -> Bool {
  after.requests.all_changes(before.requests, (person_id, was, now) => {
    has_account(before, person_id, account_id)
      or was?.desk_id == now?.desk_id
      or (now is none and is_planner)
  })
}

// A decision that's carried over to another desk counts as a new one.
pub fn managers_decide(before: State, after: State, account_id: Str) -> Bool {
  after.requests.all_changes(before.requests, (person_id, was, now) => {
    request = now else return true
    if was?.status == request.status and was?.desk_id == request.desk_id { return true }
    match request.status {
      :approved(decision) | :refused(decision) => before.people.get(person_id)?.manager_id
          == decision.by
        and has_account(before, decision.by, account_id)
      :pending | :canceled(_) => true
    }
  })
}

fn has_account(db: State, person_id: Str, account_id: Str) -> Bool {
  db.people.get(person_id)?.account_id == account_id
}
