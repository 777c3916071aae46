// The tests behind the rules that state.stet lists. Each compares the data before a change with the
// data after it, and looks only at the rows that changed.
import ./state { State }

// ## People and desks

pub fn same_people(before: State, after: State) -> Bool {
  after.people.all_changes(before.people, (_, _, _) => false)
}

pub fn same_desks(before: State, after: State) -> Bool {
  after.desks.all_changes(before.desks, (_, _, _) => false)
}

pub fn nobody_manages_themselves(before: State, after: State) -> Bool {
  after.people.all_changes(
    before.people,
    (id, was, now) => now?.manager_id != id or was?.manager_id == id,
  )
}

// ## Requests

pub fn desks_are_promised_once(before: State, after: State) -> Bool {
  after.requests.all_new_values(
    before.requests,
    request => (request.is_open(), request.desk_id),
    ((is_open, id)) => not is_open or after.requests.count_by(it => it.promised_desk, id) <= 1,
  )
}
