// The rules about saved data. They run after every change, whichever mutation made it, and a change
// that breaks one saves nothing. Those with a `proved require` are also proved for every mutation.
import server/saved_state { Checks, Tx }
import ./roles { Role }
import ./state { State }

// Who may change what, and how.
pub fn check_change(before: State, after: State, edit tx: Tx) {
  is_planner = tx.role >= Role.planner.rank()

  same_people = after.people.all_changes(before.people, (_, _, _) => false)
  kept_people =
    tx.keeps_rule("only a planner changes the list of people", is_planner or same_people)
  proved require kept_people

  same_desks = after.desks.all_changes(before.desks, (_, _, _) => false)
  kept_desks = tx.keeps_rule("only a planner changes the list of desks", is_planner or same_desks)
  proved require kept_desks
}

// How the rows agree with each other. A new release also tests these on the rows that it finds.
pub fn check_rows(before: State, after: State, edit checks: Checks) {
  has_other_manager =
    after.people.all_changes(before.people, (id, _, person) => person?.manager_id != id)
  kept_managers = checks.keeps_rule("nobody is their own manager", has_other_manager)
  proved require kept_managers

  promised_once = after.requests.all_changes(before.requests, (_, _, changed) => {
    request = changed else return true
    not request.is_open() or after.requests.count_by(it => it.promised_desk, request.desk_id) <= 1
  })

  kept_promises = checks.keeps_rule("two people are never promised the same desk", promised_once)
  proved require kept_promises
}
