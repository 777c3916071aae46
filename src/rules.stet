// The checks behind the rules in state/rule_list.stet. Most compare the data before a change with
// the data after it, and look only at the rows that changed.
import ./planning
import ./state { Desk, Request, State }
import ./steps

// ## People and desks

pub fn same_people(before: State, after: State) -> Bool {
  after.people.all_changes(before.people, (_, _, _) => false)
}

// This leaves out people who have been added or removed.
pub fn same_managers(before: State, after: State) -> Bool {
  after.people.all_changes(before.people, (_, was, now) => {
    was is none or now is none or was?.manager_id == now?.manager_id
  })
}

// This leaves out who sits at them.
pub fn same_desks(before: State, after: State) -> Bool {
  after.desks.all_changes(before.desks, (_, was, now) => {
    was is some(desk) and now == Desk { ..desk, occupant_id: now?.occupant_id }
  })
}

pub fn nobody_is_displaced(before: State, after: State) -> Bool {
  after.desks.all_changes(before.desks, (_, was, now) => {
    was?.occupant_id is none or now?.occupant_id is none or was?.occupant_id == now?.occupant_id
  })
}

pub fn seating_follows_own_step(before: State, after: State, account_id: Str) -> Bool {
  // A finished move has no desks, so one that's undone only has them afterward.
  after.desks.all_changes(before.desks, (desk_id, _, _) => {
    is_own_step(before, after, before.move_using(desk_id), desk_id, account_id)
      or is_own_step(before, after, after.move_using(desk_id), desk_id, account_id)
  })
}

fn is_own_step(
  before: State,
  after: State,
  move_number: Int?,
  desk_id: Str,
  account_id: Str,
) -> Bool {
  number = move_number else return false
  (some(was), some(now)) = (before.moves.get(number), after.moves.get(number)) else return false
  step = was.steps.get(min(was.done, now.done)) else return false
  was.done != now.done
    and (step.from == desk_id or step.to == desk_id)
    and has_account(before, step.person_id, account_id)
}

pub fn nobody_manages_themselves(before: State, after: State) -> Bool {
  after.people.all_changes(
    before.people,
    (id, was, now) => now?.manager_id != id or was?.manager_id == id,
  )
}

// ## Requests

pub fn desks_are_promised_once(before: State, after: State) -> Bool {
  after.requests.all_new_values(
    before.requests,
    request => (request.is_open(), request.desk_id),
    ((is_open, id)) => not is_open or after.requests.count_by(it => it.promised_desk, id) <= 1,
  )
}

// Tests each change to what a person has asked for themselves, which leaves out their offer.
fn all_own_requests(
  before: State,
  after: State,
  is_fine: fn(Text, Request?, Request?) -> Bool,
) -> Bool {
  after.requests.all_changes(
    before.requests,
    (person_id, was, now) => is_fine(person_id, was?.own(), now?.own()),
  )
}

pub fn people_ask_for_themselves(before: State, after: State, account_id: Str) -> Bool {
  all_own_requests(before, after, (person_id, was, now) => {
    now is none
      or was?.desk_id == now?.desk_id
      or has_account(before, person_id, account_id)
      or is_given_back(before, after, person_id)
  })
}

// This person had no request, and now has the very one that their move kept when it finished.
fn is_given_back(before: State, after: State, person_id: Str) -> Bool {
  request = after.requests.get(person_id) else return false
  not before.requests.has(person_id) and after.moves_with(person_id).any(number => {
    before.past_requests.get((person_id, number))?.request == request
  })
}

// A request also goes when its person is removed, and when its move finishes.
pub fn people_withdraw_for_themselves(before: State, after: State, account_id: Str) -> Bool {
  all_own_requests(before, after, (person_id, was, now) => {
    was is none
      or now is not none
      or has_account(before, person_id, account_id)
      or not after.people.has(person_id)
      or before.is_in_a_move(person_id)
  })
}

// A decision that's carried over to another desk counts as a new one.
pub fn managers_decide(before: State, after: State, account_id: Str) -> Bool {
  all_own_requests(before, after, (person_id, was, now) => {
    request = now else return true
    if was?.status == request.status and was?.desk_id == request.desk_id { return true }
    :approved(decision) | :refused(decision) = request.status else return true
    if is_given_back(before, after, person_id) { return true }
    before.people.get(person_id)?.manager_id == decision.by
      and has_account(before, decision.by, account_id)
  })
}

// A cancellation is final, and any other decision gives way only to another. The exceptions are a
// person who asks again, and an approval by someone who is no longer their manager.
pub fn decisions_stand(before: State, after: State, account_id: Str) -> Bool {
  all_own_requests(before, after, (person_id, was, now) => {
    (some(earlier), some(later)) = (was, now) else return true
    has_account(before, person_id, account_id) or match (earlier.status, later.status) {
      (:canceled(_), status) => status is :canceled(_)
      (:refused(_), :pending) => false
      (:approved(approval), :pending) => after.people.get(person_id)?.manager_id != approval.by
      else => true
    }
  })
}

// A turn-down for an empty desk isn't kept, since it would go as soon as anyone sat there.
pub fn turn_downs_are_remembered(before: State, after: State) -> Bool {
  are_saved = all_own_requests(before, after, (person_id, was, now) => {
    request = now else return true
    request.is_open()
      or was?.status == request.status
      or after.desks.get(request.desk_id)?.occupant_id is none
      or after.turn_downs.has((request.desk_id, person_id))
  })

  are_saved and after.turn_downs.all_changes(before.turn_downs, ((desk_id, person_id), _, now) => {
    request = after.requests.get(person_id)
    now is not none
      or after.desks.get(desk_id)?.occupant_id != before.desks.get(desk_id)?.occupant_id
      or (request?.desk_id == desk_id and request?.status is some(:approved(_)))
      or not after.people.has(person_id)
  })
}

// The groups are worked out at most once, however many offers a layout makes.
pub fn ready_groups_are_left_alone(before: State, after: State) -> Bool {
  if all_repeats(before, after, _ => false) { return true }
  ready = planning.people_who_are(before, :ready)
  all_repeats(before, after, occupant_id => not ready.has(occupant_id))
}

// Tests the occupant of each desk that has been asked for, or offered, again after a turn-down.
fn all_repeats(before: State, after: State, is_fine: fn(Text) -> Bool) -> Bool {
  after.requests.all_changes(before.requests, (person_id, was, now) => {
    request = now else return true
    was_promised = was is some(earlier) and earlier.is_open() and earlier.desk_id == request.desk_id
    if not (request.status is :pending | :offered(_)) or was_promised { return true }
    occupant_id = before.desks.get(request.desk_id)?.occupant_id else return true
    not before.turn_downs.has((request.desk_id, person_id)) or is_fine(occupant_id)
  })
}

pub fn nothing_is_canceled(before: State, after: State) -> Bool {
  after.requests.all_new_values(
    before.requests,
    request => request.own()?.status,
    status => status is not some(:canceled(_)),
  )
}

fn has_account(db: State, person_id: Str, account_id: Str) -> Bool {
  db.people.get(person_id)?.account_id == account_id
}

// ## Offers

// No offer is made or altered, and none goes but the caller's.
pub fn only_own_offer_is_answered(before: State, after: State, account_id: Str) -> Bool {
  after.requests.all_changes(before.requests, (person_id, was, now) => {
    if now?.is_offer() == true { return is_same_request(was, now) }
    was?.is_offer() != true or has_account(before, person_id, account_id)
  })
}

// An offer that's accepted is pending, so any approval comes after that.
pub fn offers_leave_requests_alone(before: State, after: State, account_id: Str) -> Bool {
  after.requests.all_changes(before.requests, (person_id, was, now) => {
    if was?.is_offer() != true and now?.is_offer() != true { return true }
    is_accepted = now?.status is some(:pending)
      and now?.desk_id == was?.desk_id
      and has_account(before, person_id, account_id)
    is_removed = now is none and not after.people.has(person_id)
    is_accepted or is_removed or is_same_request(was?.own(), now?.own())
  })
}

pub fn people_decline_for_themselves(before: State, after: State, account_id: Str) -> Bool {
  after.declines.all_changes(
    before.declines,
    (person_id, _, now) => now is none or has_account(before, person_id, account_id),
  )
}

fn is_same_request(one: read Request?, other: read Request?) -> Bool {
  one?.desk_id == other?.desk_id
    and one?.asked_at == other?.asked_at
    and one?.status == other?.status
}

// ## Moves

pub fn planners_release(before: State, after: State, is_planner: Bool) -> Bool {
  is_planner
    or after.moves.all_changes(before.moves, (_, was, now) => was is not none and now is not none)
}

pub fn releases_are_signed_off(before: State, after: State) -> Bool {
  after.moves.all_changes(before.moves, (_, was, now) => {
    (none, some(move)) = (was, now) else return true
    move.steps.all(step => before.is_signed_off(step.person_id))
  })
}

// Whoever wants a desk that a new move frees is in that move. Nobody at its front can be left out
// either, since its first step would then meet an occupied desk.
pub fn releases_are_whole(before: State, after: State) -> Bool {
  after.moves.all_changes(before.moves, (number, was, now) => {
    (none, some(move)) = (was, now) else return true
    behind = move.steps.filter_map(step => after.promised_to(try step.from))
    behind.all(person_id => after.move_of(person_id) == number)
  })
}

pub fn steps_are_fixed(before: State, after: State) -> Bool {
  after.moves.all_changes(before.moves, (_, was, now) => match (was, now) {
    (some(earlier), some(later)) =>
      earlier.steps == later.steps and -1 <= later.done - earlier.done <= 1
    (some(move), none) | (none, some(move)) => move.done == 0
    (none, none) => true
  })
}

pub fn people_tick_their_own_steps(before: State, after: State, account_id: Str) -> Bool {
  after.moves.all_changes(before.moves, (_, was, now) => {
    (some(earlier), some(later)) = (was, now) else return true
    step = earlier.steps.get(min(earlier.done, later.done)) else return false
    has_account(before, step.person_id, account_id)
  })
}

pub fn moves_end_as_asked(before: State, after: State) -> Bool {
  after.moves.all_changes(before.moves, (_, was, now) => {
    (some(earlier), some(later)) = (was, now) else return true
    if earlier.done == earlier.steps.size or later.done < later.steps.size { return true }
    later.steps.all(step => {
      request = before.requests.get(step.person_id) else return false
      after.desks.get(request.desk_id)?.occupant_id == step.person_id
    })
  })
}

pub fn past_requests_are_copies(before: State, after: State) -> Bool {
  after.past_requests.all_changes(before.past_requests, ((person_id, number), _, now) => {
    past =
      now else return after.moves_with(person_id).has(number) or not after.people.has(person_id)
    before.requests.get(person_id) == past.request and before.moves_with(person_id).has(number)
  })
}

// A change to any table could spoil a move, so the last two look at every one that's unfinished.

pub fn remaining_steps_can_be_done(db: State) -> Bool {
  db.unfinished_moves().all(move => {
    remaining = move.steps[move.done..]
    occupied = move.desks().filter_map(id => (id, try db.desks.get(id)?.occupant_id))
    steps.can_be_done(remaining, Map.of(occupied, seat => seat))
      and remaining.all(step => db.desks.has(step.to))
      and remaining.all(step => step.from is not none or db.desk_of(step.person_id) is none)
  })
}

// Each step goes to the desk that its person's manager approved. The exception is the first step of
// a circle, which goes to a desk that's promised to nobody, and that its last step leaves again.
pub fn steps_keep_promises(db: State) -> Bool {
  db.unfinished_moves().all(move => move.steps.all(step => {
    request = db.requests.get(step.person_id) else return false
    is_stopover =
      move.steps.last() is some(last) and last.from == step.to and last.person_id == step.person_id
    request.status is :approved(_)
      and (request.desk_id == step.to or (is_stopover and db.promised_to(step.to) is none))
  }))
}
