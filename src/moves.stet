// Releasing a group, which saves its steps as a numbered move.
import calls { Seen }
import time
import server/backend { Staff, Tx, User }
import ./access { Viewer }
import ./groups { Group, Shape, ShownStep }
import ./past_requests
import ./planning
import ./requests
import ./soundness { is_sound }
import ./standing { Standing }
import ./history
import ./notices
import ./state { Move, State }

pub data ShownMove {
  key number: Int,
  shape: Shape,
  people: List<Text>,
  day: time.Date,
  released_by: Text,
  steps: List<ShownStep>,
  done: Int,
  may_tick: Bool,
  may_untick: Bool,
  why_final: Text?,  // It has finished, and can never be undone.
}

fn shown(db: State, viewer: Viewer, number: Int, move: Move) -> ShownMove {
  (people, why_final) = (move.people(), past_requests.lasting_obstacle(db, number, move))
  ShownMove {
    number,
    shape: groups.shape_of(is_closed: move.steps.size > people.size, size: people.size),
    people: people.map(id => db.name_of(id)),
    day: move.day,
    released_by: db.name_of(move.released_by),
    steps: move.steps.map(step => groups.shown_step(db, step)),
    done: move.done,
    may_tick: move.steps.get(move.done) is some(next) and viewer.may_tick(next),
    may_untick: why_final is none
      and move.steps[..move.done].last() is some(latest)
      and viewer.may_tick(latest),
    why_final,
  }
}

// Lists the newest first.
export query list(user: User, db: State) -> List<ShownMove> {
  viewer = access.viewer(db, user)
  db.moves.all().reversed().map(row => shown(db, viewer, row.key(), row.value()))
}

export query one(user: User, db: State, number: Int) -> ShownMove {
  shown(db, access.viewer(db, user), number, access.move(db, number))
}

// Returns the unfinished move that the caller is in.
export query mine(user: User, db: State) -> ShownMove? {
  viewer = access.viewer(db, user)
  number = try db.move_of(viewer.id)
  shown(db, viewer, number, access.move(db, number))
}

// The group is worked out afresh, and `seen` is only compared with it, so a caller can't release
// part of one, or steps that they haven't seen. Returns the move's number.
export mutation release(
  staff: Staff,
  edit db: State,
  edit tx: Tx,
  seen: Seen<Group>,
  day: time.Date,
) -> Int {
  claim if succeeds and is_sound(old db) { is_sound(db) }
  claim if succeeds and is_sound(old db) {
    soundness.releases_only_whole_groups(old db, db)
      and db.moves.row(result) is some(move)
      and move.holds_person(seen.value.members[0].person.id)
  }

  viewer = access.viewer(db, User.of_staff(staff))
  first = seen.value.members.first() else fail calls.invalid("Choose a group to release.")
  check_not_moving(db, first.person.id)
  plan = planning.plan_with(db, first.person.id)
    else fail calls.invalid("That group has changed, since {first.person.name} is no longer in it.")
  if why_not(plan.standing) is some(reason) { fail calls.invalid(reason) }
  seen.check_unchanged(groups.shown(db, plan))
  if has_passed(day, tx.now) {
    fail calls.invalid("That day has already passed.", field: "day")
  }

  spec released = plan
  db.moves_released += 1
  number = db.moves_released
  db.moves.insert(number, Move { steps: plan.steps, day, released_by: viewer.id })
  history.record(edit db, edit tx, "released move {number}")
  for wish in plan.line {
    notices.tell(edit db, edit tx, wish.person_id, "Your move has been released, for {day}.")
  }

  prove if is_sound(old db) {
    is_sound(db) and soundness.releases_only_whole_groups(old db, db)
  } by {
    soundness.releasing_keeps_it_sound(old db, db, number, released)
    soundness.a_release_is_whole(old db, db, number, released)
  }

  number
}

table why_not(standing: Standing) -> Str? {
  :ready                => none
  :awaiting_answers     => "Not everyone has answered their offer yet."
  :needs_sign_offs      => "Not everyone's manager has agreed yet."
  :needs_temporary_desk => "There's no empty desk to use as a temporary one."
  :stranded             => "This group is stranded."
  :behind_move          => "The move ahead of this group hasn't finished."
  :blocked              => "This group needs a desk that's still taken."
}

// The server doesn't know the office's time zone, and the last one is 12 hours behind UTC.
fn has_passed(day: time.Date, now: Moment) -> Bool { day < time.date(now - 12h) }

// Puts the whole group back on the board, with its sign-offs.
export mutation call_off(_: Staff, edit db: State, edit tx: Tx, number: Int) {
  move = access.move(db, number)
  if move.done > 0 {
    fail calls.invalid("People have already moved, so this can't be called off.")
  }

  db.moves.remove(number)
  history.record(edit db, edit tx, "called off move {number}")
  for person_id in move.people() {
    notices.tell(edit db, edit tx, person_id, "Your move on {move.day} has been called off.")
  }

  requests.reopen_outdated(edit db, edit tx, move.people())
}

// ## What an unfinished move holds
// These two return why a person or a desk has to be left alone, or none if no move holds them.

pub fn hold_on_person(db: State, person_id: Str) -> Text? {
  "{db.name_of(person_id)} is in move {try db.move_of(person_id)}, which has been released."
}

pub fn hold_on_desk(db: State, desk_id: Str) -> Text? {
  number = try db.move_using(desk_id)

  // The desk that a chain's last person leaves can be asked for already.
  if (try db.moves.get(number)).steps.all(step => step.to != desk_id) { return none }
  "{db.label_of(desk_id)} is in use until move {number} has finished."
}

pub fn check_not_moving(db: State, person_id: Str) {
  if hold_on_person(db, person_id) is some(why) { fail calls.invalid(why) }
}
