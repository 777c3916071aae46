// What the server saves, and the rules that every change to it has to follow.
import time
import unicode
import server/members
import server/private_rows { Private }
import server/saved_state
import server/store
import ../share/words { Area, Label, Name, Team }
import ./roles { Role }
import ./rules
import ./soundness
import ./steps { follows_the_gap, Step }

// Someone who works in the office. They can be listed and seated before they have an account.
pub data Person { name: Name, team: Team = "", manager_id: Text? = none, account_id: Text? = none }

pub data PersonIndexes {
  name: store.Index<Text>,
  account: store.Index<Text>,
  manager: store.Index<Text>,
}

pub PersonIndexes is store.Indexes<Text, Person> {
  fn add_keys(edit self, _id: Text, person: Person) {
    @name.add_unique(unicode.name_key(person.name))
    if person.account_id is some(id) { @account.add_unique(id) }
    if person.manager_id is some(id) { @manager.add(id) }
  }
}

// A temporary desk is kept empty, for someone to wait at while the rest of their circle moves.
pub data Desk { label: Label, area: Area, is_temporary: Bool = false, occupant_id: Text? = none }

pub data DeskIndexes { label: store.Index<Text>, occupant: store.Index<Text> }

pub DeskIndexes is store.Indexes<Text, Desk> {
  fn add_keys(edit self, _id: Text, desk: Desk) {
    @label.add_unique(unicode.name_key(desk.label))

    // The store refuses any change that would give someone a second desk.
    if desk.occupant_id is some(id) { @occupant.add_unique(id) }
  }
}

// `by` is a person's id.
pub data Decision { by: Text, at: Moment }

// `by` is the planner. `earlier` is the person's own request, which comes back unless they accept.
pub data Offer { by: Text, earlier: TurnedDown? }

pub data TurnedDown {
  desk_id: Text,
  asked_at: Moment,
  decision: Decision,
  is_canceled: Bool,
  offer_number: Int = 0,
}

// A manager approves or refuses, and a planner cancels or offers. An unanswered offer takes the
// place of its person's request, so that it holds its desk and joins a group just as that would.
pub type Status =
  | pending
  | approved(Decision)
  | refused(Decision)
  | canceled(Decision)
  | offered(Offer)

// `stranded_by` is the desk's occupant, if they cleared a turned-down request of their own, or
// declined an offer, while this one was waiting. It's reset when this one is turned down, or they
// leave the desk or have an open request again.
pub data Request {
  desk_id: Text,
  asked_at: Moment,
  status: Status = :pending,
  stranded_by: Text? = none,
  is_behind_a_decline: Bool = false,  // This says which of the two it was.
  offer_number: Int = 0,  // Offers are numbered from 1, which orders those made at the same time.
}

// While a request is open, its desk is promised to its person.
pub fn Request.is_open(self) -> Bool { @status is :pending | :approved(_) | :offered(_) }

pub fn Request.is_offer(self) -> Bool { @status is :offered(_) }

pub fn Request.unstranded(self) -> Request {
  Request { ..self, stranded_by: none, is_behind_a_decline: false }
}

pub fn Request.decision(self) -> Decision? {
  match @status {
    :pending | :offered(_) => none
    :approved(decision) | :refused(decision) | :canceled(decision) => decision
  }
}

pub fn Request.turned_down(self) -> TurnedDown? {
  :refused(decision) | :canceled(decision) = @status else return none
  is_canceled = @status is :canceled(_)
  TurnedDown {
    desk_id: @desk_id,
    asked_at: @asked_at,
    decision,
    is_canceled,
    offer_number: @offer_number,
  }
}

// Returns what its person has asked for themselves. For an offer, that's the earlier request.
pub fn Request.own(self) -> Request? {
  :offered(offer) = @status else return self
  TurnedDown { desk_id, asked_at, decision, is_canceled, offer_number } = try offer.earlier
  status: Status = if is_canceled { :canceled(decision) } else { :refused(decision) }
  Request { desk_id, asked_at, status, offer_number }
}

pub data RequestIndexes { promised_desk: store.Index<Text> }

pub RequestIndexes is store.Indexes<Text, Request> {
  fn add_keys(edit self, _person_id: Text, request: Request) {
    if request.is_open() { @promised_desk.add_unique(request.desk_id) }
  }
}

// A request as it was when its move finished.
pub data PastRequest { request: Request } where request.status is :approved(_)

// Why someone asked, and why they were turned down. Either may be personal.
pub data Notes { reason: Text = "", answer: Text = "" }

// An offer that was declined. The reason may be personal too.
pub data Decline { desk_id: Text, offered_by: Text, at: Moment, reason: Text }

// A group that has been released. Its first `done` steps have been carried out.
pub data Move { steps: List<Step>, done: Size = 0, day: time.Date, released_by: Text }
  where done <= steps.size and follows_the_gap(steps)

pub fn Move.is_finished(self) -> Bool { @done == @steps.size }

pub fn Move.people(self) -> List<Text> {
  claim every id: Text {
    result.has(id) == any step in @steps { step.person_id == id }
  }

  Set.of(@steps.map(step => step.person_id)).into_list()
}

pub fn Move.desks(self) -> List<Text> {
  claim every id: Text {
    result.has(id) == any step in @steps { step.to == id or step.from == id }
  }

  Set.of(@steps.map(step => step.to) + @steps.filter_map(step => step.from)).into_list()
}

pub spec fn Move.holds_person(self, id: Text) -> Bool {
  @done < @steps.size and any step in @steps { step.person_id == id }
}

pub spec fn Move.holds_desk(self, id: Text) -> Bool {
  @done < @steps.size and any step in @steps { step.to == id or step.from == id }
}

// These have only the unfinished moves, so a move lets its people and desks go when it ends.
pub data MoveIndexes {
  day: store.Index<time.Date>,
  person: store.Index<Text>,
  desk: store.Index<Text>,
}

pub MoveIndexes is store.Indexes<Int, Move> {
  fn add_keys(edit self, _number: Int, move: Move) {
    claim every id: Text {
      @person.has(id) == ((old @person).has(id) or move.holds_person(id))
    }

    claim every id: Text {
      @desk.has(id) == ((old @desk).has(id) or move.holds_desk(id))
    }

    if move.is_finished() { return }
    @day.add(move.day)
    spec var people_added = 0, desks_added = 0
    for id in move.people() {
      invariant has_gained(old @person, @person, move.people()[..people_added])

      @person.add_unique(id)
      spec people_added += 1
    }

    for id in move.desks() {
      invariant has_gained(old @desk, @desk, move.desks()[..desks_added])

      @desk.add_unique(id)
      spec desks_added += 1
    }
  }
}

spec fn has_gained(before: store.Index<Text>, after: store.Index<Text>, ids: [Text]) -> Bool {
  every id: Text { after.has(id) == (before.has(id) or ids.has(id)) }
}

// An event has names and not ids, so that it outlasts the people and desks in it.
pub data Event { at: Moment, text: Text }

pub type State {
  pub people: store.Table<Text, Person, store.InMemory, PersonIndexes> = store.Table(),
  pub desks: store.Table<Text, Desk, store.InMemory, DeskIndexes> = store.Table(),

  // The key of these three is the person's id.
  pub requests: store.Table<Text, Request, store.InMemory, RequestIndexes> = store.Table(),
  pub notes: store.Table<Text, Private<Notes>> = store.Table(),
  pub declines: store.Table<Text, Private<Decline>> = store.Table(),
  pub offers_made: Int = 0,

  // The turn-downs that haven't been forgotten. The key is the desk's id and then the person's.
  pub turn_downs: store.Table<(Text, Text), ()> = store.Table(),
  pub has_all_turn_downs: Bool = false,  // It's false in data from before there was that table.

  // A move's key is its number, which isn't used again even if the move is called off.
  pub moves: store.Table<Int, Move, store.InMemory, MoveIndexes> = store.Table(),
  pub moves_released: Int = 0,

  // The key of these two is the person's id, and then their finished move's number.
  pub past_requests: store.Table<(Text, Int), PastRequest> = store.Table(),
  pub past_notes: store.Table<(Text, Int), Private<Notes>> = store.Table(),

  pub history: store.Table<Text, Event> = store.Table(),

  // News that's waiting for an earlier email. The key is the person's id and then the news's own.
  pub outbox: store.Table<(Text, Text), Text> = store.Table(),
}

pub State is store.Tables

pub const database = saved_state.Database<State>.new()

// People sign in with an email address that they've shown is theirs. Their session is in a cookie.
pub const store_options: saved_state.Options = saved_state.Options {
  members: members.Options {
    token_transport: :cookie,
    names: :confirmed_emails,
    top_role: Role.admin.rank(),  // This lets one admin remove another who has left.
  },
}

pub State is saved_state.Stored {
  keeps_members = true
  keeps_jobs = true
  staff_role = Role.planner.rank()

  // These run after every change, and one that breaks a rule saves nothing. A `proved require` also
  // shows that no mutation can break its rule.
  fn rules(before: State, after: State, edit tx: saved_state.Tx) {
    is_planner = tx.role >= Role.planner.rank()

    kept_lists = tx.keeps_rule(
      "only a planner changes the lists of people and desks",
      is_planner or (rules.same_people(before, after) and rules.same_desks(before, after)),
    )
    proved require kept_lists

    kept_managing = tx.keeps_rule(
      "only an admin changes who manages someone who is listed",
      tx.role >= Role.admin.rank() or rules.same_managers(before, after),
    )
    proved require kept_managing

    kept_seats =
      tx.keeps_rule("nobody is put at an occupied desk", rules.nobody_is_displaced(before, after))
    proved require kept_seats

    kept_moving = tx.keeps_rule(
      "people only change desks by their own step",
      is_planner or rules.seating_follows_own_step(before, after, tx.user_id),
    )
    proved require kept_moving

    kept_asking = tx.keeps_rule(
      "nobody asks for someone else",
      rules.people_ask_for_themselves(before, after, tx.user_id),
    )
    proved require kept_asking

    kept_withdrawing = tx.keeps_rule(
      "nobody withdraws for someone else",
      rules.people_withdraw_for_themselves(before, after, tx.user_id),
    )
    proved require kept_withdrawing

    kept_offering = is_planner or rules.only_own_offer_is_answered(before, after, tx.user_id)
    tx.guard_rule("only a planner makes or withdraws an offer", kept_offering)

    kept_accepting = rules.offers_leave_requests_alone(before, after, tx.user_id)
    tx.guard_rule("an offer only changes a request if its person accepts it", kept_accepting)

    kept_declining = tx.keeps_rule(
      "nobody declines for someone else",
      rules.people_decline_for_themselves(before, after, tx.user_id),
    )
    proved require kept_declining

    kept_deciding = tx.keeps_rule(
      "only a person's manager approves or refuses",
      rules.managers_decide(before, after, tx.user_id),
    )
    proved require kept_deciding

    kept_decisions = tx.keeps_rule(
      "nobody else reopens a request",
      rules.decisions_stand(before, after, tx.user_id),
    )
    proved require kept_decisions

    kept_turn_downs = tx.keeps_rule(
      "a turn-down lasts until there's a new occupant or an approval",
      rules.turn_downs_are_remembered(before, after),
    )
    proved require kept_turn_downs

    kept_ready = tx.keeps_rule(
      "asking again after a turn-down doesn't hold up a ready group",
      rules.ready_groups_are_left_alone(before, after),
    )
    proved require kept_ready

    kept_canceling = tx.keeps_rule(
      "only a planner cancels a request",
      is_planner or rules.nothing_is_canceled(before, after),
    )
    proved require kept_canceling

    kept_releasing = tx.keeps_rule(
      "only a planner releases a move or calls it off",
      rules.planners_release(before, after, is_planner),
    )
    proved require kept_releasing

    kept_steps = tx.keeps_rule(
      "released steps never change, and are done one at a time",
      rules.steps_are_fixed(before, after),
    )
    proved require kept_steps

    kept_ticking = tx.keeps_rule(
      "only a step's own person or a planner ticks it off or undoes it",
      is_planner or rules.people_tick_their_own_steps(before, after, tx.user_id),
    )
    proved require kept_ticking

    kept_sign_offs = tx.keeps_rule(
      "nobody is released without their manager's approval",
      rules.releases_are_signed_off(before, after),
    )
    proved require kept_sign_offs

    tx.guard_rule("a group is released whole", rules.releases_are_whole(before, after))

    kept_past = tx.keeps_rule(
      "a finished move keeps its requests as they were",
      rules.past_requests_are_copies(before, after),
    )
    proved require kept_past

    kept_history = tx.keeps_rule(
      "the history is never rewritten",
      after.history.all_old_rows(before.history, _ => false),
    )
    proved require kept_history

    have_all_arrived = rules.moves_end_as_asked(before, after)
    tx.guard_rule("a move ends with everyone at the desk that they asked for", have_all_arrived)

    // These rest on no guard. The mutations themselves keep every unfinished move on track, finish
    // it properly, leave each offer to its person and the planners, and release only whole groups.
    if not tx.skips_proof {
      proved require if soundness.is_sound(before) { soundness.is_sound(after) }
      proved require if soundness.is_sound(before) { have_all_arrived }
      proved require if soundness.is_sound(before) { kept_offering }
      proved require if soundness.is_sound(before) { kept_accepting }
      proved require if soundness.is_sound(before) {
        soundness.releases_only_whole_groups(before, after)
      }
    }
  }

  // These do the same, and a new release also tests them on the rows that it finds.
  fn invariants(before: State, after: State, edit checks: saved_state.Checks) {
    kept_managers = checks.keeps_rule(
      "nobody is their own manager",
      rules.nobody_manages_themselves(before, after),
    )
    proved require kept_managers

    kept_promises = checks.keeps_rule(
      "two people are never promised the same desk",
      rules.desks_are_promised_once(before, after),
    )
    proved require kept_promises

    checks.guard_rule(
      "every step that's left can be done",
      rules.remaining_steps_can_be_done(after),
    )
    checks.guard_rule(
      "steps lead to the desks that were approved",
      rules.steps_keep_promises(after),
    )

    // Every change is proved to keep the rows sound, so they're only walked at a start, when
    // `before` is empty.
    if before.people.size() == 0 { soundness.guard_all_rows(after, edit checks) }
    proved require if soundness.is_sound(before) and checks.have_passed() {
      soundness.is_sound(after)
    }
  }
}

pub fn State.name_of(self, person_id: Str) -> Text {
  @people.get(person_id)?.name else "Someone who has left"
}

pub fn State.manager_of(self, person_id: Str) -> Text? { @people.get(person_id)?.manager_id }

pub fn State.reports_of(self, manager_id: Str) -> List<Text> {
  claim every id: Text {
    result.has(id) == (@people.row(id)?.manager_id == manager_id)
  }

  @people.all_with_key(it => it.manager, manager_id).keys()
}

pub fn State.person_named(self, name: Str) -> Text? {
  (try @people.find(it => it.name, unicode.name_key(name))).0
}

pub fn State.label_of(self, desk_id: Str) -> Text {
  @desks.get(desk_id)?.label else "a removed desk"
}

pub fn State.desk_labeled(self, label: Str) -> Text? {
  (try @desks.find(it => it.label, unicode.name_key(label))).0
}

pub fn State.desk_of(self, person_id: Str) -> Text? {
  claim every id: Text { (result == id) == (@occupant(id) == person_id) }

  (try @desks.find(it => it.occupant, person_id)).0
}

pub fn State.promised_to(self, desk_id: Str) -> Text? {
  claim every id: Text { (result == id) == (@wanted_by(id) == desk_id) }

  (try @requests.find(it => it.promised_desk, desk_id)).0
}

pub fn State.open_request(self, person_id: Str) -> Request? {
  request = try @requests.get(person_id)
  if request.is_open() { request } else { none }
}

pub fn State.has_offer(self, person_id: Str) -> Bool {
  @requests.get(person_id)?.status is some(:offered(_))
}

// Whether this person's request has been approved by whoever is their manager now.
pub fn State.is_signed_off(self, person_id: Str) -> Bool {
  // A rule and the planning both call this, so only this claim would notice a mistake in it.
  claim result == @has_sign_off(person_id)

  @requests.get(person_id)?.status is some(:approved(decision))
    and @manager_of(person_id) == decision.by
}

pub fn State.unfinished_moves(self) -> List<Move> { @moves.all_by(it => it.day).values() }

// Use this in a loop over people, since `move_of` copies the move with all its steps.
pub fn State.is_in_a_move(self, person_id: Str) -> Bool {
  claim result == @is_moving(person_id)

  not @moves_with(person_id).is_empty()
}

// This has at most one number, and doesn't copy the move either.
pub fn State.moves_with(self, person_id: Str) -> List<Int> {
  claim every number: Int {
    result.has(number) == (@moves.row(number) is some(move) and move.holds_person(person_id))
  }

  @moves.all_with_key(it => it.person, person_id).keys()
}

pub fn State.move_of(self, person_id: Str) -> Int? {
  claim every number: Int {
    (result == number) == (@moves.row(number) is some(move) and move.holds_person(person_id))
  }

  (try @moves.find(it => it.person, person_id)).0
}

pub fn State.move_using(self, desk_id: Str) -> Int? {
  claim every number: Int {
    (result == number) == (@moves.row(number) is some(move) and move.holds_desk(desk_id))
  }

  (try @moves.find(it => it.desk, desk_id)).0
}

// ## Words for claims
// These read the rows themselves, so a mistake in an index can't get into a claim too.

pub spec fn State.occupant(self, desk_id: Text) -> Text? { @desks.row(desk_id)?.occupant_id }

// The desk that this person's open request or offer is for.
pub spec fn State.wanted_by(self, person_id: Text) -> Text? {
  request = @requests.row(person_id) else return none
  if request.status is :pending | :approved(_) | :offered(_) { request.desk_id } else { none }
}

pub spec fn State.is_offered(self, person_id: Text) -> Bool {
  @requests.row(person_id)?.status is some(:offered(_))
}

pub spec fn State.is_turned_down(self, person_id: Text) -> Bool {
  @requests.row(person_id)?.status is some(:refused(_) | :canceled(_))
}

// The occupant has been turned down, or cleared a turn-down or declined an offer while this person
// waited for their desk.
pub spec fn State.is_stranded_by(self, person_id: Text, occupant_id: Text) -> Bool {
  @is_turned_down(occupant_id)
    or (@requests.row(occupant_id) is none and @requests.row(person_id)?.stranded_by == occupant_id)
}

pub spec fn State.has_sign_off(self, person_id: Text) -> Bool {
  @requests.row(person_id)?.status is some(:approved(approval))
    and @people.row(person_id)?.manager_id == approval.by
}

pub spec fn State.is_moving(self, person_id: Text) -> Bool {
  any number: Int {
    @moves.row(number) is some(move) and move.holds_person(person_id)
  }
}

// They have an offer, or an open request that hasn't been released.
pub spec fn State.is_waiting(self, person_id: Text) -> Bool {
  @wanted_by(person_id) is not none and not @is_moving(person_id)
}

// Nobody has this desk or is counting on it.
pub spec fn State.is_spare(self, desk_id: Text) -> Bool {
  @desks.row(desk_id) is some(desk)
    and desk.occupant_id is none
    and (every id: Text { @wanted_by(id) != desk_id })
    and not any number: Int {
      @moves.row(number) is some(move) and move.holds_desk(desk_id)
    }
}

pub spec fn State.promises_each_desk_once(self) -> Bool {
  every one: Text {
    every other: Text {
      if @wanted_by(one) is some(id) and @wanted_by(other) == id { one == other }
    }
  }
}
