// What the server saves. This module's other parts are in state/.
part state/rule_list, state/lookups, state/claim_words, state/upgrades

import time
import unicode
import server/members
import server/private_rows { Private }
import server/saved_state
import server/store
import ../share/words { Area, Label, Name, Team }
import ./roles { Role }
import ./rules
import ./soundness
import ./start_check
import ./steps { follows_the_gap, Step }

// ## People and desks

// Someone who works in the office. They can be listed and seated before they have an account.
pub data Person { name: Name, team: Team = "", manager_id: Text? = none, account_id: Text? = none }

pub data PersonIndexes {
  name: store.Index<Text>,
  account: store.Index<Text>,
  manager: store.Index<Text>,
}

pub PersonIndexes is store.Indexes<Text, Person> {
  fn add_keys(edit self, _id: Text, person: Person) {
    @name.add_unique(unicode.name_key(person.name))
    if person.account_id is some(id) { @account.add_unique(id) }
    if person.manager_id is some(id) { @manager.add(id) }
  }
}

// A temporary desk is kept empty, for someone to wait at while the rest of their circle moves.
pub data Desk { label: Label, area: Area, is_temporary: Bool = false, occupant_id: Text? = none }

pub data DeskIndexes { label: store.Index<Text>, occupant: store.Index<Text> }

pub DeskIndexes is store.Indexes<Text, Desk> {
  fn add_keys(edit self, _id: Text, desk: Desk) {
    @label.add_unique(unicode.name_key(desk.label))

    // The store refuses any change that would give someone a second desk.
    if desk.occupant_id is some(id) { @occupant.add_unique(id) }
  }
}

// ## Requests and offers

// `by` is a person's id.
pub data Decision { by: Text, at: Moment }

// `by` is the planner. `earlier` is the person's own request, which comes back unless they accept.
pub data Offer { by: Text, earlier: SetAsideRequest? }

// A refused or canceled request, as it's kept while an offer has its place.
pub data SetAsideRequest {
  desk_id: Text,
  asked_at: Moment,
  decision: Decision,
  is_canceled: Bool,
  offer_number: Int = 0,
}

// A manager approves or refuses, and a planner cancels or offers. An unanswered offer takes the
// place of its person's request, so that it holds its desk and joins a group just as that would.
pub type Status =
  | pending
  | approved(Decision)
  | refused(Decision)
  | canceled(Decision)
  | offered(Offer)

pub type StrandingCause = turn_down | decline

// The occupant of a request's desk cleared a turned-down request of their own, or declined an
// offer, while this one was waiting. stranding.stet keeps it up to date, and it goes if this one is
// turned down.
pub data Stranding { occupant_id: Text, cause: StrandingCause }

pub data Request {
  desk_id: Text,
  asked_at: Moment,
  status: Status = :pending,
  stranding: Stranding? = none,
  offer_number: Int = 0,  // Offers are numbered from 1, which orders those made at the same time.
}

// While a request is open, its desk is promised to its person.
pub fn Request.is_open(self) -> Bool { @status is :pending | :approved(_) | :offered(_) }

pub fn Request.is_offer(self) -> Bool { @status is :offered(_) }

pub fn Request.decision(self) -> Decision? {
  match @status {
    :pending | :offered(_) => none
    :approved(decision) | :refused(decision) | :canceled(decision) => decision
  }
}

// Returns none unless this request has been refused or canceled.
pub fn Request.set_aside(self) -> SetAsideRequest? {
  :refused(decision) | :canceled(decision) = @status else return none
  is_canceled = @status is :canceled(_)
  SetAsideRequest {
    desk_id: @desk_id,
    asked_at: @asked_at,
    decision,
    is_canceled,
    offer_number: @offer_number,
  }
}

// Returns what its person has asked for themselves. For an offer, that's the earlier request.
pub fn Request.own(self) -> Request? {
  :offered(offer) = @status else return self
  SetAsideRequest { desk_id, asked_at, decision, is_canceled, offer_number } = try offer.earlier
  status: Status = if is_canceled { :canceled(decision) } else { :refused(decision) }
  Request { desk_id, asked_at, status, offer_number }
}

pub data RequestIndexes { promised_desk: store.Index<Text> }

pub RequestIndexes is store.Indexes<Text, Request> {
  fn add_keys(edit self, _person_id: Text, request: Request) {
    if request.is_open() { @promised_desk.add_unique(request.desk_id) }
  }
}

// A request as it was when its move finished.
pub data PastRequest { request: Request } where request.status is :approved(_)

// Why someone asked, and why they were turned down. Either may be personal.
pub data Notes { reason: Text = "", answer: Text = "" }

// An offer that was declined. The reason may be personal too.
pub data Decline { desk_id: Text, offered_by: Text, at: Moment, reason: Text }

// ## Moves

// A group that has been released. Its first `done` steps have been carried out.
pub data Move { steps: List<Step>, done: Size = 0, day: time.Date, released_by: Text }
  where done <= steps.size and follows_the_gap(steps)

pub fn Move.is_finished(self) -> Bool { @done == @steps.size }

pub fn Move.people(self) -> List<Text> {
  claim every id: Text {
    result.has(id) == any step in @steps { step.person_id == id }
  }

  Set.of(@steps.map(step => step.person_id)).into_list()
}

pub fn Move.desks(self) -> List<Text> {
  claim every id: Text {
    result.has(id) == any step in @steps { step.to == id or step.from == id }
  }

  Set.of(@steps.map(step => step.to) + @steps.filter_map(step => step.from)).into_list()
}

pub spec fn Move.holds_person(self, id: Text) -> Bool {
  @done < @steps.size and any step in @steps { step.person_id == id }
}

pub spec fn Move.holds_desk(self, id: Text) -> Bool {
  @done < @steps.size and any step in @steps { step.to == id or step.from == id }
}

// These have only the unfinished moves, so a move lets its people and desks go when it ends.
pub data MoveIndexes {
  day: store.Index<time.Date>,
  person: store.Index<Text>,
  desk: store.Index<Text>,
}

pub MoveIndexes is store.Indexes<Int, Move> {
  fn add_keys(edit self, _number: Int, move: Move) {
    claim every id: Text {
      @person.has(id) == ((old @person).has(id) or move.holds_person(id))
    }

    claim every id: Text {
      @desk.has(id) == ((old @desk).has(id) or move.holds_desk(id))
    }

    if move.is_finished() { return }
    @day.add(move.day)
    spec var people_added = 0, desks_added = 0
    for id in move.people() {
      invariant has_gained(old @person, @person, move.people()[..people_added])

      @person.add_unique(id)
      spec people_added += 1
    }

    for id in move.desks() {
      invariant has_gained(old @desk, @desk, move.desks()[..desks_added])

      @desk.add_unique(id)
      spec desks_added += 1
    }
  }
}

spec fn has_gained(before: store.Index<Text>, after: store.Index<Text>, ids: [Text]) -> Bool {
  every id: Text { after.has(id) == (before.has(id) or ids.has(id)) }
}

// ## The store

// An event has names and not ids, so that it outlasts the people and desks in it.
pub data Event { at: Moment, text: Text }

pub type State {
  pub people: store.Table<Text, Person, store.InMemory, PersonIndexes> = store.Table(),
  pub desks: store.Table<Text, Desk, store.InMemory, DeskIndexes> = store.Table(),

  // The key of these three is the person's id.
  pub requests: store.Table<Text, Request, store.InMemory, RequestIndexes> = store.Table(),
  pub notes: store.Table<Text, Private<Notes>> = store.Table(),
  pub declines: store.Table<Text, Private<Decline>> = store.Table(),
  pub offers_made: Int = 0,

  // The turn-downs that haven't been forgotten. The key is the desk's id and then the person's.
  pub turn_downs: store.Table<(Text, Text), ()> = store.Table(),
  pub has_all_turn_downs: Bool = false,  // It's false in data from before there was that table.

  // A move's key is its number, which isn't used again even if the move is called off.
  pub moves: store.Table<Int, Move, store.InMemory, MoveIndexes> = store.Table(),
  pub moves_released: Int = 0,

  // The key of these two is the person's id, and then their finished move's number.
  pub past_requests: store.Table<(Text, Int), PastRequest> = store.Table(),
  pub past_notes: store.Table<(Text, Int), Private<Notes>> = store.Table(),

  pub history: store.Table<Text, Event> = store.Table(),

  // News that's waiting for an earlier email. The key is the person's id and then the news's own.
  pub outbox: store.Table<(Text, Text), Text> = store.Table(),
}

pub State is store.Tables

pub const database = saved_state.Database<State>.new()

// People sign in with an email address that they've shown is theirs. Their session is in a cookie.
pub const store_options: saved_state.Options = saved_state.Options {
  members: members.Options {
    token_transport: :cookie,
    names: :confirmed_emails,
    top_role: Role.admin.rank(),  // This lets one admin remove another who has left.
  },
}
