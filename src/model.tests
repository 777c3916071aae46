// A slow, plain office that follows NOTES.md, for model_comparison.tests to compare the server
// with. It knows people by name and desks by label, and shares no code with the server.

pub type Action =
  | ask(name: Text, desk: Text)
  | withdraw(name: Text)
  | approve(name: Text, by: Text)
  | refuse(name: Text, by: Text)
  | cancel(name: Text)
  | offer(name: Text, desk: Text)
  | lay_out(rows: List<(Text, Text)>)
  | withdraw_offer(name: Text)
  | accept(name: Text)
  | decline(name: Text)
  | change_manager(name: Text, manager: Text)
  | replace_person(name: Text)  // They're removed, and a newcomer is listed under their name.
  | seat(name: Text, desk: Text)
  | clear(desk: Text)
  | replace_desk(desk: Text, is_kept: Bool)
  | release(name: Text)
  | call_off(number: Int)
  | tick(number: Int, position: Int)
  | untick(number: Int, position: Int)

pub type Answer = pending | approved(by: Text) | refused | canceled
pub data Asked { desk: Text, order: Int, answer: Answer = :pending }
pub type Memory = remembered | approved_since | new_occupant

// That order is of who was behind.
pub data Stayer { name: Text, desk: Text, waiting_order: Int, has_declined: Bool }
pub data Hop { name: Text, from: Text?, to: Text }
pub data Released { number: Int, hops: List<Hop>, is_circle: Bool, done: Int = 0 }

// A desk that has since been replaced is renamed in `move`, and a person leaves `asked`.
pub data Finished { move: Released, asked: Map<Text, Asked> }

pub data Model {
  desks: List<Text>,
  kept: Set<Text>,  // These desks are kept as temporary.
  seats: Map<Text, Text>,
  managers: Map<Text, Text>,
  asked: Map<Text, Asked> = Map(),
  offers: Map<Text, Asked> = Map(),  // Each is the request that accepting would make.
  declines: Map<Text, Text> = Map(),
  turn_downs: Map<(Text, Text), Memory> = Map(),  // The key is a name and a desk.
  stayers: List<Stayer> = [],  // They cleared a turn-down or declined, and still strand someone.
  moves: List<Released> = [],  // These are the unfinished ones.
  finished: Map<Int, Finished> = Map(),  // by number
  times_asked: Int = 0,
  times_released: Int = 0,
}

pub fn Model.allows(self, action: Action) -> Bool {
  match action {
    :ask(name, desk) => @may_have(name, desk)
      and not @offers.has(name)
      and not (@turn_downs.get((name, desk)) is some(:remembered) and @is_ready_to_leave(desk))
    :offer(name, desk) => @wanted_by(name) is none and @allows(:ask(name, desk))
    :lay_out(rows) => @allows_layout(rows)
    :withdraw_offer(name) | :accept(name) | :decline(name) => @offers.has(name)
    :withdraw(name) | :cancel(name) => @move_of(name) is none and not @offers.has(name)
    :replace_person(name) => @move_of(name) is none
    :approve(name, by) =>
      @may_decide(name, by) and (@wanted_by(name) is not none or @may_have(name, @asked[name].desk))
    :refuse(name, by) => @may_decide(name, by)
    :change_manager(_, _) => true
    :seat(name, desk) => @move_of(name) is none and @is_spare(desk) and not @kept.has(desk)
    :clear(desk) => not (@occupant(desk) is some(name) and @move_of(name) is not none)
    :replace_desk(desk, _) => @is_spare(desk)
    :release(name) => @standing(name) == "ready"
    :call_off(number) => @moves.any(move => move.number == number and move.done == 0)
    :tick(number, position) => @moves.any(move => move.number == number and move.done == position)
    :untick(number, position) if @finished.has(number) =>
      position == @finished[number].move.hops.size - 1 and @obstacles_to_undoing(number).is_empty()
    :untick(number, position) =>
      @moves.any(move => move.number == number and move.done == position + 1)
  }
}

pub type Obstacle =
  | person_gone
  | person_elsewhere
  | later_request
  | later_offer
  | new_desk_promised
  | old_desk_gone
  | old_desk_occupied
  | old_desk_in_a_move
  | stopover_promised
  | old_desk_kept

pub fn Model.obstacles_to_undoing(self, number: Int) -> List<Obstacle> {
  Finished { move, asked } = @finished[number]
  back = move.hops[move.hops.size - 1].from
  Obstacle.all.filter(obstacle => match obstacle {
    :person_gone => move.hops.any(hop => not asked.has(hop.name))
    :person_elsewhere => asked.any((name, request) => @seats.get(name) != request.desk)
    :later_request => asked.any((name, _) => @asked.has(name))
    :later_offer => asked.any((name, _) => @offers.has(name))
    :new_desk_promised => asked.any((_, request) => @is_spoken_for(request.desk))
    :old_desk_gone => back is some(desk) and not @desks.has(desk)
    :old_desk_occupied => back is some(desk) and @occupant(desk) is not none
    :old_desk_in_a_move => @moves.any(other => other.hops.any(hop => back == hop.to))
    :stopover_promised => move.is_circle and back is some(desk) and @is_spoken_for(desk)
    :old_desk_kept => not move.is_circle and back is some(desk) and @kept.has(desk)
  })
}

// This makes the offers one after another, which the server doesn't.
fn Model.allows_layout(self, rows: [(Text, Text)]) -> Bool {
  var office = copy self
  for (name, desk) in rows {
    if rows.count(row => row.0 == name or row.1 == desk) > 1 { return false }
    if @skips(name, desk) { continue }
    if not office.allows(:offer(name, desk)) { return false }
    office.apply(:offer(name, desk))
  }

  true
}

pub fn Model.skips(self, name: Str, desk: Str) -> Bool {
  @seats.get(name) == desk or @wanted_by(name) == desk
}

fn Model.may_have(self, name: Str, desk: Str) -> Bool {
  @desks.has(desk)
    and @move_of(name) is none
    and @seats.get(name) != desk
    and not @kept.has(desk)
    and not @is_spoken_for(desk)
}

fn Model.may_decide(self, name: Str, by: Str) -> Bool {
  @managers[name] == by
    and not @offers.has(name)
    and @move_of(name) is none
    and @asked[name].answer is not :canceled
}

pub fn Model.apply(edit self, action: Action) {
  before = copy self
  match action {
    :ask(name, desk) => {
      @times_asked += 1
      @asked[name] = Asked { desk, order: @times_asked }
      @declines.swap_remove(name)
    }
    :offer(name, desk) => {
      @times_asked += 1
      @offers[name] = Asked { desk, order: @times_asked }
      @declines.swap_remove(name)
    }
    :lay_out(rows) => for (name, desk) in rows {
      if not @skips(name, desk) { @apply(:offer(name, desk)) }
    }
    :withdraw_offer(name) => @offers.swap_remove(name)
    :accept(name) => {
      @asked[name] = before.offers[name]
      @offers.swap_remove(name)
    }
    :decline(name) => {
      @declines[name] = before.offers[name].desk
      @offers.swap_remove(name)
      @stay(name, has_declined: true)
    }
    :withdraw(name) => {
      if @wanted_by(name) is none { @stay(name, has_declined: false) }
      @asked.swap_remove(name)
    }
    :approve(name, by) => {
      @asked[name].answer = :approved(by)
      if edit @turn_downs.get((name, before.asked[name].desk)) is some(memory) {
        memory = :approved_since
      }
    }
    :refuse(name, _) | :cancel(name) => {
      @asked[name].answer = if action is :cancel(_) { :canceled } else { :refused }
      @turn_downs[(name, before.asked[name].desk)] = :remembered
    }
    :change_manager(name, manager) => @managers[name] = manager
    :replace_person(name) => {
      @asked.swap_remove(name)
      @offers.swap_remove(name)
      @declines.swap_remove(name)
      @turn_downs.retain(((other, _), _) => other != name)
      for number in @finished.keys() { @finished[number].asked.swap_remove(name) }
      @place(name, none)
    }
    :seat(name, desk) => @place(name, desk)
    :clear(desk) => @seats.retain((_, seat) => seat != desk)
    :replace_desk(desk, is_kept) => {
      if is_kept { @kept.add(desk) } else { @kept.swap_remove(desk) }

      // A request that was turned down is still for the old desk.
      for name in @asked.keys() {
        if @asked[name].desk == desk { @asked[name].desk = "a removed desk" }
      }

      for name in @declines.keys() {
        if @declines[name] == desk { @declines[name] = "a removed desk" }
      }

      for number in @finished.keys() { @finished[number].lose_desk(desk) }
    }
    :release(name) => {
      @times_released += 1
      @moves.push(Released {
        number: @times_released,
        hops: @hops(name),
        is_circle: @is_in_circle(name),
      })
    }
    :call_off(number) => @moves.retain(move => move.number != number)
    :tick(number, position) | :untick(number, position) => {
      if @finished.swap_remove(number) is some(finished) {
        for name, request in finished.asked { @asked[name] = request }
        @moves.push(finished.move)
        @moves.sort_by(move => move.number)
      }

      at = @moves.find_where(move => move.number == number) else panic("it wasn't allowed")
      hop = copy @moves[at].hops[position]
      @moves[at].done += if action is :tick(_, _) { 1 } else { -1 }
      @place(hop.name, if action is :tick(_, _) { hop.to } else { hop.from })
      if @moves[at].done == @moves[at].hops.size {
        move = @moves.remove(at)
        asked = Map.of(move.hops, it => (it.name, @asked[it.name]))
        for name, _ in asked { @asked.swap_remove(name) }
        @finished[number] = Finished { move, asked }
      }
    }
  }

  for (name, desk) in @turn_downs.keys() {
    if @occupant(desk) != before.occupant(desk) { @turn_downs[(name, desk)] = :new_occupant }
  }

  @stayers = @stayers.filter(
    stayer => @waiting().any(name => @wish(name).order == stayer.waiting_order)
      and @seats.get(stayer.name) == stayer.desk
      and @asked_for(stayer.name) is none
  )

  // An old manager's approval only lasts while its move is released.
  for name in @asked.keys() {
    if @asked[name].answer is :approved(by) and by != @managers[name] and @move_of(name) is none {
      @asked[name].answer = :pending
    }
  }
}

fn Finished.lose_desk(edit self, desk: Str) {
  for edit hop in @move.hops {
    if hop.from == desk { hop.from = "a removed desk" }
  }

  for name in @asked.keys() {
    if @asked[name].desk == desk { @asked[name].desk = "a removed desk" }
  }
}

fn Model.stay(edit self, name: Str, has_declined: Bool) {
  next = @line_from(name).get(1) else return
  @stayers.push(Stayer { name, desk: @seats[name], waiting_order: @wish(next).order, has_declined })
}

fn Model.place(edit self, name: Str, desk: Text?) {
  if desk is some(label) { @seats[name] = label } else { @seats.swap_remove(name) }
}

// ## Questions

pub fn Model.occupant(self, desk: Str) -> Text? {
  @seats.keys().first_where(name => @seats[name] == desk)
}

pub fn Model.wish(self, name: Str) -> Asked { @offers.get(name) else @asked[name] }

pub fn Model.wanted_by(self, name: Str) -> Text? {
  if @offers.has(name) { @offers[name].desk } else { @asked_for(name) }
}

fn Model.asked_for(self, name: Str) -> Text? {
  asked = try @asked.get(name)
  if asked.answer is :refused | :canceled { none } else { asked.desk }
}

pub fn Model.move_of(self, name: Str) -> Released? {
  @moves.first_where(move => move.hops.any(hop => hop.name == name))
}

pub fn Model.waiting(self) -> List<Text> {
  @asked.keys().filter(name => @asked_for(name) is not none and @move_of(name) is none)
    + @offers.keys()
}

fn Model.is_spoken_for(self, desk: Str) -> Bool {
  @asked.any((name, _) => @asked_for(name) == desk)
    or @offers.any((_, offer) => offer.desk == desk)
    or @moves.any(move => move.hops.any(hop => hop.to == desk))
}

fn Model.is_spare(self, desk: Str) -> Bool { @occupant(desk) is none and not @is_spoken_for(desk) }

// Returns this person, then whoever is waiting for their desk, and so on.
pub fn Model.line_from(self, name: Str) -> List<Text> {
  var line: List<Text> = [name]
  while @seats.get(line[line.size - 1]) is some(desk) {
    next = @waiting().first_where(other => other != name and @wanted_by(other) == desk) else break
    line.push(next)
  }

  line
}

pub fn Model.is_in_circle(self, name: Str) -> Bool {
  @line_from(name).any(other => @seats.get(other) == @wanted_by(name))
}

// Returns someone's group, in the order that its people leave their desks.
pub fn Model.group_of(self, name: Str) -> List<Text> {
  lines = @waiting().map(other => @line_from(other)).filter(line => line.has(name))
  lines.min_by(line => (-line.size, @wish(line[0]).order)) else panic("they aren't waiting")
}

pub fn Model.standing(self, name: Str) -> Text {
  group = @group_of(name)
  blocker = if @is_in_circle(name) { none } else { @occupant(@wish(group[0]).desk) }
  if blocker is some(other) and @move_of(other) is none {
    return if @asked.has(other) or @is_stayer(other) { "stranded" } else { "blocked" }
  }

  if group.any(other => @offers.has(other)) { return "awaiting_answers" }
  if group.any(other => @asked[other].answer is :pending) { return "needs_sign_offs" }
  if blocker is not none { return "behind_move" }
  if @is_in_circle(name) and @stopover() is none { "needs_temporary_desk" } else { "ready" }
}

pub fn Model.stranded(self) -> List<Text> {
  @waiting().filter(name => @standing(name) == "stranded")
}

pub fn Model.is_stayer(self, name: Str) -> Bool { @stayers.any(it => it.name == name) }

pub fn Model.is_ready_to_leave(self, desk: Str) -> Bool {
  @occupant(desk) is some(name) and @waiting().has(name) and @standing(name) == "ready"
}

pub fn Model.is_another_group_ready(self, name: Str) -> Bool {
  @waiting().any(other => @standing(other) == "ready" and not @group_of(other).has(name))
}

// All the desks are in one area.
fn Model.stopover(self) -> Text? {
  @desks.filter(desk => @is_spare(desk)).min_by(desk => not @kept.has(desk))
}

fn Model.hops(self, name: Str) -> List<Hop> {
  var hops = @group_of(name)
    .map(other => Hop { name: other, from: @seats.get(other), to: @wish(other).desk })
  if @is_in_circle(name) and @stopover() is some(desk) {
    hops.push(Hop { ..hops[0], from: desk })
    hops[0].to = desk
  }

  hops
}

pub fn Model.stage(self, name: Str) -> Text {
  match @asked[name].answer {
    :pending => "pending"
    :approved(_) => if @move_of(name) is none { "approved" } else { "released" }
    :refused => "refused"
    :canceled => "canceled"
  }
}
