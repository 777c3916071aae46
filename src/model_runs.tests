// Draws the runs of actions that model_comparison.tests plays. Some actions should be refused.
import random
import ./model { Action, Model }

pub const movers: List<Text> = ["Ann", "Bo", "Cy", "Di", "Ed", "Flo"]
pub const managers: List<Text> = ["Max", "Nia"]
pub const labels: List<Text> = ["D1", "D2", "D3", "D4", "D5", "D6", "D7", "D8"]

// Every run has requests, decisions and moves. Its theme says what else it leans toward.
pub table Theme | has_offers: Bool | has_undos: Bool {
  requests      | false            | false
  offers        | true             | false
  undos         | false            | true
  everything    | true             | true
}

pub data Run { seed: Int, theme: Theme, length: Int }

// These are fixed, so that model_situations.tests can tell what they meet.
pub const long_runs: List<Run> =
  List.filled_by(13, i => Run { seed: i + 1, theme: theme_for(i + 1), length: 900 })

table theme_for(seed: Int) -> Theme {
  1..=5 => :requests
  6..=9 => :offers
  else  => :undos
}

// The movers sit at D1 to D6, D7 is empty, and D8 is kept as temporary.
pub fn new_model() -> Model {
  var model = Model { desks: labels, kept: Set.of([labels[7]]), seats: Map(), managers: Map() }
  for i, name in movers {
    (model.seats[name], model.managers[name]) = (labels[i], managers[i % 2])
  }

  model
}

pub fn Run.actions(self) -> List<Action> {
  var model = new_model(), dice = random.new(@seed), actions = List<Action>()
  for turn in 0..@length {
    pestering = if turn % 100 >= 80 { pester(model, edit dice) } else { none }
    offering = if @theme.has_offers { choose_about_offers(model, edit dice) } else { none }
    undoing = if @theme.has_undos { choose_about_undoing(model, edit dice) } else { none }
    action = undoing else (offering else (pestering else choose(model, edit dice)))
    if model.allows(action) { model.apply(action) }
    actions.push(action)
  }

  actions
}

// ## Choosing the next action

// This leans toward what pure chance seldom does, such as closing a circle or finishing a move.
fn choose(model: Model, edit dice: random.Rng) -> Action {
  (name, desk) = (movers[dice.below(movers.size)], labels[dice.below(labels.size)])
  (own_manager, any_manager) = (model.managers[name], managers[dice.below(managers.size)])
  (answer, behind) = (model.asked.get(name)?.answer, model.line_from(name))
  being_left = model.moves.first_where(move => not move.is_circle)?.hops.last()?.from
  empty_desks = labels.filter(it => model.occupant(it) is none)
  match (dice.below(40), model.move_of(name)) {
    (0, _) => :ask(name, desk)
    (1, _) => :seat(name, desk)
    (2, _) => if dice.below(2) == 0 { :clear(desk) } else { :replace_person(name) }
    (3, _) => :replace_desk(desk, is_kept: model.kept.is_empty() and dice.below(2) == 0)
    (4 | 5, _) => :change_manager(name, any_manager)
    (6, _) if answer is not none => :withdraw(name)
    (7, _) if answer is not none => :cancel(name)
    (8 | 9, _) if answer is not none => :refuse(name, any_manager)
    (10 | 11, _) if answer is not none => :approve(name, any_manager)
    (12 | 13, some(move)) => :call_off(move.number)
    (14..=20, some(move)) => :untick(move.number, dice.below(move.hops.size))
    (21..=30, some(move)) => :tick(move.number, dice.below(move.hops.size))
    (_, some(move)) => :tick(move.number, move.done)
    (12..=29, _) if answer is some(:refused | :canceled) and behind.size > 1 => :withdraw(name)
    (12..=15, _) if model.is_stayer(name) => :clear(model.seats[name])
    (16..=25, _) if model.is_stayer(name) => :refuse(behind[1], model.managers[behind[1]])
    (36..=39, _) if model.wanted_by(name) is not none and model.is_another_group_ready(name) =>
      :refuse(name, own_manager)
    (30..=39, _) if answer is some(:refused) and empty_desks.has(model.asked[name].desk) =>
      :replace_desk(model.asked[name].desk, is_kept: false)
    (12..=29, _) if not model.seats.has(name) => :seat(name, desk)
    (_, _) if answer is some(:pending) and dice.below(8) > 0 => :approve(name, own_manager)
    (_, _) if model.wanted_by(name) is not none => :release(name)
    (12..=25, _) if being_left is some(left) => :ask(name, left)
    (12..=35, _) if behind.size > 1 =>
      :ask(name, model.seats.get(behind[behind.size - 1]) else desk)
    else => :ask(name, desk)
  }
}

// Returns none when it's the turn of some other action.
fn choose_about_offers(model: Model, edit dice: random.Rng) -> Action? {
  (name, desk) = (movers[dice.below(movers.size)], labels[dice.below(labels.size)])
  (has_offer, answer) = (model.offers.has(name), model.asked.get(name)?.answer)
  is_in_the_way = model.wanted_by(name) is none and model.line_from(name).size > 1

  // Chance alone would seldom have someone refused, offered a desk, decline it and be approved.
  if movers.first_where(
    it => model.asked.get(it)?.answer is some(:refused) and model.line_from(it).size > 1
  ) is some(refused) and dice.below(3) == 0 {
    if model.offers.has(refused) { return :decline(refused) }
    return if model.is_stayer(refused) {
      :approve(refused, model.managers[refused])
    } else {
      :offer(refused, desk)
    }
  }

  match dice.below(20) {
    0 => :offer(name, desk)
    1 => :lay_out(
      List.filled_by(2, _ => (movers[dice.below(movers.size)], labels[dice.below(labels.size)]))
    )
    2 | 3 => :lay_out(likely_layout(model, edit dice))
    4..=7 if has_offer => :accept(name)
    8..=11 if has_offer => :decline(name)
    12..=14 if has_offer => :withdraw_offer(name)
    4..=9 if is_in_the_way => :offer(name, desk)
    10 | 11 if answer is some(:refused | :canceled) =>
      :offer(name, if labels.has(model.asked[name].desk) { model.asked[name].desk } else { desk })
    else => none
  }
}

// Undoes a finished move, or puts something in the way of that. Returns none for any other turn.
fn choose_about_undoing(model: Model, edit dice: random.Rng) -> Action? {
  (name, desk) = (movers[dice.below(movers.size)], labels[dice.below(labels.size)])
  if model.offers.has(name) {
    return if dice.below(2) == 0 { :accept(name) } else { :decline(name) }
  }

  if model.moves.first() is some(move) and dice.below(3) == 0 {
    return :tick(move.number, move.done)
  }

  // This makes for circles that borrow a desk, which anyone can then ask for.
  if model.kept.has(desk) { return :replace_desk(desk, is_kept: false) }
  behind = model.line_from(name)
  if behind.size > 1 and model.wanted_by(name) is none and dice.below(2) == 0 {
    return :ask(name, model.seats.get(behind[behind.size - 1]) else desk)
  }

  // With two obstacles, a refusal wouldn't show that the server knew of both.
  numbers = model.finished.keys().filter(it => model.obstacles_to_undoing(it).size <= 1)
  if numbers.is_empty() { return none }
  move = model.finished[numbers[dice.below(numbers.size)]].move
  (first, last) = (move.hops[0], move.hops[move.hops.size - 1])
  back = if last.from is some(left) and labels.has(left) { left } else { desk }
  if dice.below(4) == 0 { return :untick(move.number, move.hops.size - 1) }
  if not model.obstacles_to_undoing(move.number).is_empty() { return none }
  match dice.below(24) {
    0 => :replace_desk(back, is_kept: false)
    1 => :seat(name, back)
    2 => :replace_person(first.name)
    3..=5 => :offer(first.name, desk)
    6 => :ask(name, last.to)
    7..=11 => :ask(name, back)
    12 => :untick(move.number, 0)
    else => none
  }
}

// Most of these rows are skipped or allowed.
fn likely_layout(model: Model, edit dice: random.Rng) -> List<(Text, Text)> {
  var free = labels.filter(
    desk => not model.kept.has(desk) and movers.all(name => model.wanted_by(name) != desk)
  )
  dice.shuffle(edit free)
  var rows = movers.filter_map(name => (name, try model.wanted_by(name)))
  for name in movers {
    if model.wanted_by(name) is none and dice.below(2) == 0 and free.pop() is some(desk) {
      rows.push((name, desk))
    }
  }

  dice.shuffle(edit rows)
  rows
}

// Has someone keep after a desk whose occupant has been approved to leave it for an empty one.
fn pester(model: Model, edit dice: random.Rng) -> Action? {
  leaver = try model.waiting().first_where(
    it => model.wish(it).answer is :approved(_) and model.occupant(model.asked[it].desk) is none
  )
  desk = try model.seats.get(leaver)
  name = try movers.first_where(it => model.move_of(it) is none and it != leaver)
  if model.asked.get(name)?.desk != desk { return :ask(name, desk) }
  match (dice.below(6), model.asked[name].answer) {
    (0, _) => :withdraw(name)
    (1, :pending) => :cancel(name)
    (_, :pending) => :refuse(name, model.managers[name])
    (1..=3, :refused) => :approve(name, model.managers[name])
    (_, :approved(_)) => :withdraw(name)
    else => :ask(name, desk)
  }
}
