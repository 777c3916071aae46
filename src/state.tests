// Has everyone do things in any order, and compares the server with a model after each. So it fails
// if the server accepts what it shouldn't, refuses what it should accept, or breaks a rule.
import calls { Seen }
import random
import server/scenarios { Checkpoint, TestClient, checkpoint, kill, start }
import ./account { signed_in }
import ./desks { add_desks, find_desk, seat_at, seating }
import ./floor
import ./layouts { lay_out }
import ./logins { invite_listed, invited }
import ./main { play }
import ./model { Action, Hop, Model, Obstacle }
import ./moves
import ./notices { news_for }
import ./office {
  accept_offer, approve_for, ask_for, board, cancel_for, decline_offer, offer_of, offer_to,
  refuse_for, releasing, withdraw_offer, withdraw_request,
}
import ./people { add_person, change_manager, find_person }
import ./progress
import ./sign_offs
import ./offers
import ./declines
import ./groups

const movers: List<Text> = ["Ann", "Bo", "Cy", "Di", "Ed", "Flo"]
const managers: List<Text> = ["Max", "Nia"]
const labels: List<Text> = ["D1", "D2", "D3", "D4", "D5", "D6", "D7", "D8"]

const long_seeds: [Int] = [1, 2, 3, 4, 5]
const long_seeds_with_offers: [Int] = [6, 7, 8, 9]
const long_seeds_with_undos: [Int] = [10, 11, 12, 13]
const long_run = 900

test "whatever people do, the server agrees with the model, and each next step's desk is empty"
    with scenarios {
  set_time_limit(10m)
  actions = random_actions(long_seeds[each(0..long_seeds.size)], long_run)
  play(() => compare_with_model(actions))
}

test "the same goes when a planner also makes offers" with scenarios {
  set_time_limit(10m)
  seed = long_seeds_with_offers[each(0..long_seeds_with_offers.size)]
  play(() => compare_with_model(random_actions(seed, long_run, has_offers: true)))
}

test "the same goes when finished moves are also undone" with scenarios {
  set_time_limit(10m)
  seed = long_seeds_with_undos[each(0..long_seeds_with_undos.size)]
  play(() => compare_with_model(random_actions(seed, long_run, has_undos: true)))
}

// Run this with `--for` to try more.
test "the same goes for shorter runs in other orders" (seed: u32) with scenarios {
  set_time_limit(5m)
  (has_offers, has_undos) = each((false, false), (true, false), (true, true))
  play(() => compare_with_model(random_actions(seed, 100, has_offers, has_undos)))
}

fn compare_with_model(actions: [Action]) {
  var model = new_model(), cast = cast_for(model)
  for turn, action in actions {
    is_clearing = action is :withdraw(name) and model.wanted_by(name) is none
    board_before = board(cast.admin)
    (stranded_before, since) = (model.stranded(), checkpoint())
    var is_accepted = true
    cast.perform(model, action) catch refusal {
      is_another_manager =
        action is :approve(name, by) | :refuse(name, by) and model.managers[name] != by
      expect refusal.kind == if is_another_manager { :forbidden } else { :invalid }
      if action is :release(name) and stranded_before.has(name) {
        expect refusal.message == "This group is stranded."
      }

      is_accepted = false
    }

    expect (action, is_accepted) == (action, model.allows(action))
    if is_clearing { expect board(cast.admin) == board_before }
    if is_accepted { model.apply(action) }
    scenarios.wait(1s)
    cast.expect_news(since, action, model.stranded(), stranded_before)
    if turn % 100 == 75 {
      kill()
      start([])
    }

    cast.expect_to_see(model)
    expect_clear_paths(cast.admin)
  }
}

// ## Choosing the actions

// The movers sit at D1 to D6, D7 is empty, and D8 is kept as temporary.
fn new_model() -> Model {
  var model = Model { desks: labels, kept: Set.of([labels[7]]), seats: Map(), managers: Map() }
  for i, name in movers {
    (model.seats[name], model.managers[name]) = (labels[i], managers[i % 2])
  }

  model
}

// Some of these should be refused.
fn random_actions(
  seed: Int,
  count: Int,
  has_offers: Bool = false,
  has_undos: Bool = false,
) -> List<Action> {
  var model = new_model(), dice = random.new(seed), actions = List<Action>()
  for turn in 0..count {
    pestering = if turn % 100 >= 80 { pester(model, edit dice) } else { none }
    offering = if has_offers { choose_about_offers(model, edit dice) } else { none }
    undoing = if has_undos { choose_about_undoing(model, edit dice) } else { none }
    action = undoing else (offering else (pestering else choose(model, edit dice)))
    if model.allows(action) { model.apply(action) }
    actions.push(action)
  }

  actions
}

// This leans toward what pure chance seldom does, such as closing a circle or finishing a move.
fn choose(model: Model, edit dice: random.Rng) -> Action {
  (name, desk) = (movers[dice.below(movers.size)], labels[dice.below(labels.size)])
  (own_manager, any_manager) = (model.managers[name], managers[dice.below(managers.size)])
  (answer, behind) = (model.asked.get(name)?.answer, model.line_from(name))
  being_left = model.moves.first_where(move => not move.is_circle)?.hops.last()?.from
  empty_desks = labels.filter(it => model.occupant(it) is none)
  match (dice.below(40), model.move_of(name)) {
    (0, _) => :ask(name, desk)
    (1, _) => :seat(name, desk)
    (2, _) => if dice.below(2) == 0 { :clear(desk) } else { :replace_person(name) }
    (3, _) => :replace_desk(desk, is_kept: model.kept.is_empty() and dice.below(2) == 0)
    (4 | 5, _) => :change_manager(name, any_manager)
    (6, _) if answer is not none => :withdraw(name)
    (7, _) if answer is not none => :cancel(name)
    (8 | 9, _) if answer is not none => :refuse(name, any_manager)
    (10 | 11, _) if answer is not none => :approve(name, any_manager)
    (12 | 13, some(move)) => :call_off(move.number)
    (14..=20, some(move)) => :untick(move.number, dice.below(move.hops.size))
    (21..=30, some(move)) => :tick(move.number, dice.below(move.hops.size))
    (_, some(move)) => :tick(move.number, move.done)
    (12..=29, _) if answer is some(:refused | :canceled) and behind.size > 1 => :withdraw(name)
    (12..=15, _) if model.is_stayer(name) => :clear(model.seats[name])
    (16..=25, _) if model.is_stayer(name) => :refuse(behind[1], model.managers[behind[1]])
    (36..=39, _) if model.wanted_by(name) is not none and is_another_group_ready(model, name) =>
      :refuse(name, own_manager)
    (30..=39, _) if answer is some(:refused) and empty_desks.has(model.asked[name].desk) =>
      :replace_desk(model.asked[name].desk, is_kept: false)
    (12..=29, _) if not model.seats.has(name) => :seat(name, desk)
    (_, _) if answer is some(:pending) and dice.below(8) > 0 => :approve(name, own_manager)
    (_, _) if model.wanted_by(name) is not none => :release(name)
    (12..=25, _) if being_left is some(left) => :ask(name, left)
    (12..=35, _) if behind.size > 1 =>
      :ask(name, model.seats.get(behind[behind.size - 1]) else desk)
    else => :ask(name, desk)
  }
}

// Returns none when it's the turn of some other action.
fn choose_about_offers(model: Model, edit dice: random.Rng) -> Action? {
  (name, desk) = (movers[dice.below(movers.size)], labels[dice.below(labels.size)])
  (has_offer, answer) = (model.offers.has(name), model.asked.get(name)?.answer)
  is_in_the_way = model.wanted_by(name) is none and model.line_from(name).size > 1

  // Chance alone would seldom have someone refused, offered a desk, decline it and be approved.
  if movers.first_where(
    it => model.asked.get(it)?.answer is some(:refused) and model.line_from(it).size > 1
  ) is some(refused) and dice.below(3) == 0 {
    if model.offers.has(refused) { return :decline(refused) }
    return if model.is_stayer(refused) {
      :approve(refused, model.managers[refused])
    } else {
      :offer(refused, desk)
    }
  }

  match dice.below(20) {
    0 => :offer(name, desk)
    1 => :lay_out(
      List.filled_by(2, _ => (movers[dice.below(movers.size)], labels[dice.below(labels.size)]))
    )
    2 | 3 => :lay_out(likely_layout(model, edit dice))
    4..=7 if has_offer => :accept(name)
    8..=11 if has_offer => :decline(name)
    12..=14 if has_offer => :withdraw_offer(name)
    4..=9 if is_in_the_way => :offer(name, desk)
    10 | 11 if answer is some(:refused | :canceled) =>
      :offer(name, if labels.has(model.asked[name].desk) { model.asked[name].desk } else { desk })
    else => none
  }
}

// Undoes a finished move, or puts something in the way of that. Returns none for any other turn.
fn choose_about_undoing(model: Model, edit dice: random.Rng) -> Action? {
  (name, desk) = (movers[dice.below(movers.size)], labels[dice.below(labels.size)])
  if model.offers.has(name) {
    return if dice.below(2) == 0 { :accept(name) } else { :decline(name) }
  }

  if model.moves.first() is some(move) and dice.below(3) == 0 {
    return :tick(move.number, move.done)
  }

  // This makes for circles that borrow a desk, which anyone can then ask for.
  if model.kept.has(desk) { return :replace_desk(desk, is_kept: false) }
  behind = model.line_from(name)
  if behind.size > 1 and model.wanted_by(name) is none and dice.below(2) == 0 {
    return :ask(name, model.seats.get(behind[behind.size - 1]) else desk)
  }

  // With two obstacles, a refusal wouldn't show that the server knew of both.
  numbers = model.finished.keys().filter(it => model.obstacles_to_undoing(it).size <= 1)
  if numbers.is_empty() { return none }
  move = model.finished[numbers[dice.below(numbers.size)]].move
  (first, last) = (move.hops[0], move.hops[move.hops.size - 1])
  back = if last.from is some(left) and labels.has(left) { left } else { desk }
  if dice.below(4) == 0 { return :untick(move.number, move.hops.size - 1) }
  if not model.obstacles_to_undoing(move.number).is_empty() { return none }
  match dice.below(24) {
    0 => :replace_desk(back, is_kept: false)
    1 => :seat(name, back)
    2 => :replace_person(first.name)
    3..=5 => :offer(first.name, desk)
    6 => :ask(name, last.to)
    7..=11 => :ask(name, back)
    12 => :untick(move.number, 0)
    else => none
  }
}

// Most of these rows are skipped or allowed.
fn likely_layout(model: Model, edit dice: random.Rng) -> List<(Text, Text)> {
  var free = labels.filter(
    desk => not model.kept.has(desk) and movers.all(name => model.wanted_by(name) != desk)
  )
  dice.shuffle(edit free)
  var rows = movers.filter_map(name => (name, try model.wanted_by(name)))
  for name in movers {
    if model.wanted_by(name) is none and dice.below(2) == 0 and free.pop() is some(desk) {
      rows.push((name, desk))
    }
  }

  dice.shuffle(edit rows)
  rows
}

// Has someone keep after a desk whose occupant has been approved to leave it for an empty one.
fn pester(model: Model, edit dice: random.Rng) -> Action? {
  leaver = try model.waiting().first_where(
    it => model.wish(it).answer is :approved(_) and model.occupant(model.asked[it].desk) is none
  )
  desk = try model.seats.get(leaver)
  name = try movers.first_where(it => model.move_of(it) is none and it != leaver)
  if model.asked.get(name)?.desk != desk { return :ask(name, desk) }
  match (dice.below(6), model.asked[name].answer) {
    (0, _) => :withdraw(name)
    (1, :pending) => :cancel(name)
    (_, :pending) => :refuse(name, model.managers[name])
    (1..=3, :refused) => :approve(name, model.managers[name])
    (_, :approved(_)) => :withdraw(name)
    else => :ask(name, desk)
  }
}

type Situation =
  | two_circles_under_way
  | circle_at_a_kept_desk
  | circle_at_a_borrowed_desk
  | circle_with_no_spare_desk
  | chain_behind_a_move
  | refusal_beside_a_ready_group
  | cancellation_that_strands
  | clearing_with_someone_behind
  | stayer_asks_again
  | stayer_is_unseated
  | refusal_behind_a_stayer
  | asking_again_too_soon
  | asking_again_before_the_group_is_ready
  | asking_again_after_an_approval
  | asking_again_after_a_new_occupant
  | new_manager_after_approval
  | new_manager_during_a_move
  | removal_from_a_group
  | removal_of_a_refused_desk
  | circle_finished
  | chain_finished
  | step_undone
  | move_called_off

// Without this, the runs could quietly stop trying one of them.
test "between them, the long runs meet each situation several times" {
  set_time_limit(5m)
  var met = List<Situation>()
  for seed in long_seeds {
    var model = new_model()
    for action in random_actions(seed, long_run) {
      if not Model { ..model, turn_downs: Map() }.allows(action) { continue }
      met += Situation.all.filter(situation => situation.is_met(model, action))
      if model.allows(action) { model.apply(action) }
    }
  }

  expect Situation.all.filter(situation => met.count(it => it == situation) < 3) == []
}

// `model` is as it was before an action that was accepted, or that only a turn-down stopped.
fn Situation.is_met(self, model: Model, action: Action) -> Bool {
  circles = model.moves.filter(move => move.is_circle)
  standings = model.waiting().map(name => model.standing(name))
  finishing = model.moves.first_where(move => action == :tick(move.number, move.hops.size - 1))
  memory = if action is :ask(name, desk) { model.turn_downs.get((name, desk)) } else { none }
  is_late = action is :ask(_, desk) and model.is_ready_to_leave(desk)
  match self {
    :two_circles_under_way => circles.size >= 2
    :circle_at_a_kept_desk => circles.any(move => model.kept.has(move.hops[0].to))
    :circle_at_a_borrowed_desk => circles.any(move => not model.kept.has(move.hops[0].to))
    :circle_with_no_spare_desk => standings.has("needs_temporary_desk")
    :chain_behind_a_move => standings.has("behind_move")
    :refusal_beside_a_ready_group =>
      action is :refuse(name, _) and is_another_group_ready(model, name)
    :cancellation_that_strands => action is :cancel(name) and model.line_from(name).size > 1
    :clearing_with_someone_behind =>
      action is :withdraw(name) and model.wanted_by(name) is none and model.line_from(name).size > 1
    :stayer_asks_again => action is :ask(name, _) and model.is_stayer(name)
    :stayer_is_unseated => action is :clear(desk) and model.stayers.any(it => it.desk == desk)
    :refusal_behind_a_stayer =>
      action is :refuse(name, _) and model.stayers.any(it => model.wanted_by(name) == it.desk)
    :asking_again_too_soon => memory is some(:remembered) and is_late
    :asking_again_before_the_group_is_ready => memory is some(:remembered) and not is_late
    :asking_again_after_an_approval => memory is some(:approved_since) and is_late
    :asking_again_after_a_new_occupant => memory is some(:new_occupant) and is_late
    :new_manager_after_approval => action is :change_manager(name, manager)
      and model.move_of(name) is none
      and model.asked.get(name)?.answer is some(:approved(by))
      and by != manager
    :new_manager_during_a_move => action is :change_manager(name, manager)
      and model.move_of(name) is not none
      and model.managers[name] != manager
    :removal_from_a_group => action is :replace_person(name) and model.line_from(name).size > 1
    :removal_of_a_refused_desk => action is :replace_desk(desk, _)
      and model.asked.any((_, asked) => asked.desk == desk and asked.answer is :refused)
    :circle_finished => finishing?.is_circle == true
    :chain_finished => finishing is some(move) and not move.is_circle and move.hops.size > 1
    :step_undone => action is :untick(_, _)
    :move_called_off => action is :call_off(_)
  }
}

type OfferSituation =
  | layout_of_several
  | layout_with_a_mistake
  | offer_refused_after_a_turn_down
  | decision_while_there_is_an_offer
  | acceptance_replacing_a_turn_down
  | decline_that_strands_a_request
  | decline_that_strands_an_offer
  | withdrawal_that_strands_again
  | withdrawal_after_a_turn_down
  | reversal_after_a_decline
  | circle_with_an_offer
  | release_of_several

test "the long runs with offers meet each of their situations several times" {
  set_time_limit(5m)
  var met = List<OfferSituation>()
  for seed in long_seeds_with_offers {
    var model = new_model()
    for action in random_actions(seed, long_run, has_offers: true) {
      met += OfferSituation.all.filter(situation => situation.is_met(model, action))
      if model.allows(action) { model.apply(action) }
    }
  }

  expect OfferSituation.all.filter(situation => met.count(it => it == situation) < 3) == []
}

fn OfferSituation.is_met(self, model: Model, action: Action) -> Bool {
  is_allowed = model.allows(action)
  behind_decliner = if action is :decline(name) { model.line_from(name).get(1) } else { none }
  match self {
    :layout_of_several => is_allowed
      and action is :lay_out(rows)
      and rows.count(row => not model.skips(row.0, row.1)) > 1
    :layout_with_a_mistake => not is_allowed and action is :lay_out(_)
    :offer_refused_after_a_turn_down => action is :offer(_, _)
      and not is_allowed
      and Model { ..model, turn_downs: Map() }.allows(action)
    :decision_while_there_is_an_offer =>
      action is :approve(name, _) | :refuse(name, _) | :cancel(name) and model.offers.has(name)
    :acceptance_replacing_a_turn_down => action is :accept(name) and model.asked.has(name)
    :decline_that_strands_a_request => behind_decliner is some(next) and not model.offers.has(next)
    :decline_that_strands_an_offer => behind_decliner is some(next) and model.offers.has(next)
    :withdrawal_that_strands_again => action is :withdraw_offer(name) and model.is_stayer(name)
    :withdrawal_after_a_turn_down =>
      action is :withdraw_offer(name) and model.asked.has(name) and model.line_from(name).size > 1
    :reversal_after_a_decline =>
      is_allowed and action is :approve(name, _) and model.is_stayer(name)
    :circle_with_an_offer => model.offers.any((name, _) => model.is_in_circle(name))
    :release_of_several => is_allowed and action is :release(name) and model.group_of(name).size > 1
  }
}

type UndoSituation =
  | chain_undone
  | circle_undone
  | undone_to_no_desk
  | undone_ahead_of_a_request
  | undone_with_a_new_manager

test "the long runs with undos meet each situation, and each obstacle by itself" {
  set_time_limit(5m)
  var met = List<UndoSituation>(), lone_obstacles = List<Obstacle>()
  for seed in long_seeds_with_undos {
    var model = new_model()
    for action in random_actions(seed, long_run, has_undos: true) {
      if action is :untick(number, position)
          and model.finished.has(number)
          and position == model.finished[number].move.hops.size - 1 {
        match model.obstacles_to_undoing(number) {
          [] => met += UndoSituation.all.filter(situation => situation.is_met(model, number))
          [only] => lone_obstacles.push(only)
          else => {}
        }
      }

      if model.allows(action) { model.apply(action) }
    }
  }

  expect UndoSituation.all.filter(situation => not met.has(situation)) == []

  // Here a desk is only made temporary by replacing it, so past_requests.tests tries that one.
  expect Obstacle.all.filter(obstacle => not lone_obstacles.has(obstacle)) == [:old_desk_kept]
}

fn UndoSituation.is_met(self, model: Model, number: Int) -> Bool {
  (move, asked) = (model.finished[number].move, model.finished[number].asked)
  back = move.hops.last()?.from
  match self {
    :chain_undone => not move.is_circle and move.hops.size > 1
    :circle_undone => move.is_circle
    :undone_to_no_desk => back is none
    :undone_ahead_of_a_request => model.waiting().any(name => model.wanted_by(name) == back)
    :undone_with_a_new_manager =>
      asked.any((name, request) => request.answer != :approved(model.managers[name]))
  }
}

fn is_another_group_ready(model: Model, name: Str) -> Bool {
  model.waiting()
    .any(other => model.standing(other) == "ready" and not model.group_of(other).has(name))
}

// ## The server's side

data Cast {
  admin: TestClient,
  clients: Map<Text, TestClient> = Map(),
  mailboxes: Map<Text, Text> = Map(),
}

fn cast_for(model: Model) -> Cast {
  var cast = Cast { admin: signed_in("admin") }
  for desk in labels {
    add_desks(cast.admin, desk, 1, is_temporary: model.kept.has(desk))
  }

  for name in managers { cast.clients[name] = invited(name).0 }
  for name in movers {
    cast.hire(name, model.managers[name])
    seat_at(cast.admin, name, model.seats[name])
  }

  cast
}

// Each newcomer gets an email address of their own.
fn Cast.hire(edit self, name: Str, manager: Str) {
  id = add_person(@admin, name, find_person(@admin, manager).id)
  @mailboxes[name] = "{name}-{id}".lower_ascii()
  @clients[name] = invite_listed(@admin, id, @mailboxes[name])
}

fn Cast.perform(edit self, model: Model, action: Action) {
  match action {
    :ask(name, desk) => ask_for(@clients[name], desk)
    :withdraw(name) => withdraw_request(@clients[name])
    :approve(name, by) => approve_for(@clients[by], @clients[name])
    :refuse(name, by) if not model.asked.has(name) =>
      @clients[by].send(Server.sign_offs.refuse(Seen.of(offer_of(@clients[name])), ""))
    :refuse(name, by) => refuse_for(@clients[by], @clients[name])
    :cancel(name) => cancel_for(@admin, @clients[name])
    :offer(name, desk) => offer_to(@admin, name, desk)
    :lay_out(rows) => lay_out(@admin, rows.map(((name, desk)) => "{name}, {desk}").join("; "))
    :withdraw_offer(name) => withdraw_offer(@admin, @clients[name])
    :accept(name) => accept_offer(@clients[name])
    :decline(name) => decline_offer(@clients[name])
    :change_manager(name, manager) => change_manager(@admin, name, manager)
    :replace_person(name) => {
      @admin.send(Server.people.remove(Seen.of(find_person(@admin, name))))
      @hire(name, model.managers[name])
    }
    :seat(name, desk) => seat_at(@admin, name, desk)
    :clear(desk) => @admin.send(Server.desks.clear(Seen.of(find_desk(@admin, desk))))
    :replace_desk(desk, is_kept) => {
      @admin.send(Server.desks.remove(Seen.of(find_desk(@admin, desk))))
      add_desks(@admin, desk, 1, is_temporary: is_kept)
    }
    :release(name) => _ = @admin.send(releasing(@clients[name]))
    :call_off(number) => @admin.send(Server.moves.call_off(number))
    :tick(number, position) => {
      move = model.moves.first_where(it => it.number == number) else panic("it isn't under way")
      @clients[move.hops[position].name].send(Server.progress.tick(number, position))
    }
    :untick(number, position) if model.finished.has(number) and model.allows(action) => @clients[
      model.finished[number].move.hops[position].name
    ].send(Server.progress.untick(number, position))
    :untick(number, position) => @admin.send(Server.progress.untick(number, position))
  }
}

fn Cast.expect_to_see(self, model: Model) {
  expect seating(@admin)
    == labels.filter_map(desk => "{desk} {try model.occupant(desk)}").join(", ")

  fronts = model.waiting().filter(name => model.group_of(name)[0] == name)
  lines = fronts.map(name => Text("{model.standing(name)}: {model.group_of(name).join(", ")}"))
  expect board(@admin).split_text(" | ").list().sorted().join(" | ") == lines.sorted().join(" | ")

  for manager in managers {
    shown = @clients[manager].send(Server.sign_offs.list()).map(it => it.asked.request)
    names = model.asked.keys()
      .filter(name => model.managers[name] == manager)
      .sorted_by(name => model.asked[name].order)
    expect shown.map(it => (it.person.name, it.to.name, Text(it.stage.name)))
      == names.map(name => (name, model.asked[name].desk, model.stage(name)))
  }

  @expect_offers(model)
  unfinished =
    @admin.send(Server.moves.list()).filter(move => move.done < move.steps.size).reversed()
  expect unfinished.map(move => (move.number, move.done))
    == model.moves.map(move => (move.number, move.done))
  for i, move in unfinished {
    expect move.steps.map(step => Hop {
      name: step.person.name,
      from: step.from?.name,
      to: step.to.name,
    }) == model.moves[i].hops
  }
}

// Whoever is stranded by the end of someone's request or offer hears of it once. Nobody is told so
// untruly, and a withdrawal doesn't tell those who were stranded already.
fn Cast.expect_news(self, since: Checkpoint, action: Action, stranded: [Text], before: [Text]) {
  is_withdrawal = action is :withdraw(_) | :withdraw_offer(_)
  is_ending = is_withdrawal or action is :refuse(_, _) | :cancel(_) | :decline(_)
  for name in movers {
    times_told = news_for(since, @mailboxes[name]).count(news => news.contains("is stranded"))
    is_new = stranded.has(name) and not before.has(name)
    if is_withdrawal or (is_ending and is_new) or not stranded.has(name) {
      expect (action, name, times_told) == (action, name, Int(is_new))
    }
  }
}

fn Cast.expect_offers(self, model: Model) {
  offered = model.offers.keys().sorted_by(name => model.offers[name].order)
  expect @admin.send(Server.offers.list()).map(it => (it.person.name, it.to.name))
    == offered.map(name => (name, model.offers[name].desk))
  expect @admin.send(Server.declines.list()).map(it => (it.person.name, it.to.name)).sorted()
    == model.declines.map((name, desk) => (name, desk)).sorted()
  for blocker in @admin.send(Server.groups.list()).filter_map(group => group.blocker) {
    expect blocker.has_declined
      == model.stayers.any(it => it.name == blocker.person.name and it.has_declined)
  }
}

// This doesn't ask the model, in case that's wrong too.
fn expect_clear_paths(client: TestClient) {
  occupied =
    client.send(Server.floor.plan()).filter(desk => desk.occupant is not none).map(desk => desk.id)
  var destinations = Set<Text>()
  for move in client.send(Server.moves.list()) {
    for i, step in move.steps[move.done..] {
      expect (i > 0 or not occupied.has(step.to.id)) and not destinations.has(step.to.id)
      destinations.add(step.to.id)
    }
  }
}
