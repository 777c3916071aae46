// Counts the situations that the long runs meet. Without this, they could quietly stop trying one.
import ./model { Action, Finished, Model, Obstacle }
import ./model_runs { long_runs, new_model, Theme }

const times_required = 3

// A situation only counts in the runs that have its theme.
table Situation                          | theme: Theme {
  two_circles_under_way                  | :requests
  circle_at_a_kept_desk                  | :requests
  circle_at_a_borrowed_desk              | :requests
  circle_with_no_spare_desk              | :requests
  chain_behind_a_move                    | :requests
  refusal_beside_a_ready_group           | :requests
  cancellation_that_strands              | :requests
  clearing_with_someone_behind           | :requests
  stayer_asks_again                      | :requests
  stayer_is_unseated                     | :requests
  refusal_behind_a_stayer                | :requests
  asking_again_too_soon                  | :requests
  asking_again_before_the_group_is_ready | :requests
  asking_again_after_an_approval         | :requests
  asking_again_after_a_new_occupant      | :requests
  new_manager_after_approval             | :requests
  new_manager_during_a_move              | :requests
  removal_from_a_group                   | :requests
  removal_of_a_refused_desk              | :requests
  circle_finished                        | :requests
  chain_finished                         | :requests
  step_undone                            | :requests
  move_called_off                        | :requests
  layout_of_several                      | :offers
  layout_with_a_mistake                  | :offers
  offer_refused_after_a_turn_down        | :offers
  decision_while_there_is_an_offer       | :offers
  acceptance_replacing_a_turn_down       | :offers
  decline_that_strands_a_request         | :offers
  decline_that_strands_an_offer          | :offers
  withdrawal_that_strands_again          | :offers
  withdrawal_after_a_turn_down           | :offers
  reversal_after_a_decline               | :offers
  circle_with_an_offer                   | :offers
  release_of_several                     | :offers
  chain_undone                           | :undos
  circle_undone                          | :undos
  undone_to_no_desk                      | :undos
  undone_ahead_of_a_request              | :undos
  undone_with_a_new_manager              | :undos
}

test "the long runs meet each situation, and each obstacle to an undo by itself, several times" {
  set_time_limit(5m)
  var met = List<Situation>(), lone_obstacles = List<Obstacle>()
  for run in long_runs {
    situations = Situation.all.filter(situation => situation.theme == run.theme)
    var model = new_model()
    for action in run.actions() {
      if run.theme is not :requests or is_possible(model, action) {
        met += situations.filter(situation => situation.is_met(model, action))
      }

      if run.theme is :undos
          and being_undone(model, action) is some(finished)
          and model.obstacles_to_undoing(finished.move.number) is [only] {
        lone_obstacles.push(only)
      }

      if model.allows(action) { model.apply(action) }
    }
  }

  expect Situation.all.filter(situation => met.count(it => it == situation) < times_required) == []

  // Here a desk is only made temporary by replacing it, so past_requests.tests tries that one.
  expect Obstacle.all.filter(
    obstacle => lone_obstacles.count(it => it == obstacle) < times_required
  ) == [:old_desk_kept]
}

// Whether the action is allowed, or only a turn-down stops it. The situations about requests count
// no other, while some of those about offers are refusals.
fn is_possible(model: Model, action: Action) -> Bool {
  Model { ..model, turn_downs: Map() }.allows(action)
}

// Returns the finished move whose last step this action tries to undo.
fn being_undone(model: Model, action: Action) -> Finished? {
  :untick(number, position) = action else return none
  finished = try model.finished.get(number)
  if position == finished.move.hops.size - 1 { finished } else { none }
}

// `model` is as it was before the action.
fn Situation.is_met(self, model: Model, action: Action) -> Bool {
  circles = model.moves.filter(move => move.is_circle)
  finishing = model.moves.first_where(move => action == :tick(move.number, move.hops.size - 1))
  memory = if action is :ask(name, desk) { model.turn_downs.get((name, desk)) } else { none }
  is_late = action is :ask(_, desk) and model.is_ready_to_leave(desk)
  behind_decliner = if action is :decline(name) { model.line_from(name).get(1) } else { none }
  is_allowed = model.allows(action)
  undone = if is_allowed { being_undone(model, action) } else { none }
  match self {
    :two_circles_under_way => circles.size >= 2
    :circle_at_a_kept_desk => circles.any(move => model.kept.has(move.hops[0].to))
    :circle_at_a_borrowed_desk => circles.any(move => not model.kept.has(move.hops[0].to))
    :circle_with_no_spare_desk =>
      model.waiting().any(name => model.standing(name) == "needs_temporary_desk")
    :chain_behind_a_move => model.waiting().any(name => model.standing(name) == "behind_move")
    :refusal_beside_a_ready_group =>
      action is :refuse(name, _) and model.is_another_group_ready(name)
    :cancellation_that_strands => action is :cancel(name) and model.line_from(name).size > 1
    :clearing_with_someone_behind =>
      action is :withdraw(name) and model.wanted_by(name) is none and model.line_from(name).size > 1
    :stayer_asks_again => action is :ask(name, _) and model.is_stayer(name)
    :stayer_is_unseated => action is :clear(desk) and model.stayers.any(it => it.desk == desk)
    :refusal_behind_a_stayer =>
      action is :refuse(name, _) and model.stayers.any(it => model.wanted_by(name) == it.desk)
    :asking_again_too_soon => memory is some(:remembered) and is_late
    :asking_again_before_the_group_is_ready => memory is some(:remembered) and not is_late
    :asking_again_after_an_approval => memory is some(:approved_since) and is_late
    :asking_again_after_a_new_occupant => memory is some(:new_occupant) and is_late
    :new_manager_after_approval => action is :change_manager(name, manager)
      and model.move_of(name) is none
      and model.asked.get(name)?.answer is some(:approved(by))
      and by != manager
    :new_manager_during_a_move => action is :change_manager(name, manager)
      and model.move_of(name) is not none
      and model.managers[name] != manager
    :removal_from_a_group => action is :replace_person(name) and model.line_from(name).size > 1
    :removal_of_a_refused_desk => action is :replace_desk(desk, _)
      and model.asked.any((_, asked) => asked.desk == desk and asked.answer is :refused)
    :circle_finished => finishing?.is_circle == true
    :chain_finished => finishing is some(move) and not move.is_circle and move.hops.size > 1
    :step_undone => action is :untick(_, _)
    :move_called_off => action is :call_off(_)

    :layout_of_several => is_allowed
      and action is :lay_out(rows)
      and rows.count(row => not model.skips(row.0, row.1)) > 1
    :layout_with_a_mistake => not is_allowed and action is :lay_out(_)
    :offer_refused_after_a_turn_down =>
      action is :offer(_, _) and not is_allowed and is_possible(model, action)
    :decision_while_there_is_an_offer =>
      action is :approve(name, _) | :refuse(name, _) | :cancel(name) and model.offers.has(name)
    :acceptance_replacing_a_turn_down => action is :accept(name) and model.asked.has(name)
    :decline_that_strands_a_request => behind_decliner is some(next) and not model.offers.has(next)
    :decline_that_strands_an_offer => behind_decliner is some(next) and model.offers.has(next)
    :withdrawal_that_strands_again => action is :withdraw_offer(name) and model.is_stayer(name)
    :withdrawal_after_a_turn_down =>
      action is :withdraw_offer(name) and model.asked.has(name) and model.line_from(name).size > 1
    :reversal_after_a_decline =>
      is_allowed and action is :approve(name, _) and model.is_stayer(name)
    :circle_with_an_offer => model.offers.any((name, _) => model.is_in_circle(name))
    :release_of_several => is_allowed and action is :release(name) and model.group_of(name).size > 1

    :chain_undone => undone?.move is some(move) and not move.is_circle and move.hops.size > 1
    :circle_undone => undone?.move.is_circle == true
    :undone_to_no_desk => undone?.move.hops.last() is some(last) and last.from is none
    :undone_ahead_of_a_request => undone?.move.hops.last() is some(last)
      and model.waiting().any(name => model.wanted_by(name) == last.from)
    :undone_with_a_new_manager => undone?.asked is some(asked)
      and asked.any((name, request) => request.answer != :approved(model.managers[name]))
  }
}
