// Has everyone do things in any order, and compares the server with a model after each. So it fails
// if the server accepts what it shouldn't, refuses what it should accept, or breaks a rule.
// model_runs.tests chooses what they do, and model_situations.tests checks that it's varied enough.
import calls { Seen }
import server/scenarios { Checkpoint, TestClient, checkpoint, kill, start }
import ./account { signed_in }
import ./desks { add_desks, find_desk, seat_at, seating }
import ./floor
import ./layouts { lay_out }
import ./logins { invite_listed, invited }
import ./main { play }
import ./model { Action, Hop, Model }
import ./model_runs { labels, long_runs, managers, movers, new_model, Run, Theme }
import ./moves
import ./notices { news_for }
import ./office {
  accept_offer, approve_for, ask_for, board, cancel_for, decline_offer, offer_of, offer_to,
  refuse_for, releasing, withdraw_offer, withdraw_request,
}
import ./people { add_person, change_manager, find_person }
import ./progress
import ./sign_offs
import ./offers
import ./declines
import ./groups

test "whatever people do, the server agrees with the model, and each next step's desk is empty"
    with scenarios {
  set_time_limit(10m)
  actions = long_runs[each(0..long_runs.size)].actions()
  play(() => compare_with_model(actions))
}

// Run this with `--for` to try more.
test "the same goes for shorter runs in other orders" (seed: u32) with scenarios {
  set_time_limit(5m)
  run = Run { seed, theme: each(Theme.requests, Theme.offers, Theme.everything), length: 100 }
  play(() => compare_with_model(run.actions()))
}

fn compare_with_model(actions: [Action]) {
  var model = new_model(), cast = cast_for(model)
  for turn, action in actions {
    is_clearing = action is :withdraw(name) and model.wanted_by(name) is none
    board_before = board(cast.admin)
    (stranded_before, since) = (model.stranded(), checkpoint())
    var is_accepted = true
    cast.perform(model, action) catch refusal {
      is_another_manager =
        action is :approve(name, by) | :refuse(name, by) and model.managers[name] != by
      expect refusal.kind == if is_another_manager { :forbidden } else { :invalid }
      if action is :release(name) and stranded_before.has(name) {
        expect refusal.message == "This group is stranded."
      }

      is_accepted = false
    }

    expect (action, is_accepted) == (action, model.allows(action))
    if is_clearing { expect board(cast.admin) == board_before }
    if is_accepted { model.apply(action) }
    scenarios.wait(1s)
    cast.expect_news(since, action, model.stranded(), stranded_before)
    if turn % 100 == 75 {
      kill()
      start([])
    }

    cast.expect_to_see(model)
    expect_clear_paths(cast.admin)
  }
}

// ## Playing an action on the server

data Cast {
  admin: TestClient,
  clients: Map<Text, TestClient> = Map(),
  mailboxes: Map<Text, Text> = Map(),
}

fn cast_for(model: Model) -> Cast {
  var cast = Cast { admin: signed_in("admin") }
  for desk in labels {
    add_desks(cast.admin, desk, 1, is_temporary: model.kept.has(desk))
  }

  for name in managers { cast.clients[name] = invited(name).0 }
  for name in movers {
    cast.hire(name, model.managers[name])
    seat_at(cast.admin, name, model.seats[name])
  }

  cast
}

// Each newcomer gets an email address of their own.
fn Cast.hire(edit self, name: Str, manager: Str) {
  id = add_person(@admin, name, find_person(@admin, manager).id)
  @mailboxes[name] = "{name}-{id}".lower_ascii()
  @clients[name] = invite_listed(@admin, id, @mailboxes[name])
}

fn Cast.perform(edit self, model: Model, action: Action) {
  match action {
    :ask(name, desk) => ask_for(@clients[name], desk)
    :withdraw(name) => withdraw_request(@clients[name])
    :approve(name, by) => approve_for(@clients[by], @clients[name])
    :refuse(name, by) if not model.asked.has(name) =>
      @clients[by].send(Server.sign_offs.refuse(Seen.of(offer_of(@clients[name])), ""))
    :refuse(name, by) => refuse_for(@clients[by], @clients[name])
    :cancel(name) => cancel_for(@admin, @clients[name])
    :offer(name, desk) => offer_to(@admin, name, desk)
    :lay_out(rows) => lay_out(@admin, rows.map(((name, desk)) => "{name}, {desk}").join("; "))
    :withdraw_offer(name) => withdraw_offer(@admin, @clients[name])
    :accept(name) => accept_offer(@clients[name])
    :decline(name) => decline_offer(@clients[name])
    :change_manager(name, manager) => change_manager(@admin, name, manager)
    :replace_person(name) => {
      @admin.send(Server.people.remove(Seen.of(find_person(@admin, name))))
      @hire(name, model.managers[name])
    }
    :seat(name, desk) => seat_at(@admin, name, desk)
    :clear(desk) => @admin.send(Server.desks.clear(Seen.of(find_desk(@admin, desk))))
    :replace_desk(desk, is_kept) => {
      @admin.send(Server.desks.remove(Seen.of(find_desk(@admin, desk))))
      add_desks(@admin, desk, 1, is_temporary: is_kept)
    }
    :release(name) => _ = @admin.send(releasing(@clients[name]))
    :call_off(number) => @admin.send(Server.moves.call_off(number))
    :tick(number, position) => {
      move = model.moves.first_where(it => it.number == number) else panic("it isn't under way")
      @clients[move.hops[position].name].send(Server.progress.tick(number, position))
    }
    :untick(number, position) if model.finished.has(number) and model.allows(action) => @clients[
      model.finished[number].move.hops[position].name
    ].send(Server.progress.untick(number, position))
    :untick(number, position) => @admin.send(Server.progress.untick(number, position))
  }
}

// ## Reading the server back

fn Cast.expect_to_see(self, model: Model) {
  expect seating(@admin)
    == labels.filter_map(desk => "{desk} {try model.occupant(desk)}").join(", ")

  fronts = model.waiting().filter(name => model.group_of(name)[0] == name)
  lines = fronts.map(name => Text("{model.standing(name)}: {model.group_of(name).join(", ")}"))
  expect board(@admin).split_text(" | ").list().sorted().join(" | ") == lines.sorted().join(" | ")

  for manager in managers {
    shown = @clients[manager].send(Server.sign_offs.list()).map(it => it.asked.request)
    names = model.asked.keys()
      .filter(name => model.managers[name] == manager)
      .sorted_by(name => model.asked[name].order)
    expect shown.map(it => (it.person.name, it.to.name, Text(it.stage.name)))
      == names.map(name => (name, model.asked[name].desk, model.stage(name)))
  }

  @expect_offers(model)
  unfinished =
    @admin.send(Server.moves.list()).filter(move => move.done < move.steps.size).reversed()
  expect unfinished.map(move => (move.number, move.done))
    == model.moves.map(move => (move.number, move.done))
  for i, move in unfinished {
    expect move.steps.map(step => Hop {
      name: step.person.name,
      from: step.from?.name,
      to: step.to.name,
    }) == model.moves[i].hops
  }
}

// Whoever is stranded by the end of someone's request or offer hears of it once. Nobody is told so
// untruly, and a withdrawal doesn't tell those who were stranded already.
fn Cast.expect_news(self, since: Checkpoint, action: Action, stranded: [Text], before: [Text]) {
  is_withdrawal = action is :withdraw(_) | :withdraw_offer(_)
  is_ending = is_withdrawal or action is :refuse(_, _) | :cancel(_) | :decline(_)
  for name in movers {
    times_told = news_for(since, @mailboxes[name]).count(news => news.contains("is stranded"))
    is_new = stranded.has(name) and not before.has(name)
    if is_withdrawal or (is_ending and is_new) or not stranded.has(name) {
      expect (action, name, times_told) == (action, name, Int(is_new))
    }
  }
}

fn Cast.expect_offers(self, model: Model) {
  offered = model.offers.keys().sorted_by(name => model.offers[name].order)
  expect @admin.send(Server.offers.list()).map(it => (it.person.name, it.to.name))
    == offered.map(name => (name, model.offers[name].desk))
  expect @admin.send(Server.declines.list()).map(it => (it.person.name, it.to.name)).sorted()
    == model.declines.map((name, desk) => (name, desk)).sorted()
  for blocker in @admin.send(Server.groups.list()).filter_map(group => group.blocker) {
    expect blocker.has_declined
      == model.stayers.any(it => it.name == blocker.person.name and it.has_declined)
  }
}

// This doesn't ask the model, in case that's wrong too.
fn expect_clear_paths(client: TestClient) {
  occupied =
    client.send(Server.floor.plan()).filter(desk => desk.occupant is not none).map(desk => desk.id)
  var destinations = Set<Text>()
  for move in client.send(Server.moves.list()) {
    for i, step in move.steps[move.done..] {
      expect (i > 0 or not occupied.has(step.to.id)) and not destinations.has(step.to.id)
      destinations.add(step.to.id)
    }
  }
}
