// Has everyone do things in any order. A change that broke a rule would get a 500.
import calls { Seen }
import random
import server/scenarios { TestClient }
import ./desks { find_desk, seat_at }
import ./floor
import ./groups
import ./main { play }
import ./moves
import ./office {
  approve_for, ask_for, Office, open_office, refuse_for, releasing, withdraw_request,
}
import ./progress
import ./requests

test "whatever people do, each next step leads to an empty desk" with scenarios {
  set_time_limit(5m)
  seed = each(1, 2, 3, 4)
  play(() => {
    here = open_office()
    var dice = random.new(seed)
    for _ in 0..250 {
      act(here, dice.below(16), dice.below(3), "D{dice.below(5) + 1}") catch refusal {
        expect refusal.kind is :invalid
      }

      expect_clear_paths(here.admin)
      scenarios.wait(1s)
    }

    expect here.ann.send(Server.moves.list()).any(move => move.done == move.steps.size)
  })
}

fn act(here: Office, roll: Int, who: Int, label: Str) {
  (person, name) = [(here.ann, "Ann"), (here.bo, "Bo"), (here.cy, "Cy")][who]
  has_asked = person.send(Server.requests.mine()).asked is not none
  is_in_group = person.send(Server.groups.mine()) is not none
  match (roll, person.send(Server.moves.mine())) {
    (0..=2, _) => ask_for(person, label)
    (3, _) => seat_at(here.admin, name, label)
    (4, _) => here.admin.send(Server.desks.clear(Seen.of(find_desk(person, label))))
    (5, _) if has_asked => withdraw_request(person)
    (6, _) if has_asked => refuse_for(here.boss, person)
    (7, some(move)) => here.admin.send(Server.moves.call_off(move.number))
    (8 | 9, some(move)) =>
      here.admin.send(Server.progress.untick(move.number, max(0, move.done - 1)))
    (_, some(move)) => here.admin.send(Server.progress.tick(move.number, move.done))
    (7..=11, _) if has_asked => approve_for(here.boss, person)
    (_, _) if is_in_group => _ = here.admin.send(releasing(person))
    else => {}
  }
}

fn expect_clear_paths(client: TestClient) {
  occupied =
    client.send(Server.floor.plan()).filter(desk => desk.occupant is not none).map(desk => desk.id)
  var destinations = Set<Text>()
  for move in client.send(Server.moves.list()) {
    for i, step in move.steps[move.done..] {
      expect (i > 0 or not occupied.has(step.to.id)) and not destinations.has(step.to.id)
      destinations.add(step.to.id)
    }
  }
}
