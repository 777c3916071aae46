// Compares the plans for generated offices with a model that knows nothing of groups.
import tasks
import time
import ./linking { Seat }
import ./start_check
import ./state { Decision, Move, Person, Request, Status }

type Answer = approved | pending | refused | canceled

// Desk N is empty, or has person N, who may have asked for another desk.
type Place = empty | staying | asking(wanted: Seat, answer: Answer)

// Max manages everyone, so his approval signs them off.
fn office_of(places: [Place]) -> State {
  var db = State {}
  for number, place in places {
    id: Text = "{number}"
    if place is not :empty { db.people.insert(id, Person { name: id, manager_id: "max" }) }
    db.desks.insert(id, Desk {
      label: id,
      area: "North",
      occupant_id: if place is :empty { none } else { id },
    })

    if place is :asking(wanted, answer)
        and wanted != number
        and db.promised_to("{wanted}") is none {
      db.requests.insert(id, Request {
        desk_id: "{wanted}",
        asked_at: Moment.epoch(),
        status: status_for(answer),
      })
    }
  }

  db
}

fn status_for(answer: Answer) -> Status {
  decision = Decision { by: "max", at: Moment.epoch() }
  match answer {
    :pending => :pending
    :approved => :approved(decision)
    :refused => :refused(decision)
    :canceled => :canceled(decision)
  }
}

// Walks from a person to whoever has the desk that they want, and so on.
fn waits_on_a_refusal(db: State, person_id: Str) -> Bool {
  var id = Text(person_id)
  for _ in 0..8 {
    request = db.requests.get(id) else return false
    if request.status is :refused(_) | :canceled(_) { return true }
    id = db.desks.get(request.desk_id)?.occupant_id else return false
  }

  false
}

test "people are stranded just when their move depends on a refused one" (places: [Place; 7]) {
  db = office_of(places)
  for found in plans(db) {
    for wish in found.line {
      expect (found.standing is :stranded) == waits_on_a_refusal(db, wish.person_id)
    }
  }
}

test "a refusal strands those who depend on it, and everyone else who was ready still is" (
  places: [Place; 7],
  refused: Seat,
) {
  _ = check_refusal(office_of(places), "{refused}")
}

// Generated offices seldom have a circle that's ready beside another group.
test "that holds for every way in which four approved people can ask among five desks" {
  set_time_limit(2m)
  var still_ready = List<Plan>()
  for wanted in 0..625 {
    // Each digit in base 5 is the desk that a person wants. The last desk is empty.
    places = [1, 5, 25, 125].map(unit => Place.asking(wanted / unit % 5, :approved))
    before = office_of(places + [Place.empty])
    for refused in 0..4 { still_ready += check_refusal(before, "{refused}") }
  }

  expect still_ready.any(found => is_circle(found.line))
  expect still_ready.any(found => not is_circle(found.line) and found.line.size == 3)
}

// Refuses someone, and returns the plan of each person who was ready and has stayed so.
fn check_refusal(before: State, refused_id: Str) -> List<Plan> {
  var after = copy before, still_ready = List<Plan>()
  if before.open_request(refused_id) is none { return still_ready }
  _ = after.requests.update(refused_id, request => { request.status = status_for(:refused) })

  for id in before.requests.all().keys() {
    if after.open_request(id) is none { continue }
    was = plan_with(before, id) else panic("an open request is in no group")
    now = plan_with(after, id) else panic("a refusal took someone else off the board")
    expect depending_on(before, refused_id).has(id) == waits_on(before, id, refused_id)
    if waits_on(before, id, refused_id) {
      expect now.standing is :stranded
    } else if was.standing is :ready {
      expect now.standing is :ready
      still_ready.push(now)
    } else {
      expect (now.standing is :stranded) == (was.standing is :stranded)
    }
  }

  still_ready
}

// Whether the same walk, through open requests, gets from one person to another.
fn waits_on(db: State, person_id: Str, other_id: Str) -> Bool {
  var id = Text(person_id)
  for _ in 0..8 {
    request = db.open_request(id) else return false
    id = db.desks.get(request.desk_id)?.occupant_id else return false
    if id == other_id { return true }
  }

  false
}

test "a circle of 2,000 people needs only one spare desk" {
  set_time_limit(2m)
  var db = State {}
  db.desks.insert("spare", Desk { label: "spare", area: "North" })
  for number in 0..2_000 {
    id: Text = "{number}"
    db.people.insert(id, Person { name: id, manager_id: "max" })
    db.desks.insert(id, Desk { label: id, area: "North", occupant_id: id })
    db.requests.insert(id, Request {
      desk_id: "{(number + 1) % 2_000}",
      asked_at: Moment.epoch(),
      status: status_for(:approved),
    })
  }

  [circle] = plans(db) else panic("they aren't one group")
  expect circle.standing is :ready and circle.steps.size == 2_001

  // A new release can start while they're moving.
  db.moves.insert(1, Move {
    steps: circle.steps,
    day: time.date(Moment.epoch()),
    released_by: "pat",
  })

  expect start_check.are_rows_sound(db)

  // Every open page asks for the board after each step.
  expect tasks.isolated(limits: tasks.Limits { cpu: :total(50ms) }, () => plans(db).size) == 0
}
