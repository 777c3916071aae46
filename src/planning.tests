// Compares the plans for generated offices with a model that knows nothing of groups.
import ./linking { Seat }
import ./state { Decision, Person, Request, Status }

type Answer = pending | approved | refused

// Desk N is empty, or has person N, who may have asked for another desk.
type Place = empty | staying | asking(wanted: Seat, answer: Answer)

fn office_of(places: [Place; 7]) -> State {
  var db = State {}
  for number, place in places {
    id: Text = "{number}"
    db.desks.insert(id, Desk {
      label: id,
      area: "North",
      occupant_id: if place is :empty { none } else { id },
    })

    if place is :asking(wanted, answer)
        and wanted != number
        and db.promised_to("{wanted}") is none {
      db.requests.insert(id, Request {
        desk_id: "{wanted}",
        asked_at: Moment.epoch(),
        status: status_for(answer),
      })
    }
  }

  db
}

fn status_for(answer: Answer) -> Status {
  decision = Decision { by: "max", at: Moment.epoch() }
  match answer {
    :pending => :pending
    :approved => :approved(decision)
    :refused => :refused(decision)
  }
}

// Walks from a person to whoever has the desk that they want, and so on.
fn waits_on_a_refusal(db: State, person_id: Str) -> Bool {
  var id = Text(person_id)
  for _ in 0..8 {
    request = db.requests.get(id) else return false
    if request.status is :refused(_) { return true }
    id = db.desks.get(request.desk_id)?.occupant_id else return false
  }

  false
}

test "people are stranded just when their move depends on a refused one" (places: [Place; 7]) {
  db = office_of(places)
  for found in plans(db) {
    for wish in found.line {
      expect (found.standing is :stranded) == waits_on_a_refusal(db, wish.person_id)
    }
  }
}

test "a refusal strands those who depend on it, and everyone else who was ready still is" (
  places: [Place; 7],
  refused: Seat,
) {
  before = office_of(places)
  if before.open_request("{refused}") is none { return }
  var after = copy before
  _ = after.requests.update("{refused}", request => { request.status = status_for(:refused) })

  for id in before.requests.all().keys() {
    now = plan_with(after, id)?.standing else continue
    was = plan_with(before, id)?.standing
    if depending_on(before, "{refused}").has(id) {
      expect now is :stranded
    } else {
      expect (now is :stranded) == (was is some(:stranded))
        and (now is :ready or was is not some(:ready))
    }
  }
}

test "a circle of 2,000 people needs only one spare desk" {
  set_time_limit(2m)
  var db = State {}
  db.desks.insert("spare", Desk { label: "spare", area: "North" })
  for number in 0..2_000 {
    id: Text = "{number}"
    db.people.insert(id, Person { name: id, manager_id: "max" })
    db.desks.insert(id, Desk { label: id, area: "North", occupant_id: id })
    db.requests.insert(id, Request {
      desk_id: "{(number + 1) % 2_000}",
      asked_at: Moment.epoch(),
      status: status_for(:approved),
    })
  }

  expect plans(db) is [circle] and circle.standing is :ready and circle.steps.size == 2_001
}
