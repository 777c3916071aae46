// The requests that finished moves carried out. They show nowhere, and are only kept so that a
// move's last step can be undone.
import ./state { PastRequest, State }

// Copies the requests and the notes of a move's people, as it finishes.
pub fn keep(edit db: State, number: Int, person_ids: [Text]) {
  for id in person_ids {
    request = db.requests.get(id) else panic("a rule keeps a request for everyone in a move")
    db.past_requests.put((id, number), PastRequest { request })
    if db.notes.get(id) is some(notes) { db.past_notes.put((id, number), notes) }
  }
}

pub fn forget_person(edit db: State, person_id: Text) {
  _ = db.past_requests.remove_range(:under(person_id))
  _ = db.past_notes.remove_range(:under(person_id))
}
