// A chain is stranded when whoever sits at the desk that it's heading for has been turned down, or
// has declined an offer. A turned-down request shows that by itself. A decline, or a turn-down that
// has been cleared, is noted on the request or the offer that was waiting for the desk.
import server/backend { Tx }
import ./notices
import ./planning
import ./state { State, Stranding }

// ## The note on the waiting request

// If this person has also declined an offer, that came after the turn-down, so it stays the cause.
pub fn note_clearing(edit db: State, occupant_id: Text) {
  update_behind(edit db, occupant_id, noted => Stranding {
    occupant_id,
    cause: noted?.cause else :turn_down,
  })
}

pub fn note_decline(edit db: State, occupant_id: Text) {
  update_behind(edit db, occupant_id, _ => Stranding { occupant_id, cause: :decline })
}

// Call this when someone has an open request again, and before they lose their desk.
pub fn lift(edit db: State, occupant_id: Text) { update_behind(edit db, occupant_id, _ => none) }

fn update_behind(edit db: State, occupant_id: Text, renote: fn(Stranding?) -> Stranding?) {
  desk_id = db.desk_of(occupant_id) else return
  waiting_id = db.promised_to(desk_id) else return
  _ = db.requests.update(waiting_id, request => { request.stranding = renote(request.stranding) })
}

// ## The emails
// `why` goes on from "since", as in "Ann has declined an offer".

// A turn-down or a decline always strands everyone behind its person. It's a new reason that they
// can't move, so even those who were stranded already are told.
pub fn tell_everyone_behind(edit db: State, edit tx: Tx, person_id: Str, why: Str) {
  tell(edit db, edit tx, planning.depending_on(db, person_id), why)
}

// Withdrawing an offer only brings back how its person stood before, which may strand nobody. So
// the groups before and after it decide who is told.
pub fn tell_the_newly_stranded(edit db: State, edit tx: Tx, stranded_before: Set<Text>, why: Str) {
  stranded = planning.people_who_are(db, :stranded).into_list()
  tell(edit db, edit tx, stranded.filter(id => not stranded_before.has(id)), why)
}

fn tell(edit db: State, edit tx: Tx, person_ids: [Text], why: Str) {
  for id in person_ids {
    notices.tell(edit db, edit tx, id, "Your move is stranded, since {why}.")
  }
}
