// Keeps a dialog to the very thing that it was opened for, while other people change the office.
import ../../src/groups { Group }
import ../../src/requests { ShownRequest }

// Holds which of `listed` a dialog is open for. `chosen` follows that one's changes while its key
// stays the same. Once it has gone, `chosen` is none until the next `open`.
pub helper choosing<T: Copy + Owned>(listed: [T], key_of: fn(T) -> Text) {
  var chosen_key: Text? = none

  pub live chosen: T? = if @chosen_key is some(wanted) {
    listed.first_where(item => key_of(item) == wanted)
  } else {
    none
  }

  // A request can come back to a list, as when a refusal is reversed, but its dialog mustn't.
  task forget {
    run while @chosen_key is not none and @chosen is none

    @chosen_key = none
  }

  pub fn open(item: T) { @chosen_key = key_of(item) }

  pub fn close() { @chosen_key = none }
}

// This lasts through a decision, but asking again or accepting an offer makes another request.
pub fn request_key(request: ShownRequest) -> Text {
  kind = if request.stage is :offered { "offer" } else { "request" }
  "{kind} {request.person.id} {request.to.id} {request.asked_at} {request.offer_number}"
}

pub fn group_key(group: Group) -> Text { group.members.map(request_key).join(", ") }
