// How a group stands. That depends only on its own answers and sign-offs, and on the one desk that
// it needs from outside, so no other turn-down or decline can hold it up.

// What's at the desk that a group's first step would go to. An occupant who is stranding it has
// been refused or canceled, or has declined an offer. One who is staying just isn't moving.
pub type Opening =
  | empty
  | no_temporary_desk
  | occupant_moving
  | occupant_staying
  | occupant_stranding

// How far the whole of a group has got. People accept their offers, and then managers approve.
pub type Agreement = unanswered | unapproved | approved

// The board lists groups in this order.
pub type Standing =
  | ready
  | needs_temporary_desk
  | stranded
  | awaiting_answers
  | needs_sign_offs
  | behind_move
  | blocked

pub table Standing.of_group(opening: Opening, agreement: Agreement) -> Standing {
  :occupant_stranding | _           => :stranded
  :occupant_staying   | _           => :blocked
  _                   | :unanswered => :awaiting_answers
  _                   | :unapproved => :needs_sign_offs
  :occupant_moving    | :approved   => :behind_move
  :no_temporary_desk  | :approved   => :needs_temporary_desk
  :empty              | :approved   => :ready
}

claim every opening: Opening {
  every agreement: Agreement {
    (Standing.of_group(opening, agreement) is :ready)
        == (agreement is :approved and opening is :empty)
      and (Standing.of_group(opening, agreement) is :stranded) == (opening is :occupant_stranding)
  }
}
