// How a group stands. That depends only on its own sign-offs and on the one desk that it needs from
// outside, so no other refusal can hold it up.

// What's at the desk that a group's first step would go to.
pub type Opening = empty | no_temporary_desk | occupant_moving | occupant_staying | occupant_refused

// The board lists groups in this order.
pub type Standing =
  | ready
  | needs_temporary_desk
  | stranded
  | needs_sign_offs
  | behind_move
  | blocked

pub table Standing.of_group(opening: Opening, is_approved: Bool) -> Standing {
  :occupant_refused  | _     => :stranded
  :occupant_staying  | _     => :blocked
  _                  | false => :needs_sign_offs
  :occupant_moving   | true  => :behind_move
  :no_temporary_desk | true  => :needs_temporary_desk
  :empty             | true  => :ready
}

claim every opening: Opening {
  every is_approved: Bool {
    (Standing.of_group(opening, is_approved) is :ready) == (is_approved and opening is :empty)
      and (Standing.of_group(opening, is_approved) is :stranded) == (opening is :occupant_refused)
  }
}
