// The planners' list of desks, and of who sits at them.
import calls { Edit, Seen }
import server/backend { Staff, Tx }
import ../share/words { Area, Label, tidy }
import ./access
import ./floor { ShownDesk }
import ./moves
import ./history
import ./state { Desk, State }
import ./stranding
import ./turn_downs

pub type DeskCount = Int where 1 <= it <= 100, "Add from 1 to 100 desks at a time."
pub data DeskDetails { label: Label, area: Area, is_temporary: Bool }

// Adds a row of desks, numbered on from the first one's label.
export mutation add(_: Staff, edit db: State, edit tx: Tx, first: DeskDetails, count: DeskCount) {
  labels = numbered(tidy(first.label), count) else fail calls.invalid(
    "To add several, end the label with a number, such as A-01.",
    field: "label",
  )
  for label in labels { add_one(edit db, edit tx, DeskDetails { ..first, label }) }

  history.record(edit db, edit tx, "added {count.with_noun("desk", "desks")} to {first.area}")
}

pub fn add_one(edit db: State, edit tx: Tx, details: DeskDetails, occupant_id: Text? = none) {
  id = tx.new_id()
  DeskDetails { label, area, is_temporary } = checked(db, id, details)
  db.desks.insert(id, Desk { label, area, is_temporary, occupant_id })
  if occupant_id is some(person_id) { record_seat(edit db, edit tx, person_id, label) }
}

fn record_seat(edit db: State, edit tx: Tx, person_id: Str, label: Str) {
  history.record(edit db, edit tx, "seated {db.name_of(person_id)} at {label}")
}

export mutation update(
  _: Staff,
  edit db: State,
  edit tx: Tx,
  id: Text,
  change: Edit<DeskDetails>,
) -> DeskDetails {
  desk = access.desk(db, id)
  saved = DeskDetails { label: desk.label, area: desk.area, is_temporary: desk.is_temporary }
  details = checked(db, id, change.over(saved))
  DeskDetails { label, area, is_temporary } = details
  if is_temporary != desk.is_temporary { check_unused(db, id) }
  db.desks.put(id, Desk { ..desk, label, area, is_temporary })
  if label != desk.label {
    history.record(edit db, edit tx, "renamed {desk.label} to {label}")
  }

  details
}

export mutation remove(_: Staff, edit db: State, edit tx: Tx, seen: Seen<ShownDesk>) {
  desk = unchanged_desk(db, seen)
  check_unused(db, seen.value.id)
  db.desks.remove(seen.value.id)
  history.record(edit db, edit tx, "removed {desk.label}")
}

// Records where someone sits today. This corrects the list, and isn't a move.
export mutation seat(_: Staff, edit db: State, edit tx: Tx, desk_id: Text, person_id: Text) {
  _ = access.person(db, person_id)
  moves.check_not_moving(db, person_id)
  desk = access.desk(db, desk_id)
  if desk.is_temporary {
    fail calls.invalid("{desk.label} is a temporary desk, so it stays empty.")
  }

  check_unused(db, desk_id)
  if db.desk_of(person_id) is some(old_desk_id) { vacate(edit db, old_desk_id) }
  db.desks.put(desk_id, Desk { ..desk, occupant_id: person_id })
  record_seat(edit db, edit tx, person_id, desk.label)
}

// Records that nobody sits at a desk.
export mutation clear(_: Staff, edit db: State, edit tx: Tx, seen: Seen<ShownDesk>) {
  desk = unchanged_desk(db, seen)
  vacate(edit db, seen.value.id)
  history.record(edit db, edit tx, "marked {desk.label} as empty")
}

pub fn vacate(edit db: State, id: Str) {
  desk = access.desk(db, id)
  person_id = desk.occupant_id else return
  moves.check_not_moving(db, person_id)

  // If an undo brings them back to this desk, they mustn't strand anyone again.
  stranding.lift(edit db, person_id)
  db.desks.put(id, Desk { ..desk, occupant_id: none })
  turn_downs.forget_desk(edit db, id)
}

fn unchanged_desk(db: State, seen: Seen<ShownDesk>) -> Desk {
  desk = access.desk(db, seen.value.id)
  seen.check_unchanged(floor.shown(db, seen.value.id, desk))
  desk
}

fn check_unused(db: State, id: Str) {
  desk = access.desk(db, id)
  if desk.occupant_id is some(person_id) {
    fail calls.invalid("{db.name_of(person_id)} sits at {desk.label}.")
  }

  if db.promised_to(id) is some(person_id) {
    fail calls.invalid("{desk.label} is already promised to {db.name_of(person_id)}.")
  }

  if moves.hold_on_desk(db, id) is some(why) { fail calls.invalid(why) }
}

// Returns the details as they should be saved for the desk with this id.
fn checked(db: State, id: Str, details: DeskDetails) -> DeskDetails {
  label = Label.of(tidy(details.label)) else fail calls.invalid("Enter a label.")
  area = Area.of(tidy(details.area)) else fail calls.invalid("Enter an area.")
  if db.desk_labeled(label) is some(other_id) and other_id != id {
    fail calls.invalid("There's already a desk called {label}.", field: "label")
  }

  DeskDetails { ..details, label, area }
}

// Counts on from a label's last digits, and keeps its leading zeros.
fn numbered(first: Str, count: DeskCount) -> List<Label>? {
  if count == 1 { return [try Label.of(first)] }
  digits_at = (first.bytes.find_last_where(byte => not byte.is_digit()) else -1) + 1
  (prefix, digits) = (first[..digits_at], first[digits_at..])
  start = try digits.to_int()
  var labels = List<Label>()
  for offset in 0..count {
    number = try start.checked_add(offset)
    labels.push(try Label.of("{prefix}{number.zero_pad(digits.size)}"))
  }

  labels
}

expect numbered("2A-09", 3)?.join(" ") == "2A-09 2A-10 2A-11"
expect numbered("99", 2)?.join(" ") == "99 100"
expect numbered("Corner", 1)?.join(" ") == "Corner"
expect numbered("Café", 2) is none
