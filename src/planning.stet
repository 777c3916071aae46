// Works out the groups from the open requests and offers. Groups aren't saved, so they can't be out
// of date.
part planning_spec
part proofs/planning

import extra/text_order
import ./linking { is_circle, Wish }
import ./standing { Agreement, Opening, Standing }
import ./state { Desk, State }
import ./steps { Step }

// `steps` is empty while there's no desk for the first one to go to.
pub data Plan { line: List<Wish>, standing: Standing, steps: List<Step> }

pub fn plans(db: State) -> List<Plan> {
  claim every found in result { is_right(db, found) }

  // Everyone who is waiting is in just one group.
  claim if db.promises_each_desk_once() {
    every id: Text {
      if db.is_waiting(id) { result.count(found => has_person(found.line, id)) == 1 }
    }
  }

  spare = spare_desks(db)
  lines(db).map(line => plan(db, line, spare))
}

pub fn plan_with(db: State, person_id: Str) -> Plan? {
  claim if result is some(found) { is_right(db, found) and has_person(found.line, person_id) }
  claim if db.promises_each_desk_once() { (result is not none) == db.is_waiting(person_id) }

  plan(db, try line_with(lines(db), person_id), spare_desks(db))
}

// Returns everyone who is in a group that has this standing.
pub fn people_who_are(db: State, wanted: Standing) -> Set<Text> {
  claim every id: Text {
    result.has(id)
      == any found in plans(db) { found.standing == wanted and has_person(found.line, id) }
  }

  people_in(plans(db), wanted)
}

fn people_in(all: [Plan], wanted: Standing) -> Set<Text> {
  claim every id: Text {
    result.has(id) == any found in all { found.standing == wanted and has_person(found.line, id) }
  }

  matching = all.filter(found => found.standing == wanted)
  Set.of(matching.flat_map(found => found.line.map(wish => wish.person_id)))
}

// Returns the line that someone would be in if they asked for this desk.
pub fn line_if_asked(db: State, person_id: Str, desk_id: Str) -> List<Wish>? {
  var imagined = wishes(db).filter(wish => wish.person_id != person_id)
  imagined.push(Wish { person_id, from: db.desk_of(person_id), to: desk_id })
  line_with(linking.link(imagined), person_id)
}

// Returns whoever is outside a line, but sits at the desk that its first person wants.
pub fn blocker(db: State, line: [Wish]) -> Text? {
  if is_circle(line) { return none }
  db.desks.get((try line.first()).to)?.occupant_id
}

// Returns the people who can't move unless this one does, nearest first.
pub fn depending_on(db: State, person_id: Str, limit: Int = Int.max_value()) -> List<Text> {
  var behind = List<Text>(), ahead_id = Text(person_id)
  while db.desk_of(ahead_id) is some(desk_id) and db.promised_to(desk_id) is some(next_id) {
    if next_id == person_id or behind.size == limit { break }
    behind.push(next_id)
    ahead_id = next_id
  }

  behind
}

fn wishes(db: State) -> List<Wish> {
  claim are_the_wishes(db, result)

  open = db.requests.all()
    .to_list()
    .filter(((id, request)) => request.is_open() and not db.is_in_a_move(id))
  prove open.all_distinct(((id, _)) => id)
  in_order = open.sorted_by(((_, request)) => (request.asked_at, request.offer_number))
  prove in_order.all_distinct(((id, _)) => id)
  in_order.map(((person_id, request)) => Wish {
    person_id,
    from: db.desk_of(person_id),
    to: request.desk_id,
  })
}

fn lines(db: State) -> List<List<Wish>> {
  claim every line in result { line.size > 0 and linking.is_linked(line) }
  claim if db.promises_each_desk_once() { are_the_groups(db, result) }

  everyone = wishes(db)
  linked = linking.link(everyone)
  prove if db.promises_each_desk_once() { are_the_groups(db, linked) } by {
    linking_finds_the_groups(db, everyone, linked)
  }

  linked
}

fn line_with(linked: [List<Wish>], person_id: Str) -> List<Wish>? {
  linked.first_where(line => line.any(wish => wish.person_id == person_id))
}

fn plan(db: State, line: [Wish], spare: [(Text, Desk)]) -> Plan {
  proved require line.size > 0 and linking.is_linked(line) and are_spare_desks(db, spare)
  claim result.line == line and stands_as_it_should(db, result) and has_right_steps(db, result)
  claim has_a_clear_path(db, result)

  (opening, ordered) = way_through(db, line, spare)
  Plan { line, standing: Standing.of_group(opening, agreement(db, line)), steps: ordered }
}

fn agreement(db: State, line: [Wish]) -> Agreement {
  if line.all(wish => db.is_signed_off(wish.person_id)) { return :approved }
  if line.any(wish => db.has_offer(wish.person_id)) { :unanswered } else { :unapproved }
}

fn way_through(db: State, line: [Wish], spare: [(Text, Desk)]) -> (Opening, List<Step>) {
  if blocker(db, line) is some(person_id) { return (blocked_by(db, person_id, line[0]), []) }
  if not is_circle(line) { return (:empty, steps.for_chain(line)) }

  // Desks that are kept for this come first, and then those near where its user is heading.
  area = db.desks.get(line[0].to)?.area
  (temporary_id, _) = spare.min_by(((_, desk)) => (not desk.is_temporary, area != desk.area))
    else return (:no_temporary_desk, [])
  (:empty, steps.for_circle(line, temporary_id))
}

fn blocked_by(db: State, person_id: Str, first: Wish) -> Opening {
  match db.requests.get(person_id) {
    some(request) if request.is_open() => :occupant_moving
    some(_) => :occupant_stranding
    none if db.requests.get(first.person_id)?.stranding?.occupant_id == person_id =>
      :occupant_stranding
    none => :occupant_staying
  }
}

// Returns the desks that nobody has or is counting on, in the order of their labels.
fn spare_desks(db: State) -> List<(Text, Desk)> {
  claim are_spare_desks(db, result)

  spare = db.desks.all()
    .to_list()
    .filter(
      ((id, desk)) => desk.occupant_id is none
        and db.promised_to(id) is none
        and db.move_using(id) is none
    )
  spare.sorted_by(((_, desk)) => text_order.sort_key(desk.label))
}
