// A layout is pasted rows of who should sit where, which become offers all at once.
part layouts_spec

import calls { Seen }
import csv
import unicode
import server/backend { Staff, Tx, User }
import ../share/words { tidy }
import ./access
import ./floor { Named, named_desk, named_person }
import ./obstacles
import ./offers
import ./pasted_rows { Mistake, Row, Sheet }
import ./planning
import ./soundness { is_sound }
import ./state { State }

// ## Downloading today's seating

// Returns today's seating as a layout's file, in the order of the floor plan.
export query download(_: Staff, db: State) -> Text { as_file(db) }

fn as_file(db: State) -> Text {
  var sheet = csv.Writer.for_people(',', [:words, :words])
  sheet.write_row(["Name", "Desk"])
  for desk in floor.in_order(db) {
    if desk.occupant is some(person) { sheet.write_row([person.name, desk.label]) }
  }

  "\u{feff}{sheet.take_text()}"  // Excel needs this mark to show accents.
}

// ## Previewing

pub data Placement { person: Named, desk: Named }

// `staying` are those who sit at an offered desk, and would have no open request or offer.
pub data Preview {
  placements: List<Placement> = [],
  skipped: Int = 0,
  staying: List<Placement> = [],
  mistakes: List<Mistake> = [],
}

export query preview(_: Staff, db: State, pasted: Text) -> Preview {
  found = examine(db, pasted)
  if not found.mistakes.is_empty() { return Preview { mistakes: found.mistakes } }
  Preview { ..found, staying: staying(db, found.placements) }
}

// Each row is judged by the office as it is. One row's offer can only stand in the way of another's
// by having the same person or desk.
fn examine(db: State, pasted: Str) -> Preview {
  Sheet { rows, mistakes } = pasted_rows.read_sheet(pasted, pasted_rows.layout)
  ready = planning.people_who_are(db, :ready)
  var found = Preview { mistakes }
  var person_lines = Map<Text, Int>(), desk_lines = Map<Text, Int>()
  for Row { line, name, desk: label, .. } in rows {
    person = look_up(name, it => db.person_named(it)).map(id => named_person(db, id))
    desk = look_up(label, it => db.desk_labeled(it)).map(id => named_desk(db, id))
    var problems = List<Text>()
    match person {
      some(named) => if repeat_of(edit person_lines, named, line) is some(why) {
        problems.push(why)
      }
      none if tidy(name).is_empty() => problems.push("The name is missing.")
      none => problems.push("Nobody is called {tidy(name)}.")
    }

    match desk {
      some(named) => if repeat_of(edit desk_lines, named, line) is some(why) { problems.push(why) }
      none if tidy(label).is_empty() => problems.push("The desk is missing.")
      none => problems.push("There's no desk called {tidy(label)}.")
    }

    if (person, desk) is (some(who), some(to)) {
      if db.desk_of(who.id) == to.id or db.promised_to(to.id) == who.id {
        found.skipped += 1
      } else if obstacles.to_offering(db, ready, who.id, to.id) is some(why) {
        problems.push(why)
      } else if problems.is_empty() {
        found.placements.push(Placement { person: who, desk: to })
      }
    }

    for message in problems { found.mistakes.push(Mistake { line, message }) }
  }

  found.mistakes.sort_by(mistake => mistake.line)
  found
}

// A download marks some cells with a ', and a name from an early release may not be tidy.
fn look_up(cell: Str, find: fn(Str) -> Text?) -> Text? {
  unmarked = csv.unescape_formula(unicode.trim(cell))
  [unmarked, tidy(unmarked), tidy(cell)].filter_map(spelling => find(spelling)).first()
}

// Notes the first line that each person or desk is on.
fn repeat_of(edit lines: Map<Text, Int>, named: Named, line: Int) -> Text? {
  if lines.get(named.id) is some(first) { return "{named.name} is also on line {first}." }
  lines[named.id] = line
  none
}

fn staying(db: State, placements: [Placement]) -> List<Placement> {
  placed = Set.of(placements.map(it => it.person.id))
  placements.filter_map(placement => {
    id = try db.desks.get(placement.desk.id)?.occupant_id
    if placed.has(id) or db.open_request(id) is not none { return none }
    Placement { person: named_person(db, id), desk: placement.desk }
  })
}

// ## Saving

// The offers are worked out afresh, and have to be just those that the planner saw.
export mutation save(
  staff: Staff,
  edit db: State,
  edit tx: Tx,
  pasted: Text,
  seen: Seen<List<Placement>>,
) {
  planner = access.viewer(db, User.of_staff(staff))
  check_unchanged(db, pasted, seen)
  offer_all(edit db, edit tx, planner.id, seen.value)
}

fn check_unchanged(db: State, pasted: Str, seen: Seen<List<Placement>>) {
  found = examine(db, pasted)
  if found.mistakes.first() is some(mistake) {
    fail calls.invalid("Nothing was saved. Line {mistake.line}: {mistake.message}")
  }

  seen.check_unchanged(
    found.placements,
    "Nothing was saved, since the offers have changed. Preview them again.",
  )
}

// If one of these failed, the store would save none of them.
fn offer_all(edit db: State, edit tx: Tx, planner_id: Str, placements: [Placement]) {
  claim if succeeds { offers_only(old db, db, placements) }
  claim identical(db.desks, (old db).desks)
  claim if succeeds {
    every done in placements {
      db.requests.count_by(it => it.promised_desk, done.desk.id) <= 1
    }
  } by {
    soundness.a_lone_promise_is_counted_once(db, done.person.id, done.desk.id)
  }

  ready = planning.people_who_are(db, :ready)
  for at, placement in placements {
    invariant offers_only(old db, db, placements[..at])
    invariant if is_sound(old db) { is_sound(db) }
    invariant every done in placements[..at] { db.is_only_for(done.person.id, done.desk.id) }

    offers.add(edit db, edit tx, ready, planner_id, placement.person.id, placement.desk.id)
  }
}
