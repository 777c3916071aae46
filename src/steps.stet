// Turns a group into steps. Each step goes to the desk that the one before it has just left, so
// only the first needs a desk that's already empty.
import ./linking { is_circle, is_linked, Wish }

pub data Step { person_id: Text, from: Text?, to: Text }

fn direct(wish: Wish) -> Step {
  Step { person_id: wish.person_id, from: wish.from, to: wish.to }
}

pub spec fn are_for_chain(steps: [Step], line: [Wish]) -> Bool {
  steps.size == line.size and every i, wish in line {
    steps[i] == Step { person_id: wish.person_id, from: wish.from, to: wish.to }
  }
}

pub spec fn are_for_circle(steps: [Step], line: [Wish]) -> Bool {
  first = line.first() else return false
  steps.size == line.size + 1
    and steps[0].person_id == first.person_id
    and steps[0].from == first.from
    and steps[line.size] == Step { person_id: first.person_id, from: steps[0].to, to: first.to }
    and every i in 1..line.size {
      steps[i] == Step { person_id: line[i].person_id, from: line[i].from, to: line[i].to }
    }
}

// Everyone goes straight to the desk that they asked for.
pub fn for_chain(line: [Wish]) -> List<Step> {
  claim are_for_chain(result, line)
  claim if is_linked(line) { follows_the_gap(result) }

  line.map(direct)
}

// The first person waits at the temporary desk while the others move up, and then goes last.
pub fn for_circle(line: [Wish], temporary_id: Str) -> List<Step> {
  require is_circle(line)
  claim are_for_circle(result, line) and result[0].to == temporary_id
  claim if is_linked(line) { follows_the_gap(result) }

  var steps = line.map(direct)
  steps[0].to = temporary_id
  steps.push(Step { ..direct(line[0]), from: Text(temporary_id) })
  steps
}

// Whether each step goes to the desk that the one before it has just left.
pub fn follows_the_gap(steps: [Step]) -> Bool {
  claim result == every i in 1..steps.size { steps[i - 1].from == steps[i].to }

  for i in 1..steps.size {
    if steps[i - 1].from != steps[i].to { return false }
  }

  true
}

// Whether the last step leaves the desk that the first went to, as a circle's does.
pub fn is_round_trip(steps: [Step]) -> Bool {
  not steps.is_empty() and steps[steps.size - 1].from == steps[0].to
}

// Each desk is filled once, and each person moves once. The exception is a circle's first person,
// whose second step is the last, and the only one to leave a desk that has been filled.
pub spec fn are_well_formed(steps: [Step]) -> Bool {
  (some(first), some(last)) = (steps.first(), steps.last()) else return false
  follows_the_gap(steps)
    and steps.all_distinct(step => step.to)
    and (every i in 1..steps.size { last.from != steps[i].to })
    and if is_round_trip(steps) { steps.size > 1 and last.person_id == first.person_id }
}

// Acts the steps out, and returns whether each finds its person where it says and their new desk
// empty. `seating` has the person at each occupied desk.
pub fn can_be_done(steps: [Step], take seating: Map<Text, Text>) -> Bool {
  for step in steps {
    if seating.has(step.to) { return false }
    if step.from is some(from) and seating.swap_remove(from) != step.person_id { return false }
    seating[step.to] = step.person_id
  }

  true
}

// Who is at a desk once these steps have been done.
spec fn occupant_after(steps: [Step], seating: Map<Text, Text>, desk_id: Text) -> Text? {
  step = steps.last() else return seating.get(desk_id)
  if step.to == desk_id { return step.person_id }
  if step.from == desk_id { return none }
  occupant_after(steps[..steps.size - 1], seating, desk_id)
}

pub spec fn meet_only_empty_desks(steps: [Step], seating: Map<Text, Text>) -> Bool {
  every i in 0..steps.size { occupant_after(steps[..i], seating, steps[i].to) is none }
}

// Whoever sits where, no step sends a person to an occupied desk unless the first one does.
pub proof fn nobody_is_sent_to_an_occupied_desk(steps: [Step], seating: Map<Text, Text>) {
  require follows_the_gap(steps) and every step in steps { step.from != step.to }
  require steps.size > 0 and not seating.has(steps[0].to)
  claim meet_only_empty_desks(steps, seating)
}

pub proof fn no_step_goes_to_the_desk_that_it_leaves(steps: [Step]) {
  require are_well_formed(steps)
  claim every step in steps { step.from != step.to }
}
