import ./linking { Seat, link, wishes_from }

fn written(steps: [Step]) -> Text {
  steps.map(step => "{step.person_id}: {step.from else "-"} to {step.to}").join(", ")
}

fn seating_of(wishes: [Wish]) -> Map<Text, Text> {
  Map.of(wishes.filter_map(wish => (try wish.from, wish.person_id)), pair => pair)
}

expect written(for_chain(wishes_from([(2, 3), (1, 2)]))) == "2: 2 to 3, 1: 1 to 2"
expect written(for_circle(wishes_from([(1, 2), (2, 1)]), "T")) == "1: 1 to T, 2: 2 to 1, 1: T to 2"

test "steps can't be done if they're out of order, or their person is elsewhere" {
  chain = wishes_from([(2, 3), (1, 2)])
  expect can_be_done(for_chain(chain), seating_of(chain))
  expect not can_be_done(for_chain(chain.reversed()), seating_of(chain))
  expect not can_be_done(for_chain(chain), seating_of(chain[..1]))
}

test "a swap can't be done without a temporary desk" {
  swap = wishes_from([(1, 2), (2, 1)])
  expect not can_be_done(for_chain(swap), seating_of(swap))
}

test "any group's steps can be done, and leave everyone where they asked to be" (
  pairs: List<(Seat?, Seat)>,
) {
  wishes = wishes_from(pairs)
  for line in link(wishes) {
    steps = if is_circle(line) { for_circle(line, "T") } else { for_chain(line) }
    expect can_be_done(steps, seating_of(wishes))
    for wish in line {
      expect steps.last_where(step => step.person_id == wish.person_id)?.to == wish.to
    }
  }
}
