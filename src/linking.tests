pub type Seat = Int where 0 <= it < 7

// Turns any pairs of desks into wishes that the server could have saved. Person N sits at desk N,
// and someone whose desk is none is new. Like the server, this leaves out a second wish by one
// person, a second wish for one desk, and a wish for one's own desk.
pub fn wishes_from(pairs: [(Seat?, Seat)]) -> List<Wish> {
  var wishes = List<Wish>()
  for (seat, wanted) in pairs {
    from = seat.map(number => Text("{number}"))
    wish = Wish { person_id: from else "new {wanted}", from, to: "{wanted}" }
    is_repeat = wishes.any(other => other.person_id == wish.person_id or other.to == wish.to)
    if seat != wanted and not is_repeat { wishes.push(wish) }
  }

  wishes
}

fn linked(pairs: [(Seat?, Seat)]) -> Text {
  link(wishes_from(pairs)).map(line => line.map(wish => wish.person_id).join(",")).join(" | ")
}

expect linked([]) == ""
expect linked([(1, 2), (none, 1), (2, 3)]) == "2,1,new 1"
expect linked([(1, 2), (2, 1), (3, 4)]) == "3 | 1,2"
expect linked([(1, 2), (2, 3), (3, 1)]) == "1,3,2"

test "every wish is in just one group, along with those ahead of it and behind it" (
  pairs: List<(Seat?, Seat)>,
) {
  wishes = wishes_from(pairs)
  lines = link(wishes)
  expect lines.sum(line => line.size) == wishes.size
  for wish in wishes {
    expect lines.count(line => line.has(wish)) == 1
    for behind in wishes.filter(other => wish.from == other.to) {
      expect lines.any(line => line.has(wish) and line.has(behind))
    }
  }
}
