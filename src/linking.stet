// Links people's wishes into chains and circles. Nobody has two desks and no desk is wished for
// twice, so each wish has at most one ahead of it and one behind it.

// `from` is none for someone who has no desk yet.
pub data Wish { person_id: Text, from: Text?, to: Text }

// Whether each person wants the desk of the one before them.
pub fn is_linked(line: [Wish]) -> Bool {
  claim result == every i in 1..line.size { line[i - 1].from == line[i].to }

  for i in 1..line.size {
    if line[i - 1].from != line[i].to { return false }
  }

  true
}

// Whether the first person wants the desk of the last. A swap is a circle of two.
pub fn is_circle(line: [Wish]) -> Bool {
  not line.is_empty() and line[line.size - 1].from == line[0].to
}

// Returns the chains and then the circles. A chain begins with whoever has to move first, and a
// circle with the earliest of its wishes.
pub fn link(wishes: [Wish]) -> List<List<Wish>> {
  claim every line in result { line.size > 0 and is_linked(line) }

  var unlinked = Map.of(wishes, wish => (wish.to, wish))
  vacated = Set.of(wishes.filter_map(wish => wish.from))
  chain_heads = wishes.filter(wish => not vacated.has(wish.to))

  // Once the chains have been taken out, every wish that's left is in a circle.
  var lines = List<List<Wish>>()
  for first in chain_heads + wishes {
    line = take_line(edit unlinked, first.to)
    if not line.is_empty() { lines.push(line) }
  }

  lines
}

// Takes out the wish for this desk, then the wish for the desk that it frees, and so on.
fn take_line(edit unlinked: Map<Text, Wish>, desk_id: Str) -> List<Wish> {
  proved require every key, wish in unlinked { wish.to == key }
  claim every key, wish in unlinked { wish.to == key }
  claim is_linked(result)

  var line = List<Wish>(), freed: Text? = Text(desk_id)
  while freed is some(id) {
    invariant is_linked(line) and (line.is_empty() or freed == line[line.size - 1].from)

    wish = unlinked.swap_remove(id) else break
    freed = wish.from
    line.push(wish)
  }

  line
}
