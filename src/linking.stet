// Links people's wishes into chains and circles. Nobody has two desks and no desk is wished for
// twice, so each wish has at most one ahead of it and one behind it.
part proofs/linking

// `from` is none for someone who has no desk yet.
pub data Wish { person_id: Text, from: Text?, to: Text }

// Whether each person wants the desk of the one before them.
pub fn is_linked(line: [Wish]) -> Bool {
  claim result == every i in 1..line.size { line[i - 1].from == line[i].to }

  for i in 1..line.size {
    if line[i - 1].from != line[i].to { return false }
  }

  true
}

// Whether the first person wants the desk of the last. A swap is a circle of two.
pub fn is_circle(line: [Wish]) -> Bool {
  not line.is_empty() and line[line.size - 1].from == line[0].to
}

// No desk is wished for twice, or left twice.
pub spec fn can_be_linked(wishes: [Wish]) -> Bool {
  wishes.all_distinct(wish => wish.to) and every one in wishes {
    every other in wishes {
      if one.from is not none and one.from == other.from { one == other }
    }
  }
}

// The line can't be made longer at either end.
pub spec fn is_whole(line: [Wish], wishes: [Wish]) -> Bool {
  line.size > 0
    and (is_circle(line) or every wish in wishes {
      wish.from != line[0].to and line[line.size - 1].from != wish.to
    })
}

// The line is one of the chains or circles that these wishes make.
pub spec fn is_group(line: [Wish], wishes: [Wish]) -> Bool {
  is_linked(line)
    and is_whole(line, wishes)
    and line.all_distinct(wish => wish.to)
    and every wish in line { wishes.has(wish) }
}

// Returns the chains and then the circles. A chain begins with whoever has to move first, and a
// circle with the earliest of its wishes.
pub fn link(wishes: [Wish]) -> List<List<Wish>> {
  claim every line in result { line.size > 0 and is_linked(line) }

  // No group is split, and no wish is made up, dropped or repeated.
  claim if can_be_linked(wishes) {
    (every line in result { is_group(line, wishes) })
      and every wish in wishes { result.count(line => line.has(wish)) == 1 }
  }

  var unlinked = Map.of(wishes, wish => (wish.to, wish))
  vacated = Set.of(wishes.filter_map(wish => wish.from))
  chain_heads = wishes.filter(wish => not vacated.has(wish.to))

  // Once the chains have been taken out, every wish that's left is in a circle.
  var lines = List<List<Wish>>()
  spec heads = chain_heads
  firsts = chain_heads + wishes
  for at, first in firsts {
    // Each wish is either still in the map or in one line, and no group is partly in both.
    invariant every key, wish in unlinked { wish.to == key and wishes.has(wish) }
    invariant every i in 0..at { not unlinked.has(firsts[i].to) }
    invariant if can_be_linked(wishes) { has_whole_groups(unlinked, wishes) }
    invariant if can_be_linked(wishes) { has_the_rest(lines, unlinked, wishes) }

    spec before = unlinked
    prove is_chain_head(first, wishes) or has_only_circles(before, wishes) by {
      prove every wish in wishes { heads.has(wish) == is_chain_head(wish, wishes) }
    }

    line = take_line(edit unlinked, first.to)
    prove if can_be_linked(wishes) {
      has_whole_groups(unlinked, wishes) and has_the_rest(with_line(lines, line), unlinked, wishes)
    } by {
      takes_a_whole_group(wishes, before, unlinked, line)
      lines_have_the_rest(wishes, before, unlinked, lines, line)
    }

    if not line.is_empty() { lines.push(line) }
  }

  lines
}

// Takes out the wish for this desk, then the wish for the desk that it frees, and so on.
fn take_line(edit unlinked: Map<Text, Wish>, desk_id: Str) -> List<Wish> {
  proved require every key, wish in unlinked { wish.to == key }
  claim is_linked(result) and was_taken_out(result, old unlinked, unlinked)
  claim not unlinked.has(desk_id) and (result.is_empty() or result[0].to == desk_id)
  claim if result.last()?.from is some(id) { not unlinked.has(id) }

  var line = List<Wish>(), freed: Text? = Text(desk_id)
  while freed is some(id) {
    invariant is_linked(line) and was_taken_out(line, old unlinked, unlinked)
    invariant if line.is_empty() {
      freed == desk_id
    } else {
      line[0].to == desk_id and freed == line[line.size - 1].from
    }

    wish = unlinked.swap_remove(id) else break
    freed = wish.from
    line.push(wish)
  }

  line
}
