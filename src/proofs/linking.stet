// Why `link` never splits a group.
part of linking

spec fn is_chain_head(wish: Wish, wishes: [Wish]) -> Bool {
  every other in wishes { other.from != wish.to }
}

// Of two wishes that are next to each other, both are still unlinked or neither is.
spec fn has_whole_groups(unlinked: Map<Text, Wish>, wishes: [Wish]) -> Bool {
  every ahead in wishes {
    every behind in wishes {
      if ahead.from == behind.to { unlinked.has(ahead.to) == unlinked.has(behind.to) }
    }
  }
}

// The line has just what the map has lost, once each.
spec fn was_taken_out(line: [Wish], before: Map<Text, Wish>, after: Map<Text, Wish>) -> Bool {
  line.all_distinct(wish => wish.to)
    and (every wish in line { before.get(wish.to) == wish and not after.has(wish.to) })
    and (every key, wish in before { after.has(key) or line.has(wish) })
    and (every key, wish in after { before.get(key) == wish })
}

spec fn has_only_circles(unlinked: Map<Text, Wish>, wishes: [Wish]) -> Bool {
  every wish in wishes { not (is_chain_head(wish, wishes) and unlinked.has(wish.to)) }
}

// The lines are groups, and each wish that has left the map is in one of them.
spec fn has_the_rest(lines: [List<Wish>], unlinked: Map<Text, Wish>, wishes: [Wish]) -> Bool {
  (every line in lines { is_group(line, wishes) }) and every wish in wishes {
    lines.count(line => line.has(wish)) == Int(not unlinked.has(wish.to))
  }
}

spec fn with_line(lines: [List<Wish>], line: List<Wish>) -> [List<Wish>] {
  if line.is_empty() { lines } else { lines + [line] }
}

proof fn takes_a_whole_group(
  wishes: [Wish],
  before: Map<Text, Wish>,
  after: Map<Text, Wish>,
  line: [Wish],
) {
  require can_be_linked(wishes) and has_whole_groups(before, wishes)
  require every key, wish in before { wish.to == key and wishes.has(wish) }
  require is_linked(line) and was_taken_out(line, before, after)
  require if line.last()?.from is some(id) { not after.has(id) }
  require line.is_empty() or is_chain_head(line[0], wishes) or has_only_circles(before, wishes)
  claim line.is_empty() or is_group(line, wishes)
  claim has_whole_groups(after, wishes)

  prove every wish in wishes {
    after.has(wish.to) == (before.has(wish.to) and not line.has(wish))
  }

  if line.last() is some(last) {
    // Whoever is behind the last person has been taken out too, so they must be the first.
    prove wishes.has(last)
    prove every i in 1..line.size { last.from != line[i].to } by { prove wishes.has(line[i - 1]) }
    prove every behind in wishes {
      if last.from == behind.to { is_circle(line) }
    } by {
      prove before.has(behind.to)
      prove line.has(behind)
    }

    if not is_chain_head(line[0], wishes) {
      nobody_is_last_if_nobody_is_first(wishes.filter(wish => before.has(wish.to)), last)
    }

    prove is_whole(line, wishes)
    prove every ahead in wishes {
      every behind in wishes {
        if ahead.from == behind.to { line.has(ahead) == line.has(behind) }
      }
    } by {
      neighbors_stay_together(wishes, line, ahead, behind)
    }
  }
}

proof fn lines_have_the_rest(
  wishes: [Wish],
  before: Map<Text, Wish>,
  after: Map<Text, Wish>,
  lines: [List<Wish>],
  line: List<Wish>,
) {
  require can_be_linked(wishes) and has_the_rest(lines, before, wishes)
  require every key, wish in before { wish.to == key and wishes.has(wish) }
  require was_taken_out(line, before, after) and (line.is_empty() or is_group(line, wishes))
  claim has_the_rest(with_line(lines, line), after, wishes)
}

// Whoever wants someone's desk is in the same group as they are.
pub proof fn neighbors_stay_together(wishes: [Wish], line: [Wish], ahead: Wish, behind: Wish) {
  require can_be_linked(wishes) and is_group(line, wishes)
  require wishes.has(ahead) and wishes.has(behind) and ahead.from == behind.to
  claim line.has(ahead) == line.has(behind)

  if line.find(ahead) is some(i) {
    prove line[if i + 1 < line.size { i + 1 } else { 0 }] == behind
  }

  if line.find(behind) is some(i) {
    prove line[if i > 0 { i - 1 } else { line.size - 1 }] == ahead
  }
}

// If every desk that's wanted is being left, there are too few wishes to leave any other desk.
proof fn nobody_is_last_if_nobody_is_first(wishes: [Wish], wish: Wish) {
  require wishes.all_distinct(it => it.to) and wishes.has(wish)
  require every other in wishes { not is_chain_head(other, wishes) }
  claim any behind in wishes { wish.from == behind.to }

  if wishes.find(wish) is some(at) and every behind in wishes { wish.from != behind.to } {
    pigeonhole(wishes, it => some(it.to), wishes.without(at).map(it => it.from))
  }
}
