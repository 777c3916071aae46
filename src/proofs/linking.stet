// Why `link` never splits a group.
part of linking

spec fn is_chain_head(wish: Wish, wishes: [Wish]) -> Bool {
  every other in wishes { other.from != wish.to }
}

// Of two wishes that are next to each other, both are still unlinked or neither is.
spec fn has_whole_groups(unlinked: Map<Text, Wish>, wishes: [Wish]) -> Bool {
  every ahead in wishes {
    every behind in wishes {
      if ahead.from == behind.to { unlinked.has(ahead.to) == unlinked.has(behind.to) }
    }
  }
}

// The line has just what the map has lost, once each.
spec fn was_taken_out(line: [Wish], before: Map<Text, Wish>, after: Map<Text, Wish>) -> Bool {
  line.all_distinct(wish => wish.to)
    and (every wish in line { before.get(wish.to) == wish and not after.has(wish.to) })
    and (every key, wish in before { after.has(key) or line.has(wish) })
    and (every key, wish in after { before.get(key) == wish })
}

proof fn taken_line_is_whole(
  wishes: [Wish],
  before: Map<Text, Wish>,
  after: Map<Text, Wish>,
  line: [Wish],
) {
  require can_be_linked(wishes) and has_whole_groups(before, wishes)
  require every key, wish in before { wish.to == key and wishes.has(wish) }
  require line.size > 0 and is_linked(line) and was_taken_out(line, before, after)
  require if line[line.size - 1].from is some(id) { not after.has(id) }
  require is_chain_head(line[0], wishes) or every wish in wishes {
    if is_chain_head(wish, wishes) { not before.has(wish.to) }
  }

  claim is_whole(line, wishes)

  last = line[line.size - 1]
  prove wishes.has(last)
  prove every i in 1..line.size { last.from != line[i].to } by { prove wishes.has(line[i - 1]) }
  prove every behind in wishes {
    if last.from == behind.to { is_circle(line) }
  } by {
    prove before.has(behind.to)
    prove line.has(before[behind.to])
  }

  if not is_chain_head(line[0], wishes) {
    left = wishes.filter(wish => before.has(wish.to))
    nobody_is_last_if_nobody_is_first(left, last)
  }
}

proof fn whole_groups_are_left(
  wishes: [Wish],
  before: Map<Text, Wish>,
  after: Map<Text, Wish>,
  line: [Wish],
) {
  require can_be_linked(wishes) and has_whole_groups(before, wishes)
  require every key, wish in before { wish.to == key and wishes.has(wish) }
  require is_group(line, wishes) and was_taken_out(line, before, after)
  claim has_whole_groups(after, wishes)

  prove every wish in wishes {
    after.has(wish.to) == (before.has(wish.to) and not line.has(wish))
  }

  prove every ahead in wishes {
    every behind in wishes {
      if ahead.from == behind.to { line.has(ahead) == line.has(behind) }
    }
  } by {
    neighbors_stay_together(wishes, line, ahead, behind)
  }
}

// Whoever wants someone's desk is in the same group as they are.
pub proof fn neighbors_stay_together(wishes: [Wish], line: [Wish], ahead: Wish, behind: Wish) {
  require can_be_linked(wishes) and is_group(line, wishes)
  require wishes.has(ahead) and wishes.has(behind) and ahead.from == behind.to
  claim line.has(ahead) == line.has(behind)

  if line.find(ahead) is some(i) {
    prove line[if i + 1 < line.size { i + 1 } else { 0 }] == behind
  }

  if line.find(behind) is some(i) {
    prove line[if i > 0 { i - 1 } else { line.size - 1 }] == ahead
  }
}

// If every desk that's wanted is being left, there are too few wishes to leave any other desk.
proof fn nobody_is_last_if_nobody_is_first(wishes: [Wish], wish: Wish) {
  require wishes.all_distinct(it => it.to) and wishes.has(wish)
  require every other in wishes { not is_chain_head(other, wishes) }
  claim any behind in wishes { wish.from == behind.to }

  if wishes.find(wish) is some(at) and every behind in wishes { wish.from != behind.to } {
    pigeonhole(wishes, it => some(it.to), wishes.without(at).map(it => it.from))
  }
}
