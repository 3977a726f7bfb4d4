// Why patience sorting finds a longest rise. A value's level is the number of its pile. Levels go
// up along any rise, so none is longer than there are piles, and the links lead down through every
// level.

part of rising

spec fn are_piles(piles: [List<End>], lowest: [Size], values: [Size], levels: [Size]) -> Bool {
  piles.size == lowest.size and levels.size <= values.size and every level, pile in piles {
    pile.size > 0 and pile[pile.size - 1].value == lowest[level] and every end in pile {
      end.index < levels.size
        and values[end.index] == end.value
        and levels[end.index] == level
        and end.score <= end.index + 1
    }
  }
}

spec fn are_lowest(lowest: [Size], values: [Size], levels: [Size]) -> Bool {
  levels.size <= values.size
    and (every index, level in levels { level < lowest.size and lowest[level] <= values[index] })
    and every second in 0..lowest.size {
      every first in 0..second { lowest[first] < lowest[second] }
    }
}

spec fn is_graded(values: [Size], levels: [Size]) -> Bool {
  levels.size <= values.size and every second in 0..levels.size {
    every first in 0..second {
      if values[first] < values[second] { levels[first] < levels[second] }
    }
  }
}

// Each value links to an earlier and lower one on the level below, if there's such a level.
spec fn is_linked(previous: [Size?], values: [Size], levels: [Size]) -> Bool {
  previous.size == levels.size and levels.size <= values.size and every index, link in previous {
    if link is some(earlier) {
      earlier < index and values[earlier] < values[index] and levels[earlier] + 1 == levels[index]
    } else {
      levels[index] == 0
    }
  }
}

// Whether each index links to the one before it, and the first to nothing.
spec fn is_chain(previous: [Size?], indexes: [Size]) -> Bool {
  indexes.size > 0
    and (every index in indexes { index < previous.size })
    and previous[indexes[0]] is none
    and every at in 1..indexes.size { previous[indexes[at]] == indexes[at - 1] }
}

proof fn no_rise_is_longer(values: [Size], levels: [Size], level_count: Int, rise: [Size]) {
  require levels.size == values.size, is_graded(values, levels), is_rise(values, rise)
  require level_count >= 0, every level in levels { level < level_count }
  claim rise.size <= level_count

  prove every at in 0..rise.size { levels[rise[at]] >= at }
}

proof fn chain_rises(previous: [Size?], values: [Size], levels: [Size], chain: [Size]) {
  require is_linked(previous, values, levels), is_chain(previous, chain)
  claim is_rise(values, chain)
  claim levels[chain[chain.size - 1]] == chain.size - 1
}
