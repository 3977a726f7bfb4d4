// Finds a longest rising subsequence, which is called a "rise" here, by patience sorting.

part proofs/rising

// The end of a rise. `score` counts the favored values in it.
data End { index: Size, value: Size, score: Size }

// Returns the indexes of a longest rise. Of several, it takes one with the most favored values, and
// then the one that's furthest to the right.
internal fn longest_rise(values: [Size], is_favored: [Bool]) -> List<Size> {
  require is_favored.size == values.size
  claim is_rise(values, result)
  claim every other: List<Size> {
    if is_rise(values, other) { other.size <= result.size }
  }

  // piles[n] has the ends of rises of n + 1 values, and lowest[n] is the lowest value among them.
  var piles = List<List<End>>(), lowest = List<Size>()
  var previous = List<Size?>()
  spec var levels = List<Size>()
  for index, value in values {
    invariant previous.size == index and levels.size == index
    invariant are_piles(piles, lowest, values, levels)
    invariant are_lowest(lowest, values, levels)

    // No rise has two values from one pile, so there can't be a longer one than there are piles.
    invariant is_graded(values, levels)

    // The links lead through every lower pile, so there's a rise of just that length.
    invariant is_linked(previous, values, levels)

    level = lowest.partition_point(low => low < value)
    extended = if level == 0 { none } else { some(best_below(piles[level - 1], value)) }
    previous.push(extended?.index)
    spec levels = levels + [level]
    score = (extended?.score else 0) + if is_favored[index] { 1 } else { 0 }
    end = End { index, value, score }
    if level == piles.size {
      piles.push([end])
      lowest.push(value)
    } else {
      add_to_pile(edit piles[level], end)
      lowest[level] = value
    }
  }

  prove every other: List<Size> {
    if is_rise(values, other) { other.size <= piles.size }
  } by {
    no_rise_is_longer(values, levels, piles.size, other)
  }

  longest = piles.last() else return []
  rise = follow_back(previous, longest[0].index)
  proof chain_rises(previous, values, levels, rise)
  rise
}

// A pile's values and scores both fall, so the first end that's low enough is the best.
fn best_below(pile: [End], value: Size) -> End {
  proved require pile.size > 0 and pile[pile.size - 1].value < value
  claim result.value < value and pile.has(result)

  pile[pile.partition_point(end => end.value >= value)]
}

// The new end is the lowest of its pile, so an older one is only worth keeping if it scores more.
fn add_to_pile(edit pile: List<End>, end: End) {
  claim pile.size > 0 and pile[pile.size - 1] == end
  claim every kept in pile { kept == end or (old pile).has(kept) }

  pile.truncate(pile.partition_point(older => older.score > end.score))
  pile.push(end)
}

// Lists the indexes of the rise that ends at `last`. Each link points back, so one pass finds them.
fn follow_back(previous: [Size?], last: Size) -> List<Size> {
  proved require last < previous.size
  proved require every index, link in previous {
    if link is some(earlier) { earlier < index }
  }

  claim is_chain(previous, result) and result[result.size - 1] == last

  var indexes = List<Size>(), wanted: Size? = last
  for index, link in reverse previous {
    invariant if wanted is some(next) { next < index }
    invariant if indexes.last() is some(latest) {
      indexes[0] == last and latest < previous.size and previous[latest] == wanted
    } else {
      wanted == last
    }

    invariant every found in indexes { found < previous.size }

    if wanted == index {
      indexes.push(index)
      wanted = link
    }
  }

  indexes.reversed()
}

// Whether these indexes go up, and the values at them do too.
pub spec fn is_rise(values: [Size], indexes: [Size]) -> Bool {
  (every index in indexes { index < values.size }) and every second in 0..indexes.size {
    every first in 0..second {
      indexes[first] < indexes[second] and values[indexes[first]] < values[indexes[second]]
    }
  }
}
