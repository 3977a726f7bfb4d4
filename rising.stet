// Finds a longest rising subsequence, which is called a "rise" here, by patience sorting.

// The end of a rise. `score` counts the favored values in it.
data End { index: Size, value: Size, score: Size }

// Returns the indexes of a longest rise. Of several, it takes one with the most favored values, and
// then the one that's furthest to the right.
pub fn longest_rise(values: [Size], is_favored: [Bool]) -> List<Size> {
  require is_favored.size == values.size

  // piles[n] has the ends of rises of n + 1 values, and lowest[n] is the lowest value among them.
  var piles = List<List<End>>(), lowest = List<Size>()
  var previous = List<Size?>()
  for index, value in values {
    level = lowest.partition_point(low => low < value)
    extended = if level == 0 { none } else { some(best_below(piles[level - 1], value)) }
    previous.push(extended?.index)
    score = (extended?.score else 0) + if is_favored[index] { 1 } else { 0 }
    end = End { index, value, score }
    if level == piles.size {
      piles.push([end])
      lowest.push(value)
    } else {
      add_to_pile(edit piles[level], end)
      lowest[level] = value
    }
  }

  longest = piles.last() else return []
  follow_back(previous, longest[0].index)
}

// A pile's values and scores both fall, so the first end that's low enough is the best.
fn best_below(pile: [End], value: Size) -> End {
  pile[pile.partition_point(end => end.value >= value)]
}

// The new end is the lowest of its pile, so an older one is only worth keeping if it scores more.
fn add_to_pile(edit pile: List<End>, end: End) {
  pile.truncate(pile.partition_point(older => older.score > end.score))
  pile.push(end)
}

// Lists the indexes of the rise that ends at `last`.
fn follow_back(previous: [Size?], last: Size) -> List<Size> {
  var indexes: List<Size> = [last], index = last
  while previous[index] is some(earlier) {
    decreases index

    indexes.push(earlier)
    index = earlier
  }

  indexes.reversed()
}
