import ./helpers { subsequences }

test "it finds the longest rise" {
  expect longest_rise([], []) == []
  expect longest_rise([4, 0, 1, 3, 2, 5], [false; 6]) == [1, 2, 4, 5]
}

test "favored values break a tie, but never shorten the rise" {
  expect longest_rise([2, 3, 0, 1], [false, false, false, false]) == [2, 3]
  expect longest_rise([2, 3, 0, 1], [true, false, false, false]) == [0, 1]
  expect longest_rise([2, 0, 1], [true, false, false]) == [1, 2]
}

type Short = List<(u8, Bool)> where it.size <= 9

test "no rise is longer, or as long with more favored values" (entries: Short) {
  values = entries.map(entry => Size(entry.0 % 12))
  is_favored = entries.map(entry => entry.1)
  rises = subsequences(List.filled_by(values.size, index => Size(index)))
    .filter(indexes => goes_up(values, indexes))

  found = longest_rise(values, is_favored)
  expect rises.has(found)
  expect rises.all(rise => merit(rise, is_favored) <= merit(found, is_favored))
}

fn goes_up(values: [Size], indexes: [Size]) -> Bool {
  for at in 1..indexes.size {
    if values[indexes[at - 1]] >= values[indexes[at]] { return false }
  }

  true
}

fn merit(rise: [Size], is_favored: [Bool]) -> (Int, Int) {
  (rise.size, rise.count(index => is_favored[index]))
}
