import ./helpers { is_unique, listing, shared }

// Each letter is an id, and is its own rank.
fn interleaved(one: Str, other: Str) -> Text {
  require is_unique(one) and is_unique(other) and shared(one, other) == shared(other, one)

  ranks = List.filled_by(256, id => id)
  interleave(listing(one), listing(other), ranks).ids.map(id => u8(id)).utf8_lossy()
}

test "the lower rank goes first, but each list keeps its order" {
  expect interleaved("ace", "bdf") == "abcdef"
  expect interleaved("da", "bce") == "bcdae"
  expect interleaved("ba", "") == "ba" and interleaved("", "ba") == "ba"
}

test "an id that both lists have comes once, after all that's before it in either" {
  expect interleaved("ac", "zab") == "zabc"
  expect interleaved("yab", "xab") == "xyab"
}
