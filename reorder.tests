// Each letter is an item.
fn order_of(base: Str, ours: Str, theirs: Str) -> Text {
  merge(base.bytes, ours.bytes, theirs.bytes).order.utf8_lossy()
}

test "it says who moved what" {
  base: List<Text> = ["welcome", "budget", "hiring", "roadmap", "lunch", "questions"]
  ours: List<Text> = ["budget", "hiring", "welcome", "roadmap", "lunch", "questions"]
  theirs: List<Text> = ["welcome", "budget", "hiring", "questions", "roadmap", "lunch", "drinks"]
  merged = merge(base, ours, theirs)
  expect merged.order == ["budget", "hiring", "welcome", "questions", "roadmap", "lunch", "drinks"]
  expect merged.our_moves == ["welcome"]
  expect merged.their_moves == ["questions"]
}

test "a list with a repeated item is refused" {
  expect merge([1, 2], [2, 1], [2, 1, 2]) fails Duplicate { list: :theirs, first: 0, second: 2 }
}

test "lists may be empty" {
  expect order_of("", "", "") == ""
  expect order_of("", "ab", "cd") == "abcd"
  expect order_of("abc", "", "cxab") == "x"
}

test "both sides' additions and drops are applied" {
  expect order_of("abcde", "axbce", "bcdye") == "xbcye"
}

test "a change that both sides made is applied once" {
  expect order_of("abcde", "bcxad", "bcxad") == "bcxad"
}

test "blocks that were sent to the same place don't mix, and ours goes first" {
  expect order_of("abcdefgh", "cdeabfgh", "abcdeghf") == "cdeabghf"
}

test "an item whose neighbor was dropped is tied to the next one along" {
  expect order_of("abcdef", "bcdaef", "abcf") == "bcaf"
}

test "an item stays beside the neighbor that didn't move" {
  expect order_of("abcde", "abcdex", "eabcd") == "eabcdx"

  // Our y is tied only to c, and their x to both a and c.
  expect order_of("abcdef", "abycdef", "axcdefb") == "axycdefb"
}

test "a block stays whole when both sides moved part of it" {
  expect order_of("abcde", "bcxade", "bcayde") == "bcxayde"
}
