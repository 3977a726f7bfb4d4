import ./helpers { listing, shared }

// Each letter is an item, and a capital goes along with its neighbors. `spots` has a digit for each
// item of `items`. This gives the items in turn, each with its final spot.
fn placed(ours: Str, theirs: Str, back: Str, items: Str, spots: Str) -> Text {
  require items.size == spots.size and spots.bytes.all(digit => digit.is_digit())
  require are_queues(ours, theirs, back)

  queues = Queues { ours: listing(ours), theirs: listing(theirs), back: listing(back) }
  var found = List<Spot>.filled(256, 0)
  for at, item in items.bytes { found[item] = spots[at] - '0' }
  advanced = queues.advanced(found, List.filled_by(256, id => u8(id) is 'A'..='Z'))
  queues.in_turn(advanced).ids.map(id => "{Char(u8(id))}{advanced[id]}").join(" ")
}

fn are_queues(ours: Str, theirs: Str, back: Str) -> Bool {
  shared(ours, theirs).is_empty()
    and shared(ours, back) == shared(back, ours)
    and shared(theirs, back) == shared(back, theirs)
}

test "an item takes the earliest spot of those that it must precede" {
  expect placed("abcd", "", "", "abcd", "3514") == "a1 b1 c1 d4"
  expect placed("a", "b", "", "ab", "21") == "b1 a2"
}

test "a spot passes from one side to the other, through the items that go back" {
  expect placed("ab", "cd", "bc", "abcd", "4321") == "a1 b1 c1 d1"
  expect placed("cd", "ab", "bc", "abcd", "4321") == "a1 b1 c1 d1"
}

test "an item that goes along neither takes a spot, nor gives one, nor passes one on" {
  expect placed("aBc", "", "", "aBc", "352") == "a2 c2 B5"
  expect placed("aB", "", "", "aB", "31") == "B1 a3"
  expect placed("aB", "", "Bc", "aBc", "351") == "c1 a3 B5"
}

test "at one spot, ours go first when they can, then theirs, and then the base's" {
  expect placed("c", "b", "a", "abc", "111") == "c1 b1 a1"
  expect placed("bd", "c", "ab", "abcd", "1111") == "c1 a1 b1 d1"
  expect placed("c", "ab", "ac", "abc", "111") == "a1 c1 b1"
}

test "at one spot, an item that goes along is in order too, but one that's elsewhere doesn't count" {
  expect placed("B", "", "aB", "aB", "11") == "a1 B1"
  expect placed("Bc", "", "aB", "aBc", "151") == "c1 a1 B5"
}
