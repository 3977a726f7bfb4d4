// Examples of conflicts by block. Each letter is an item, and a place is (index, after, before).

import reorder { Choice, Conflict, Merge, Place, conflicts_by_block, merge, settle }

fn letter(item: u8?) -> Text {
  if item is some(found) { "{Char(found)}" } else { "none" }
}

fn shown(place: Place<u8>?) -> Text {
  found = place else return "none"
  "({found.index}, {letter(found.after)}, {letter(found.before)})"
}

fn entries_of(merged: Merge<u8>) -> List<Text> {
  conflicts_by_block(merged).map(entry => {
    "{entry.items.utf8_lossy()} {entry.kind.name} {shown(entry.ours)} {shown(entry.theirs)}"
  })
}

fn entries(base: Str, ours: Str, theirs: Str) -> List<Text> {
  entries_of(merge(base.bytes, ours.bytes, theirs.bytes))
}

test "no conflicts give no entries" {
  expect entries("", "", "") == []
  expect entries("abcde", "cdeab", "abcdex") == []
}

test "a block that was sent to two places is one entry" {
  expect entries("abcdefghijkl", "aefghbcdijkl", "aefghijkbcdl")
    == ["bcd two_places (5, h, i) (8, k, l)"]
}

test "a settled item parts its block, and a settled block has no entry" {
  (base, ours, theirs) = ("abcdefghijkl".bytes, "aefghbcdijkl".bytes, "aefghijkbcdl".bytes)
  expect entries_of(settle(base, ours, theirs, [Choice { item: 'c', list: :ours }]))
    == ["b two_places (5, h, c) (8, k, c)", "d two_places (7, c, i) (10, c, l)"]

  choices = "bcd".bytes.map(item => Choice { item, list: :theirs })
  expect entries_of(settle(base, ours, theirs, choices)) == []
}

test "an addition parts a disputed block's entries, whatever is chosen for it" {
  (base, ours, theirs) = ("abcdefghijkl".bytes, "aefghbcdijkl".bytes, "aefghijkbxcdl".bytes)
  both: List<Text> = ["b two_places (5, h, c) (8, k, x)", "cd two_places (6, b, i) (10, x, l)"]
  merged = merge(base, ours, theirs)
  expect merged.order == "aefghbxcdijkl".bytes and entries_of(merged) == both

  without_x = settle(base, ours, theirs, [Choice { item: 'x', list: :ours }])
  expect without_x.order == "aefghbcdijkl".bytes and entries_of(without_x) == both

  their_way = settle(base, ours, theirs, "xcd".bytes.map(item => Choice { item, list: :theirs }))
  expect their_way.order == "aefghbijkxcdl".bytes and entries_of(their_way) == both[..1]
}

test "a side that dropped the block has no place" {
  expect entries("abcdefgh", "adefgh", "adefghbc") == ["bc moved_and_dropped none (6, h, none)"]
}

test "a crossed block is one entry, whichever side moved it" {
  expect entries("abcdefghij", "adefbcghij", "abcdeghifj") == ["bc crossed (4, f, g) (1, a, d)"]
  expect entries("abcdefghij", "abcdeghifj", "adefbcghij") == ["bc crossed (1, a, d) (4, f, g)"]
}

test "conflicts of different kinds don't share an entry" {
  expect entries("abcdefghijkl", "aefghbcdijkl", "aefghijkbcl")
    == ["bc two_places (5, h, d) (8, k, l)", "d moved_and_dropped (7, c, i) none"]
}

test "an item between two in the mover's list parts them" {
  expect entries("abcdefgh", "adefbxcgh", "adefgh")
    == ["b moved_and_dropped (4, f, x) none", "c moved_and_dropped (6, x, g) none"]
}

test "entries come in the order of their earliest conflicts" {
  expect entries("abcdefghijkl", "jkadefbcghil", "adefghil")
    == ["bc moved_and_dropped (6, f, g) none", "jk moved_and_dropped (0, none, a) none"]
}

test "an entry's items are in the mover's order" {
  expect entries("abcdefgh", "adefcbgh", "adefgh") == ["cb moved_and_dropped (4, f, g) none"]
}

test "items that the other side sent to different places don't share an entry" {
  expect entries("abcdefghijkl", "adefgbchijkl", "badefghijklc")
    == ["b two_places (5, g, c) (0, none, a)", "c two_places (6, b, h) (11, l, none)"]

  expect entries("abcdefghijkl", "aefghbcdijkl", "aefghicjkbld") == [
    "b two_places (5, h, c) (9, k, l)",
    "c two_places (6, b, d) (6, i, j)",
    "d two_places (7, c, i) (11, l, none)",
  ]
}

test "an item between two in the other side's list parts them" {
  expect entries("abcdefghijkl", "aefghbcdijkl", "aefghijbckdl")
    == ["bc two_places (5, h, d) (7, j, k)", "d two_places (7, c, i) (10, k, l)"]

  expect entries("abcdefghijkl", "acefgbdhijkl", "abcdefhijkgl")
    == ["b crossed (5, g, d) (1, a, c)", "d crossed (6, b, h) (3, c, e)"]
}

test "items that the other side has in another order don't share an entry" {
  expect entries("ab", "axyb", "ayxb")
    == ["x two_places (1, a, y) (2, y, b)", "y two_places (2, x, b) (1, a, x)"]

  expect entries("abcdefghijkl", "aefghbcdijkl", "aefghijkdcbl") == [
    "b two_places (5, h, c) (10, c, l)",
    "c two_places (6, b, d) (9, d, b)",
    "d two_places (7, c, i) (8, k, c)",
  ]

  expect entries("abcdefghij", "abxcdeghifj", "adefcbghij")
    == ["b crossed (1, a, x) (5, c, g)", "c crossed (3, x, d) (4, f, b)"]
}

test "what both sides added shares an entry only if both have it in a row" {
  expect entries("abc", "axybc", "abcxy") == ["xy two_places (1, a, b) (3, c, none)"]
  expect entries("abc", "axybc", "abyczx")
    == ["x two_places (1, a, y) (5, z, none)", "y two_places (2, x, b) (2, b, c)"]

  expect entries("abc", "abyczx", "axybc")
    == ["y two_places (2, b, c) (2, x, b)", "x two_places (5, z, none) (1, a, y)"]
}

test "conflicts with different movers don't share an entry" {
  expect entries("abcdefg", "cdeafg", "cdefbg")
    == ["a moved_and_dropped (3, e, f) none", "b moved_and_dropped none (4, f, g)"]
}

test "a conflict that a caller built with no places is an entry by itself" {
  conflicts = "ab".bytes.map(item => Conflict { item, kind: :crossed, ours: none, theirs: none })
  expect entries_of(Merge { order: [], conflicts, our_moves: [], their_moves: [] })
    == ["a crossed none none", "b crossed none none"]
}
