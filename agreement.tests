import ./changes { compare }
import ./nesting { find_nesting }
import ./numbering { number }

// The items that get their place from this placer.
fn placed_by(wanted: Placer, base: Str, ours: Str, theirs: Str) -> Text {
  numbered = number(base.bytes, ours.bytes, theirs.bytes)
  sides = compare(numbered.lists)
  var found = List<u8>()
  for id, chosen in choose_placers(sides, find_nesting(sides)) {
    if chosen == wanted { found.push(numbered.items[id]) }
  }

  found.utf8_lossy()
}

test "an item is placed by the side that moved or added it" {
  (base, ours, theirs) = ("abcdefg", "bcadefgx", "abcgdf")
  expect placed_by(:ours, base, ours, theirs) == "ax"
  expect placed_by(:theirs, base, ours, theirs) == "g"
  expect placed_by(:both, base, ours, theirs) == "bcdf"
  expect placed_by(:nobody, base, ours, theirs) == "e"
}

test "the same move is agreed, whatever one side put next to it" {
  expect placed_by(:both, "abcde", "bcxade", "bcayde") == "abcde"
}

test "items that were sent to different gaps aren't agreed" {
  expect placed_by(:ours, "abcdefg", "cdeabfg", "cdefgab") == "ab"
}

test "items that were sent to one gap in different orders aren't agreed" {
  expect placed_by(:ours, "ab", "axyzb", "ayxzb") == "xy"
}

test "an item that both sides put inside a block is placed by the side that moved the block" {
  expect placed_by(:theirs, "abcdefg", "axbcdefg", "cdefgaxb") == "abx"
  expect placed_by(:ours, "abcdefg", "cdefgaxb", "axbcdefg") == "abx"
}
