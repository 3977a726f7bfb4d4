import ./helpers { arrangements, fewest_move_keeps }
import ./numbering { number }

fn sides_of(base: Str, ours: Str, theirs: Str) -> Sides {
  compare(number(base.bytes, ours.bytes, theirs.bytes).lists)
}

test "each item is kept, moved, added, dropped or unseen" {
  sides = sides_of("abcd", "bcxa", "abcdy")
  expect sides.ours.changes == [:moved, :kept, :kept, :dropped, :added, :unseen]
  expect sides.theirs.changes == [:kept, :kept, :kept, :kept, :unseen, :added]
}

test "a swap is blamed on the item that the other side touched" {
  expect sides_of("abcdef", "acbdef", "acdefb").ours.moves() == [1]
  expect sides_of("abcdef", "acbdef", "abdefc").ours.moves() == [2]
  expect sides_of("abcdef", "acdef", "acbdef").theirs.moves() == [1]
}

test "an item is surely kept if no shortest explanation moves it" {
  base = "abcdef".bytes
  for list in arrangements(base) {
    numbered = number(base, list, base)
    keeps = fewest_move_keeps(base, list)
    expected = base.map(item => keeps.all(kept => kept.has(item)))
    expect surely_kept(numbered.lists.base, numbered.lists.ours) == expected
  }
}
