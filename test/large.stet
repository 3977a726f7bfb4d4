// Merges lists of a million items, in the shapes that would hurt a quadratic or a recursive merge.

import random
import reorder

const size = 1_000_000

fn check(is_right: Bool, what: Str) {
  if not is_right { panic("wrong: {what}") }
}

fn shuffled() {
  base = List.filled_by(size, index => "item {index}")
  var rng = random.new(1), ours = copy base, theirs = copy base
  rng.shuffle(edit ours)
  rng.shuffle(edit theirs)
  merged = reorder.merge(base, ours, theirs)
  check(merged.order.sorted() == base.sorted(), "two shuffles keep every item once")
  check(merged.conflicts.size > size * 9 / 10, "two shuffles disagree about most items")

  entries = reorder.conflicts_by_block(merged)
  reported = merged.conflicts.map(conflict => conflict.item)
  shown = entries.flat_map(entry => entry.items)
  check(shown.sorted() == reported.sorted(), "each item with a conflict is in one entry")
}

fn reversed() {
  base = List.filled_by(size, index => index)
  merged = reorder.merge(base, base.reversed(), base[..size / 2] + [-1] + base[size / 2..])
  expected = (base[..size / 2] + [-1] + base[size / 2..]).reversed()
  check(merged.order == expected, "an addition goes along with a reversed list")
  check(merged.conflicts == [], "a reversal doesn't conflict with an addition")
}

// The base is in groups of five: a pair, and three items that stay. The sides take turns to move a
// pair inside the one before it, so each pair is carried by all those before it.
fn nested() {
  groups = size / 5
  base = List.filled_by(size, index => index)
  merged = reorder.merge(base, with_pairs_moved(groups, 1), with_pairs_moved(groups, 0))
  opens = List.filled_by(groups, group => group * 5)
  expected = opens + opens.reversed().map(open => open + 1) + base.filter(item => item % 5 >= 2)
  check(merged.order == expected, "each pair is inside the one before it")
  check(merged.conflicts == [], "nested pairs don't conflict")
}

// Moves the pairs of the odd groups, or of the even ones.
fn with_pairs_moved(groups: Int, parity: Int) -> List<Int> {
  var list = List<Int>()
  for group in 0..groups {
    first = group * 5
    if group > 0 and group % 2 == parity {
      list.insert(list.size - 4, first)
      list.insert(list.size - 4, first + 1)
    } else {
      list.extend([first, first + 1])
    }

    list.extend([first + 2, first + 3, first + 4])
  }

  list
}

// This is `chain_of_circles` in tests/rules.tests. The base is in groups of ten, and each block of
// theirs has to close up only once the one before it has.
fn chain_of_circles() {
  base = List.filled_by(size, index => index)
  var ours = List<Int>(), theirs = List<Int>()
  for b in 0..size by 10 {
    (c, d, e, x, y) = (b + 1, b + 5, b + 6, size + b, size + b + 1)
    theirs.extend([b + 2, b + 3, b + 4, d, x, b, c, y, e, b + 7, b + 8, b + 9])
    ours.extend(if b == 0 { [b, x, y] } else { [b, d - 10, e - 10] })
    if b + 10 < size { ours.extend([x + 10, y + 10]) }
    ours.extend([c, b + 2, b + 3, b + 4])
    if b + 10 == size { ours.extend([d, e]) }
    ours.extend([b + 7, b + 8, b + 9])
  }

  order = reorder.merge(base, ours, theirs).order
  starts = base.filter(item => item % 10 == 0)
  expected = starts.reversed() + starts.map(start => start + 1)
  pairs = order.filter(item => item < size and item % 10 < 2)
  check(pairs == expected, "each block closes up, and goes inside the next")
}

// They move a third of the list to the end. Both sides add the same item after each of its items
// but the last, with one of their own on either side of that.
fn shared_additions() {
  third = size / 3
  base = List.filled_by(size, index => index)
  (start, last, rest) = (base[..third - 1], [third - 1], base[third..])
  ours = start.flat_map(item => [item, size + item, 2 * size + item]) + last + rest
  theirs = rest + start.flat_map(item => [item, 3 * size + item, size + item]) + last
  merged = reorder.merge(base, ours, theirs)
  moved = start.flat_map(item => [item, 3 * size + item, size + item, 2 * size + item])
  check(merged.order == rest + moved + last, "a shared addition keeps its place in both blocks")
  check(merged.conflicts == [], "additions in one place don't conflict")
}

// The base is in groups of eight. They move each one's first item to its middle, and we its last.
fn many_shared_places() {
  base = List.filled_by(size, index => index)
  ours = in_each_group([0, 1, 2, 3, 7, 4, 5, 6])
  theirs = in_each_group([1, 2, 3, 0, 4, 5, 6, 7])
  merged = reorder.merge(base, ours, theirs)
  check(merged.order == in_each_group([1, 2, 3, 0, 7, 4, 5, 6]), "each pair keeps its order")
  check(merged.conflicts == [], "moves to one place don't conflict")
}

fn in_each_group(order: [Int]) -> List<Int> {
  List.filled_by(size, index => index - index % order.size + order[index % order.size])
}

// Two shuffles leave few items unmoved, so nearly all are placed afresh, in a few spots.
fn all_moves_undone() {
  base = List.filled_by(size, index => index)
  var rng = random.new(2), ours = copy base, theirs = copy base
  rng.shuffle(edit ours)
  rng.shuffle(edit theirs)
  merged = reorder.merge(base, ours, theirs)
  moved = Set.of(merged.our_moves + merged.their_moves)
  choices = moved.map(item => reorder.Choice { item, list: :base })
  settled = reorder.settle(base, ours, theirs, choices)
  check(settled.order == base, "undoing every move gives the base")
  check(settled.conflicts == [], "undoing every move leaves no conflict")
}

// The two sides send the first quarter of the list to different places, and theirs is chosen. No
// item of that block has a remaining neighbor near it.
fn disputed_block() {
  base = List.filled_by(size, index => index)
  (block, middle, end) = (base[..size / 4], base[size / 4..size * 3 / 4], base[size * 3 / 4..])
  theirs = middle + end + block
  choices = block.map(item => reorder.Choice { item, list: :theirs })
  settled = reorder.settle(base, middle + block + end, theirs, choices)
  check(settled.order == theirs, "a block goes where the chosen side sent it")
  check(settled.conflicts == [], "a block with a choice for each item isn't reported")
}

// They add an item after each of the disputed block's, and theirs is chosen for those too.
fn additions_brought_along() {
  base = List.filled_by(size, index => index)
  (block, middle, end) = (base[..size / 4], base[size / 4..size * 3 / 4], base[size * 3 / 4..])
  their_block = block.flat_map(item => [item, size + item])
  theirs = middle + end + their_block
  choices = their_block.map(item => reorder.Choice { item, list: :theirs })
  settled = reorder.settle(base, middle + block + end, theirs, choices)
  check(settled.order == theirs, "additions with a choice follow their block")
}

// We move a quarter of the list between two items that they moved, and ours is chosen for it all.
// That's one long span, with only its ends taken out.
fn broken_span() {
  base = List.filled_by(size, index => index)
  (middle, block) = (base[2..size * 3 / 4], base[size * 3 / 4..])
  ours = [0] + block + [1] + middle
  theirs = middle[..size / 2] + [0, 1] + middle[size / 2..] + block
  choices = (block + [0, 1]).map(item => reorder.Choice { item, list: :ours })
  settled = reorder.settle(base, ours, theirs, choices)
  check(settled.order == ours, "a block follows its neighbors back")
}

// Every move of two shuffles gets a list at random, so all three queues are long and share spots.
fn mixed_choices() {
  base = List.filled_by(size, index => index)
  var rng = random.new(3), ours = copy base, theirs = copy base
  rng.shuffle(edit ours)
  rng.shuffle(edit theirs)
  merged = reorder.merge(base, ours, theirs)
  moved = Set.of(merged.our_moves + merged.their_moves)
  choices = moved.map(item => reorder.Choice { item, list: reorder.Source.all[rng.below(3)] })
  settled = reorder.settle(base, ours, theirs, choices)
  check(settled.order.sorted() == base, "mixed choices keep every item once")
  check(settled.conflicts == [], "a choice for every move leaves no conflict")
}

// The two sides send the first quarter of the list to different places.
fn one_long_entry() {
  base = List.filled_by(size, index => index)
  (block, middle, end) = (base[..size / 4], base[size / 4..size * 3 / 4], base[size * 3 / 4..])
  merged = reorder.merge(base, middle + block + end, middle + end + block)
  expected = reorder.BlockConflict {
    items: block,
    kind: :two_places,
    ours: reorder.Place { index: middle.size, after: middle.last(), before: end.first() },
    theirs: reorder.Place { index: size - block.size, after: end.last(), before: none },
  }

  check(reorder.conflicts_by_block(merged) == [expected], "a disputed block is one entry")

  reordered = reorder.merge(base, middle + block + end, middle + end + block.reversed())
  entries = reorder.conflicts_by_block(reordered)
  check(entries.size == block.size, "a block that they reversed has an entry for each item")
}

// We reverse the list, and they drop every other item, so no two conflicts are next to each other.
fn many_short_entries() {
  base = List.filled_by(size, index => index)
  merged = reorder.merge(base, base.reversed(), base.filter(item => item % 2 == 0))
  expected = merged.conflicts.map(conflict => {
    reorder.Conflict { item, kind, ours, theirs } = conflict
    reorder.BlockConflict { items: [item], kind, ours, theirs }
  })

  check(expected.size == size / 2, "each dropped item was moved")
  check(reorder.conflicts_by_block(merged) == expected, "each conflict is an entry by itself")
}

fn main() {
  shuffled()
  reversed()
  nested()
  chain_of_circles()
  shared_additions()
  many_shared_places()
  all_moves_undone()
  disputed_block()
  additions_brought_along()
  broken_span()
  mixed_choices()
  one_long_entry()
  many_short_entries()
}
