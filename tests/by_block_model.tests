// Works out what `conflicts_by_block` returns from the words of README.md. It searches the two
// sides' lists, which the call isn't given, and doesn't use the conflicts' places.

import random
import reorder {
  BlockConflict, Choice, Conflict, Merge, Place, Source, conflicts_by_block, merge, settle,
}
import ../helpers { arrangements }
import ./drawing { busy_copies }
import ./lists { index_in, place_in }

data Case { ours: List<u8>, theirs: List<u8>, merged: Merge<u8> }

fn Case.mover(self, conflict: Conflict<u8>) -> Source {
  if conflict.kind == :two_places { return :ours }
  match (@merged.our_moves.has(conflict.item), @merged.their_moves.has(conflict.item)) {
    (true, false) => :ours
    (false, true) => :theirs
    else => panic("just one side moved the item")
  }
}

fn Case.is_alike(self, item: u8, conflict: Conflict<u8>) -> Bool {
  @merged.conflicts.any(other => {
    other.item == item and other.kind == conflict.kind and @mover(other) == @mover(conflict)
  })
}

fn Case.can_share_entry(self, items: [u8], conflict: Conflict<u8>) -> Bool {
  other = if @mover(conflict) == :ours { @theirs } else { @ours }
  items.all(item => @is_alike(item, conflict))
    and (other.contains(items) or not items.any(item => other.has(item)))
}

fn Case.entry_with(self, conflict: Conflict<u8>) -> BlockConflict<u8> {
  list = if @mover(conflict) == :ours { @ours } else { @theirs }
  var start = index_in(list, conflict.item), end = start + 1
  while start > 0 and @can_share_entry(list[start - 1..end], conflict) { start -= 1 }
  while end < list.size and @can_share_entry(list[start..end + 1], conflict) { end += 1 }
  items = list[start..end]
  BlockConflict {
    items,
    kind: conflict.kind,
    ours: place_of_all(items, @ours),
    theirs: place_of_all(items, @theirs),
  }
}

fn place_of_all(items: [u8], list: [u8]) -> Place<u8>? {
  first = try place_in(list, try items.first())
  last = try place_in(list, try items.last())
  Place { ..first, before: last.before }
}

// Rule 18. This doesn't use the model.
fn check_each_once(merged: Merge<u8>) {
  shown =
    conflicts_by_block(merged).flat_map(entry => entry.items.map(item => (item, entry.kind.name)))
  reported = merged.conflicts.map(conflict => (conflict.item, conflict.kind.name))
  expect shown.sorted() == reported.sorted()
}

fn Case.check(self) {
  check_each_once(@merged)

  var expected = List<BlockConflict<u8>>()
  for conflict in @merged.conflicts { expected.push_unique(@entry_with(conflict)) }
  expect conflicts_by_block(@merged) == expected
}

// Checks the plain merge, and what's left after choices for about a quarter of its moves and
// additions.
fn check_merged_and_settled(base: [u8], ours: [u8], theirs: [u8], edit rng: random.Rng) {
  merged = merge(base, ours, theirs)
  Case { ours, theirs, merged }.check()

  var choices = List<Choice<u8>>()
  additions = (ours + theirs).filter(item => not base.has(item))
  for item in Set.of(merged.our_moves + merged.their_moves + additions) {
    if rng.below(4) == 0 {
      choices.push(Choice { item, list: Source.all[rng.below(3)] })
    }
  }

  Case { ours, theirs, merged: settle(base, ours, theirs, choices) }.check()
}

test "it matches the model on every two copies of a list of four and an addition" {
  set_time_limit(120s)
  var rng = random.new(6)
  copies = arrangements("abcdx".bytes)
  for ours in copies {
    for theirs in copies {
      check_merged_and_settled("abcd".bytes, ours, theirs, edit rng)
    }
  }
}

test "it matches the model when both sides are busy in a longer list" {
  set_time_limit(120s)
  var rng = random.new(7)
  for _ in 0..20_000 {
    (base, ours, theirs) = busy_copies(edit rng)
    check_merged_and_settled(base, ours, theirs, edit rng)
  }
}

test "no conflict is lost or repeated, even in a Merge that a caller built" (merged: Merge<u8>) {
  check_each_once(merged)
}
