// Checks the rules in NOTES.md on many merges, as a caller sees them. The checks are slow and
// plain, and use none of the package's code.

import random
import reorder { Merge, merge }
import ../helpers { arrangements }
import ./drawing { Edits, busy_copies, copies_around_a_block, edited, edited_copies, some_edits }
import ./lists { index_in, place_in, precedes }
import ./model { Proposal, expected_order }

// One side's list, and the moves that the merge said it made.
data Version { list: List<u8>, moves: List<u8> }

data Case { base: List<u8>, ours: Version, theirs: Version, merged: Merge<u8> }

fn check_merge(base: [u8], ours: [u8], theirs: [u8]) {
  merged = merge(base, ours, theirs)
  case = Case {
    base,
    ours: Version { list: ours, moves: merged.our_moves },
    theirs: Version { list: theirs, moves: merged.their_moves },
    merged,
  }

  case.check_survivors()
  case.check_one_sided(ours, theirs)
  case.check_one_sided(theirs, ours)
  case.check_unmoved_order()
  case.check_conflicts()
  case.check_choices(case.ours, case.theirs)
  case.check_choices(case.theirs, case.ours)

  disputed = ours.filter(item => case.expected_conflict(item) == :two_places)
  agreed = ours.filter(item => theirs.has(item) and case.is_agreed(item))
  our_guests = ours.filter(item => case.is_nested(item, case.ours, case.theirs))
  their_guests = theirs.filter(item => {
    case.is_nested(item, case.theirs, case.ours) and not our_guests.has(item)
  })

  our_proposal = Proposal { ..case.proposal(case.ours, []), guests: our_guests }
  their_whole = Proposal { ..case.proposal(case.theirs, disputed), guests: their_guests }
  their_proposal = their_whole.closed_up(our_proposal, agreed)
  (our_layout, their_layout) = (layout(our_proposal), layout(their_proposal))
  case.check_splits(their_layout, our_layout)
  case.check_blocks(our_layout, their_layout)
  case.check_blocks(their_layout, our_layout)
  case.check_places(our_layout, their_layout)
  case.check_places(their_layout, our_layout)
  case.check_carrying(our_layout, their_layout)
  case.check_carrying(their_layout, our_layout)
  expect merged.order == expected_order(our_proposal, their_proposal, agreed)
}

fn Case.survives(self, item: u8) -> Bool {
  in_ours = @ours.list.has(item)
  in_theirs = @theirs.list.has(item)
  if @base.has(item) { in_ours and in_theirs } else { in_ours or in_theirs }
}

fn Case.is_placed_by(self, side: Version, item: u8) -> Bool {
  side.moves.has(item) or (side.list.has(item) and not @base.has(item))
}

fn Case.is_unmoved(self, item: u8) -> Bool {
  @survives(item) and not @is_placed_by(@ours, item) and not @is_placed_by(@theirs, item)
}

fn Case.all_items(self) -> List<u8> { Set.of(concat([@base, @ours.list, @theirs.list])).keys() }

fn Case.check_survivors(self) {
  expect @merged.order.sorted() == @all_items().filter(item => @survives(item)).sorted()
}

// This goes further than the rule. The quiet side may drop items, or have made the same changes.
fn Case.check_one_sided(self, busy: [u8], quiet: [u8]) {
  if quiet == @base or quiet == busy { expect @merged.order == busy and @merged.conflicts == [] }
  if quiet == @base.filter(item => quiet.has(item)) {
    expect @merged.order == busy.filter(item => @survives(item))
  }
}

fn Case.check_unmoved_order(self) {
  expect @merged.order.filter(item => @is_unmoved(item)) == @base.filter(item => @is_unmoved(item))
}

fn Case.check_conflicts(self) {
  expected = @all_items().filter_map(item => @expected_conflict(item).map(kind => (item, kind)))
  expect @merged.conflicts.map(conflict => (conflict.item, conflict.kind)) == expected
  for conflict in @merged.conflicts {
    expect conflict.ours == place_in(@ours.list, conflict.item)
    expect conflict.theirs == place_in(@theirs.list, conflict.item)
  }
}

// If both places of an item are between the same two, there's nothing to choose, unless those two
// are in doubt themselves.
fn Case.check_choices(self, side: Version, other: Version) {
  for conflict in @merged.conflicts {
    (:two_places, some(ours), some(theirs)) =
      (conflict.kind, conflict.ours, conflict.theirs) else continue
    (some(left), some(right)) = (ours.after, ours.before) else continue
    if theirs.after != left or theirs.before != right { continue }
    expect [left, right].any(item => not @survives(item) or @is_placed_by(side, item))
      or @is_in_circle(conflict.item, side, other)
  }
}

fn Case.expected_conflict(self, item: u8) -> reorder.ConflictKind? {
  placers = [@ours, @theirs].filter(side => @is_placed_by(side, item))
  if placers.is_empty() { return none }
  if not @survives(item) { return :moved_and_dropped }
  if placers.size == 2 {
    is_nested = @is_nested(item, @ours, @theirs) or @is_nested(item, @theirs, @ours)
    return if is_nested or @is_agreed(item) { none } else { :two_places }
  }

  if @base.has(item) and not @is_between_neighbors(placers[0], item) { :crossed } else { none }
}

fn Case.is_agreed(self, item: u8) -> Bool {
  if not @has_one_gap(item) { return false }
  if @is_swept_away(item, @ours, @theirs) or @is_swept_away(item, @theirs, @ours) { return false }
  not @ours.list.any(other => @disagrees(item, other) and @has_one_gap(other))
}

fn Case.disagrees(self, item: u8, other: u8) -> Bool {
  @theirs.list.has(other)
    and precedes(@ours.list, item, other) != precedes(@theirs.list, item, other)
}

// The item's neighbors on this side, if the other side has them in one block.
fn Case.hosts(self, item: u8, side: Version, other: Version) -> List<u8>? {
  if not @is_placed_by(side, item) { return none }
  layout(@proposal(side, [])).carriers(item, layout(@proposal(other, [])))
}

// Whether this side put the item inside a block of the other side's, which doesn't have it there.
fn Case.is_swept_away(self, item: u8, side: Version, other: Version) -> Bool {
  @hosts(item, side, other) is some(pair) and not is_among(other.list, item, pair)
}

// Whether this side put the item inside a block of the other side's, which has it in that place.
fn Case.is_matched(self, item: u8, side: Version, other: Version) -> Bool {
  if not other.list.has(item) { return false }
  pair = @hosts(item, side, other) else return false
  there = side.list.filter(each => {
    other.list.has(each) and is_among(side.list, each, pair) and is_among(other.list, each, pair)
  })

  there.has(item) and not there.any(each => @disagrees(item, each))
}

fn Case.is_nested(self, item: u8, side: Version, other: Version) -> Bool {
  @is_matched(item, side, other)
    and (not @is_in_circle(item, side, other) or @is_matched(item, other, side))
}

// Whether going from the item's block to the one that it was sent inside, and so on, leads back.
fn Case.is_in_circle(self, item: u8, side: Version, other: Version) -> Bool {
  start = @hosts(item, side, other) else return false
  var pair = copy start
  for _ in side.list {
    outer = @hosts(pair[0], other, side) else return false
    pair = @hosts(outer[0], side, other) else return false
    if pair == start { return true }
  }

  false
}

// Whether both sides have the item after the same unmoved items.
fn Case.has_one_gap(self, item: u8) -> Bool {
  @base.all(other => {
    not @is_unmoved(other)
      or precedes(@ours.list, other, item) == precedes(@theirs.list, other, item)
  })
}

fn Case.is_between_neighbors(self, side: Version, item: u8) -> Bool {
  kept = side.list.filter(other => @survives(other) and not @is_placed_by(side, other))
  left = kept.last_where(other => precedes(side.list, other, item))
  right = kept.first_where(other => precedes(side.list, item, other))
  if left is some(other) and not precedes(@merged.order, other, item) { return false }
  if right is some(other) and not precedes(@merged.order, item, other) { return false }
  true
}

// One side's surviving items, and the blocks of them whose place it chose.
data Layout { survivors: List<u8>, blocks: List<List<u8>>, proposal: Proposal }

fn Case.proposal(self, side: Version, lost: [u8]) -> Proposal {
  survivors = side.list.filter(item => @survives(item))
  Proposal {
    list: side.list,
    survivors,
    placed: survivors.filter(item => @is_placed_by(side, item) and not lost.has(item)),
    lost,
  }
}

fn layout(proposal: Proposal) -> Layout {
  runs = proposal.survivors.split_where(item => not proposal.placed.has(item))
  blocks = runs.filter(run => not run.is_empty()).map(run => copy run)
  Layout { survivors: proposal.survivors, blocks, proposal }
}

fn Layout.block_of(self, item: u8) -> List<u8> {
  copy @blocks.first_where(block => block.has(item)) else []
}

// The neighbors of the item's block, if they're both in one of the other side's blocks. A block
// with a guest goes by that one's neighbors, wherever either block is split.
fn Layout.carriers(self, item: u8, other: Layout) -> List<u8>? {
  block = @block_of(item)
  if block.any(each => @proposal.guests.has(each)) {
    (left, right) = try @proposal.neighbors(item)
    return [left, right]
  }

  left = try @survivors.get(index_in(@survivors, try block.first()) - 1)
  right = try @survivors.get(index_in(@survivors, block[block.size - 1]) + 1)
  if other.block_of(left).has(right) { [left, right] } else { none }
}

// Whether the item has carriers, and `order` has it between them.
fn Layout.is_carried(self, item: u8, other: Layout, order: [u8]) -> Bool {
  @carriers(item, other) is some(pair) and is_among(order, item, pair)
}

// The other checks let a block be split at these items, so each has to have taken a part along.
fn Case.check_splits(self, side: Layout, other: Layout) {
  for at, item in side.survivors {
    if not side.proposal.lost.has(item) { continue }
    beside = [at - 1, at + 1].filter_map(index => copy side.survivors.get(index))
    expect beside.any(each => side.is_carried(each, other, @merged.order))
  }
}

// An item goes along when its neighbors moved together. It needn't if they were sent inside a block
// themselves, which can make a circle. Nor need a block leave a gap where both sides have part of
// it, to follow a disputed item.
fn Case.check_carrying(self, side: Layout, other: Layout) {
  for item in side.blocks.flat_map(block => block) {
    pair = side.carriers(item, other) else continue
    if other.carriers(pair[0], side) is not none { continue }
    is_disputed = pair.any(each => @expected_conflict(each) == :two_places)
    if is_disputed and side.block_of(item).any(each => @is_shared(each)) { continue }
    expect is_among(@merged.order, item, pair)
    if not is_disputed and precedes(other.survivors, pair[0], pair[1]) {
      expect not @merged.conflicts.any(found => found.item == item and found.kind == :crossed)
    }
  }
}

// Apart from those that are carried, a side's items and the unmoved ones are in that side's order.
fn Case.check_places(self, side: Layout, other: Layout) {
  staying = side.survivors.filter(item => {
    @is_unmoved(item)
      or (side.block_of(item).has(item) and not side.is_carried(item, other, @merged.order))
  })

  expect @merged.order.filter(item => staying.has(item)) == staying
}

fn Case.is_shared(self, item: u8) -> Bool {
  @ours.list.has(item) and @theirs.list.has(item) and @has_one_gap(item)
}

fn Case.check_blocks(self, side: Layout, other: Layout) {
  for block in side.blocks {
    for at in 1..block.size {
      (first, second) = (block[at - 1], block[at])
      expect precedes(@merged.order, first, second)
      inside = @merged.order[index_in(@merged.order, first) + 1..index_in(@merged.order, second)]

      // Before a guest comes all that the other side's block has there, which is checked for that
      // one.
      if side.proposal.guests.has(second) { continue }
      for item in inside {
        its_block = other.block_of(item)
        expect (its_block.has(item) and is_among(other.survivors, item, block))
          or its_block.has(first)
          or its_block.has(second)
          or @is_brought_into(inside, item, side, other)
          or @is_brought_into(inside, item, other, side)
      }
    }
  }
}

// Whether the item went along with its neighbors, and `stretch` has the first of those, or a guest
// that's in the item's block.
fn Case.is_brought_into(self, stretch: [u8], item: u8, side: Layout, other: Layout) -> Bool {
  pair = side.carriers(item, other) else return false
  first = @merged.order.first_where(each => pair.has(each)) else panic("neighbors survive")
  guests = side.block_of(item).filter(each => side.proposal.guests.has(each))
  is_among(@merged.order, item, pair) and (guests + [first]).any(each => stretch.has(each))
}

// Whether the list has the item between two of the block's.
fn is_among(list: [u8], item: u8, block: [u8]) -> Bool {
  index = index_in(list, item)
  list[..index].any(other => block.has(other)) and list[index + 1..].any(other => block.has(other))
}

test "the rules hold for every two copies of a list of four, with or without one addition" {
  set_time_limit(120s)
  copies = arrangements("abcdx".bytes)
  for ours in copies {
    for theirs in copies { check_merge("abcd".bytes, ours, theirs) }
  }
}

test "the rules hold after any edits of a longer list" (our_edits: Edits, their_edits: Edits) {
  (base, ours, theirs) = edited_copies("abcdefghijkl".bytes, our_edits, their_edits)
  check_merge(base, ours, theirs)
}

// It takes thousands of merges to meet blocks that are carried by blocks that are carried.
test "the rules hold when both sides are busy in one stretch of the list" {
  set_time_limit(120s)
  var rng = random.new(1)
  for _ in 0..20_000 {
    (base, ours, theirs) = busy_copies(edit rng)
    check_merge(base, ours, theirs)
  }
}

test "the rules hold when both sides put items in a block that one of them moved" {
  set_time_limit(120s)
  var rng = random.new(3)
  for _ in 0..10_000 {
    (base, one, other) = copies_around_a_block(edit rng)
    check_merge(base, one, other)
    check_merge(base, other, one)
  }
}

// Both sides add the same items in or beside a block that they moved, so most are disputed.
test "the rules hold when a block of theirs has several disputed items" {
  set_time_limit(120s)
  var rng = random.new(8)
  base = "abcdefghijklmn".bytes
  for _ in 0..10_000 {
    size = 2 + rng.below(4)
    var moved = copy base[..size], unmoved = copy base[..size]
    for item in "stuv".bytes[..2 + rng.below(3)] {
      moved.insert(rng.below(moved.size + 1), item)
      unmoved.insert(rng.below(unmoved.size + 1), item)
    }

    ours = edited(unmoved + base[size..], some_edits(rng.below(4), edit rng), "wxy".bytes)
    theirs = edited(base[size..] + moved, some_edits(rng.below(2), edit rng), "xyz".bytes)
    check_merge(base, ours, theirs)
  }
}

// Each step has the items `bcpqrdestu` of the base. They make a block `xbcy` between d and e.
// Between b and c, we put the last step's d and e, and the next one's x and y. So when one of their
// blocks closes up, it makes a circle through the next. The first closes if we put its own x and y
// there.
fn chain_of_circles(first: Int, steps: Int, is_set_off: Bool) -> (List<u8>, List<u8>, List<u8>) {
  var base = List<u8>(), ours = List<u8>(), theirs = List<u8>()
  for step in first..first + steps {
    base.append(items_of(step, "bcpqrdestu"))
    theirs.append(items_of(step, "pqrdxbcyestu"))
    if step == first {
      ours.append(items_of(step, if is_set_off { "bxy" } else { "xyb" }))
    } else {
      ours.append(items_of(step, "b") + items_of(step - 1, "de"))
    }

    if step == first + steps - 1 {
      ours.append(items_of(step, "cpqrdestu"))
    } else {
      ours.append(items_of(step + 1, "xy") + items_of(step, "cpqrstu"))
    }
  }

  (base, ours, theirs)
}

fn items_of(step: Int, letters: Str) -> List<u8> {
  letters.bytes.map(letter => u8(step * 12 + index_in("bcpqrdestuxy".bytes, letter)))
}

// The longer chains close at once, which has to leave another chain alone.
test "the rules hold when each block that closes up makes the next one close" {
  (base, ours, theirs) = chain_of_circles(0, each(1..=10), true)
  other = chain_of_circles(10, each(1, 8), each(false, true))
  check_merge(base + other.0, ours + other.1, theirs + other.2)
}

// Moves the run to just after `target`, with an addition after its first item if there is one.
fn dragged(base: [u8], run: [u8], target: u8, added: [u8]) -> List<u8> {
  rest = base.filter(item => not run.has(item))
  at = index_in(rest, target) + 1
  concat([rest[..at], run[..1], added, run[1..], rest[at..]])
}

// Each run passes enough items to count as the move, and the ties to m and n favor neither side.
test "two runs that were dragged to one place reverse no pair that both copies agree on" {
  base = "abcdefghijklmnopqrstuvwxyz".bytes
  runs = ["a", "ab", "abc", "bc", "d", "de", "def", "u", "uv", "uvw", "vw", "x", "xy", "xyz"]
  (our_run, their_run) = (each(runs).bytes, each(runs).bytes)
  if our_run.any(item => their_run.has(item)) { return }
  ours = dragged(base, our_run, 'm', each("", "+"))
  theirs = dragged(base, their_run, 'm', each("", "*"))
  order = merge(base, ours, theirs).order
  for a in base {
    for b in base {
      if precedes(ours, a, b) and precedes(theirs, a, b) { expect precedes(order, a, b) }
    }
  }
}

test "edits of separate parts of a list are both applied, with no conflict" (
  our_edits: Edits,
  their_edits: Edits,
) {
  (morning, afternoon) = ("abcdef".bytes, "ghijkl".bytes)
  our_morning = edited(morning, our_edits, "wx".bytes)
  their_afternoon = edited(afternoon, their_edits, "yz".bytes)
  base = concat([morning, "-", afternoon])
  merged =
    merge(base, concat([our_morning, "-", afternoon]), concat([morning, "-", their_afternoon]))
  expect merged.order == concat([our_morning, "-", their_afternoon])
  expect merged.conflicts == []
}
