// Combines the settled items and both sides' blocks into one order.
//
// It gives every survivor a slot, and sorts by those. So wherever a block goes, no item can be lost
// or repeated, and the settled items can't change their order.

part proofs/weave

import graph { UnionFind }
import ./agreement { Gap, Placer, are_placers }
import ./blocks { Block, find_blocks }
import ./changes { Sides }
import ./numbering { Id, Listing, has_repeat }

// An item's gap, its block's lean, and a rank that keeps a block in order, and ours before theirs.
type Slot = (Gap, Int, Size)

pub fn weave(sides: Sides, placers: [Placer]) -> List<Id> {
  proved require are_placers(sides, placers)
  claim if sides.theirs.list.ids == sides.base.ids { result == sides.ours.list.ids }
  claim if sides.ours.list.ids == sides.base.ids { result == sides.theirs.list.ids }
  claim if sides.ours.list.ids == sides.theirs.list.ids { result == sides.ours.list.ids }
  claim not has_repeat(result)
  claim every id in result { id < placers.size and sides.survives(id) }
  claim every id in 0..placers.size {
    if sides.survives(id) { result.has(id) }
  }

  claim every second in 0..result.size {
    every first in 0..second {
      if sides.is_unmoved(result[first]) and sides.is_unmoved(result[second]) {
        sides.base.precedes(result[first], result[second])
      }
    }
  }

  // If one side changed nothing, there's nothing to combine.
  if sides.theirs.list.ids == sides.base.ids { return sides.ours.list.ids }
  if sides.ours.list.ids == sides.base.ids { return sides.theirs.list.ids }

  var slots = block_slots(find_blocks(sides, placers), placers.size)
  for index, id in sides.ours.list.ids {
    invariant slots.size == placers.size
    invariant every done, other in sides.ours.list.ids[..index] {
      if placers[other] == :both { slots[other].0 == done }
    }

    // A settled item starts its gap.
    if placers[id] == :both { slots[id] = (index, Int.min_value(), 0) }
  }

  order = sorted_survivors(placers, slots)
  prove if sides.ours.list.ids == sides.theirs.list.ids { order == sides.ours.list.ids } by {
    equal_copies_are_settled(sides, placers)
    same_order(sides.ours.list, order)
  }

  order
}

fn sorted_survivors(placers: [Placer], slots: [Slot]) -> List<Id> {
  proved require slots.size == placers.size
  claim not has_repeat(result)
  claim every id in result { id < placers.size and placers[id] != :nobody }
  claim every id, placer in placers {
    if placer != :nobody { result.has(id) }
  }

  claim every second in 0..result.size {
    every first in 0..second { slots[result[first]] <= slots[result[second]] }
  }

  survivors = List.filled_by(placers.size, id => Id(id)).filter(id => placers[id] != :nobody)
  survivors.sorted_by(id => slots[id])
}

// Only the slots of the blocks' items mean anything. A rider has the gap and lean of what carries
// it.
fn block_slots(blocks: [Block], id_count: Size) -> List<Slot> {
  claim result.size == id_count

  chains = link(blocks, id_count)
  var slots = List<Slot>.filled(id_count, (0, 0, 0)), rank: Size = 0
  for index, block in blocks {
    if chains.is_rider[index] { continue }
    var cursor: Id? = block.ids[0]
    while cursor is some(id) {
      slots[id] = (block.gap, block.lean, rank)
      rank += 1
      cursor = chains.next[id]
    }
  }

  slots
}

// Each block as a linked list of ids. A block whose neighbors both moved in one of the other side's
// blocks is a rider, and is spliced into that one.
data Chains { next: List<Id?>, is_rider: List<Bool> }

// Which block an item is in, and its index there.
data Seat { block: Size, index: Size }

fn link(blocks: [Block], id_count: Size) -> Chains {
  var next = List<Id?>.filled(id_count, none), seats = List<Seat?>.filled(id_count, none)
  for block_index, block in blocks {
    for index, id in block.ids {
      next[id] = block.ids.get(index + 1)
      seats[id] = Seat { block: block_index, index }
    }
  }

  var is_rider = List.filled(blocks.size, false), linked = UnionFind.new()
  for index, block in blocks {
    seat = seat_ahead_of(block, seats) else continue

    // Blocks can't carry each other in a circle, so the one that would close it stays in its own
    // gap.
    if not linked.union(index, seat.block) { continue }
    ahead = blocks[seat.block].ids[seat.index]
    next[block.ids[block.ids.size - 1]] = next[ahead]
    next[ahead] = block.ids[0]
    is_rider[index] = true
  }

  Chains { next, is_rider }
}

// If the block's neighbors are in one block, this gives whichever comes first there. That's never
// the last of its block, so riders can be spliced in any order.
fn seat_ahead_of(block: Block, seats: [Seat?]) -> Seat? {
  left = try seats[try block.left]
  right = try seats[try block.right]
  if left.block != right.block { return none }
  if left.index < right.index { left } else { right }
}
