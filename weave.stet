// Combines the settled items and both sides' blocks into one order.
//
// It gives every survivor a slot, and sorts by those. So wherever a block goes, no item can be lost
// or repeated, and the settled items can't change their order.

part proofs/weave

import ./agreement { Gap, Placer, are_placers }
import ./blocks { Block, are_blocks, find_blocks }
import ./chains { Chains, Layout, are_apart, are_chains, link, seats_of }
import ./changes { Sides }
import ./numbering { Id, Listing, has_repeat }

// An item's gap, its block's lean, and a rank that keeps a block in order, and ours before theirs.
type Slot = (Gap, Int, Size)

pub fn weave(sides: Sides, placers: [Placer]) -> List<Id> {
  proved require are_placers(sides, placers) and placers.size < 1 << 32
  claim if sides.theirs.list.ids == sides.base.ids { result == sides.ours.list.ids }
  claim if sides.ours.list.ids == sides.base.ids { result == sides.theirs.list.ids }
  claim if sides.ours.list.ids == sides.theirs.list.ids { result == sides.ours.list.ids }
  claim not has_repeat(result)
  claim every id in result { id < placers.size and sides.survives(id) }
  claim every id in 0..placers.size {
    if sides.survives(id) { result.has(id) }
  }

  claim keeps_unmoved(sides, result)

  // If one side changed nothing, there's nothing to combine.
  if sides.theirs.list.ids == sides.base.ids { return sides.ours.list.ids }
  if sides.ours.list.ids == sides.base.ids { return sides.theirs.list.ids }

  blocks = find_blocks(sides, placers)
  proof blocks_are_apart(sides, placers, blocks)
  seats = seats_of(blocks, placers.size)
  chains = link(blocks, seats)
  var slots = block_slots(blocks, chains)
  for index, id in sides.ours.list.ids {
    invariant slots.size == placers.size
    invariant every done, other in sides.ours.list.ids[..index] {
      if placers[other] == :both { slots[other].0 == done }
    }

    // A settled item starts its gap.
    if placers[id] == :both { slots[id] = (index, Int.min_value(), 0) }
  }

  order = sorted_survivors(placers, slots)
  prove if sides.ours.list.ids == sides.theirs.list.ids { order == sides.ours.list.ids } by {
    equal_copies_are_settled(sides, placers)
    same_order(sides.ours.list, order)
  }

  order
}

fn sorted_survivors(placers: [Placer], slots: [Slot]) -> List<Id> {
  proved require slots.size == placers.size
  claim not has_repeat(result)
  claim every id in result { id < placers.size and placers[id] != :nobody }
  claim every id, placer in placers {
    if placer != :nobody { result.has(id) }
  }

  claim every second in 0..result.size {
    every first in 0..second { slots[result[first]] <= slots[result[second]] }
  }

  survivors = List.filled_by(placers.size, id => Id(id)).filter(id => placers[id] != :nobody)
  survivors.sorted_by(id => slots[id])
}

// Only the slots of the blocks' items mean anything. A rider has the gap and lean of what carries
// it.
fn block_slots(blocks: [Block], chains: Chains) -> List<Slot> {
  proved require are_apart(blocks, chains.next.size)
  proved require are_chains(blocks, chains.next, chains.is_rider, chains.layout)
  claim result.size == chains.next.size
  claim are_slots(result, blocks, chains.layout)

  var slots = List<Slot>.filled(chains.next.size, (0, 0, 0)), rank: Size = 0
  spec layout: Layout = chains.layout
  spec var is_done = layout.chains.map(_ => false)
  for index, block in blocks {
    invariant slots.size == chains.next.size and has_reached(is_done, layout, index, 0)
    invariant are_slots_so_far(slots, blocks, layout, is_done, rank)
    invariant rank == is_done.count(mark => mark)

    if chains.is_rider[index] { continue }
    var cursor: Id? = block.ids[0]

    // The claim shows that the ranks never run out. Testing for that lets an importer's compiler
    // see that the loop ends, without a proof.
    while cursor is some(id) and rank < slots.size {
      invariant slots.size == chains.next.size
      invariant if cursor is some(at) {
        layout.chain(at) == index and has_reached(is_done, layout, index, layout.step(at))
      } else {
        has_reached(is_done, layout, index + 1, 0)
      }

      invariant are_slots_so_far(slots, blocks, layout, is_done, rank)
      invariant rank == is_done.count(mark => mark)
      decreases slots.size - rank

      slots[id] = (block.gap, block.lean, rank)
      spec is_done = is_done.with_item_at(id, true)
      rank += 1
      cursor = chains.next[id]
    }
  }

  slots
}

// The claims above are written in terms of these definitions, which are never compiled.

pub spec fn keeps_unmoved(sides: Sides, order: [Id]) -> Bool {
  (every id in order { id < sides.base.indexes.size }) and every second in 0..order.size {
    every first in 0..second {
      if sides.is_unmoved(order[first]) and sides.is_unmoved(order[second]) {
        sides.base.precedes(order[first], order[second])
      }
    }
  }
}
