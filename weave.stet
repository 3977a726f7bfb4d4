// Combines the settled items and both sides' blocks into one order.
//
// It gives every survivor a slot, and sorts by those. So wherever a block goes, no item can be lost
// or repeated, and the settled items can't change their order.

import ./agreement { Gap, Placer }
import ./blocks { Block, find_blocks }
import ./changes { Sides }
import ./numbering { Id }

// An item's gap, its block's lean, and a rank that keeps a block in order, and ours before theirs.
type Slot = (Gap, Int, Size)

pub fn weave(sides: Sides, placers: [Placer]) -> List<Id> {
  var slots = block_slots(find_blocks(sides, placers), placers.size)
  for index, id in sides.ours.list.ids {
    // A settled item starts its gap.
    if placers[id] == :both { slots[id] = (index, Int.min_value(), 0) }
  }

  survivors = List.filled_by(placers.size, id => Id(id)).filter(id => placers[id] != :nobody)
  survivors.sorted_by(id => slots[id])
}

// Only the slots of the blocks' items mean anything.
fn block_slots(blocks: [Block], id_count: Size) -> List<Slot> {
  var slots = List<Slot>.filled(id_count, (0, 0, 0)), rank: Size = 0
  for block in blocks {
    for id in block.ids {
      slots[id] = (block.gap, block.lean, rank)
      rank += 1
    }
  }

  slots
}
