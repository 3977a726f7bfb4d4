// Groups the items that one side places into blocks, and ties each block to its neighbors.

import ./agreement { Gap, Placer, gaps }
import ./changes { Side, Sides }
import ./numbering { Id }

// Items that one side put next to each other, none of them settled. Its neighbors are the nearest
// surviving items in that side's list, or none at an end of the list.
//
// Its gap is between settled items. Blocks in the same gap are ordered by their lean, which is
// negative if a block is tied more tightly to the gap's start, and positive if to its end.
pub data Block { ids: List<Id>, left: Id?, right: Id?, gap: Gap, lean: Int }

// Lists our blocks and then theirs, each in its own side's order.
pub fn find_blocks(sides: Sides, placers: [Placer]) -> List<Block> {
  is_settled = placers.map(placer => placer == :both)
  our_gaps = gaps(sides.ours.list, is_settled, sides.ours.list)
  their_gaps = gaps(sides.theirs.list, is_settled, sides.ours.list)
  blocks_of(sides.ours, :ours, placers, our_gaps)
    + blocks_of(sides.theirs, :theirs, placers, their_gaps)
}

fn blocks_of(side: Side, own: Placer, placers: [Placer], gap_of: [Gap]) -> List<Block> {
  survivors = side.list.ids.filter(id => placers[id] != :nobody)
  var blocks = List<Block>(), start = 0
  for run in survivors.chunks_by(id => placers[id]) {
    if placers[run[0]] == own {
      left = copy survivors.get(start - 1)
      right = copy survivors.get(start + run.size)
      lean = tie_to(right, side, placers).pull - tie_to(left, side, placers).pull
      blocks.push(Block { ids: run, left, right, gap: gap_of[run[0]], lean })
    }

    start += run.size
  }

  blocks
}

// How tightly a block is tied to a neighbor. It's `joined` to a settled item that its side moved or
// added along with it, and that outweighs a plain tie at its other end.
table Tie | pull: Int {
  loose   | 0
  plain   | 1
  joined  | 3
}

fn tie_to(neighbor: Id?, side: Side, placers: [Placer]) -> Tie {
  id = neighbor else return :plain
  if placers[id] != :both { :loose } else if side.has_placed(id) { :joined } else { :plain }
}
