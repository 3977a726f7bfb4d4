// Finds each side's blocks. As in README.md, a block is all that a side chose to put next to each
// other, even if some of it is agreed or nested.

import ./agreement { Placer }
import ./changes { Side }
import ./landmarks { Gap, gaps, is_gap_of }
import ./nearest { nearest_before }
import ./sweeping { anchors }

// Names the block of each item that the side chose a place for, and gives each part of a split
// block a name of its own. `view` has the placers as that side sees them.
internal fn blocks_of(side: Side, own: Placer, view: [Placer], is_nested: [Bool]) -> List<Gap?> {
  proved require Stance { side, own, view, is_nested }.is_valid()
  claim Stance { side, own, view, is_nested }.has_blocks(result)

  is_chosen = List.filled_by(view.size, id => {
    view[id] == own or (view[id] == :both and side.has_placed(id)) or is_nested[id]
  })

  ends_block = List.filled_by(view.size, id => {
    side.list.has(id) and view[id] != :nobody and not is_chosen[id]
  })

  stretches = gaps(side.list, ends_block, side.list)
  spec stance = Stance { side, own, view, is_nested }
  prove every a in 0..view.size {
    every b in 0..view.size {
      if is_chosen[a] and is_chosen[b] {
        (stretches[a] == stretches[b]) == stance.are_together(a, b)
      }
    }
  } by {
    if stretches[a] != stretches[b] {
      end = side.list.ids[max(stretches[a], stretches[b])]
      prove ends_block[end] and side.list.is_between(a, end, b)
    }
  }

  List.filled_by(view.size, id => if is_chosen[id] { stretches[id] } else { none })
}

// Names the block that the side put each id in, by the anchor before it. This is before any block
// is split or closes up, so a disputed item is in a block of each side's.
internal fn whole_blocks_of(side: Side, other: Side) -> List<Int> {
  proved require side.changes.size == other.changes.size
  proved require side.changes.size == side.list.indexes.size
  claim result.size == side.changes.size and every number in result { 0 <= number <= result.size }

  nearest_before(side.list, anchors(side, other)).map(found => found else side.changes.size)
}

// The claims above are written in terms of these definitions, which are never compiled.

// All that a side's blocks depend on.
pub spec data Stance { side: Side, own: Placer, view: List<Placer>, is_nested: List<Bool> }

pub spec fn Stance.is_valid(self) -> Bool {
  @side.changes.size == @view.size
    and @side.list.indexes.size == @view.size
    and @is_nested.size == @view.size
    and every id in 0..@view.size {
      if @has_chosen(id) { @side.list.holds(id) }
    }
}

pub spec fn Stance.has_chosen(self, id: Int) -> Bool {
  @view.get(id) == @own
    or (@view.get(id) == :both and @side.changes.get(id) is some(:moved | :added))
    or @is_nested.get(id) == true
}

// Whether the two are in one block, which isn't split between them.
pub spec fn Stance.are_together(self, a: Int, b: Int) -> Bool {
  @has_chosen(a) and @has_chosen(b) and every id, seen in @view {
    if @side.list.is_between(a, id, b) { seen == :nobody or @has_chosen(id) }
  }
}

pub spec fn Stance.has_blocks(self, blocks: [Gap?]) -> Bool {
  blocks.size == @view.size and every a, block in blocks {
    (block is not none) == @has_chosen(a) and every b, other in blocks {
      @are_together(a, b) == (block is not none and block == other)
    }
  }
}
