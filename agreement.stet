// Finds the items whose place the two sides agree on, and decides who places each of the others.

part proofs/agreement

import ./changes { Sides }
import ./landmarks { Gap, gaps, is_gap_of }
import ./nesting { Nesting, is_nesting }
import ./numbering { Id, Listing }
import ./ordering { in_order, is_above_earlier, is_below_later }
import ./sweeping { is_swept_away, is_swept }

// Whose choice of place an item gets. If it's `both`, the item is called agreed, and the merged
// list is built around it. If it's `nobody`, the item was dropped.
pub type Placer = both | ours | theirs | nobody

// An item is agreed if it has the same position in both lists, unless a side put it inside a block
// that the other side took away from there. Any other nested item goes with the block that it's in.
internal fn choose_placers(sides: Sides, nesting: Nesting) -> List<Placer> {
  proved require is_nesting(nesting, sides)
  claim is_agreement(sides, nesting, result)

  is_alike = same_positions(sides)
  List.filled_by(is_alike.size, id => {
    is_agreed = is_alike[id]
      and not is_swept_away(id, nesting.ours.hosts, sides.theirs.list)
      and not is_swept_away(id, nesting.theirs.hosts, sides.ours.list)
    placer(sides.survives(id), is_agreed, sides.ours.has_placed(id), nesting.ours.is_nested[id])
  })
}

table placer(survives: Bool, is_agreed: Bool, did_we_place_it: Bool, is_in_theirs: Bool) -> Placer {
  false | _     | _    | _     => :nobody
  true  | true  | _    | _     => :both
  true  | false | true | false => :ours
  true  | false | _    | _     => :theirs
}

// An item has the same position in both lists if it's between the same two unmoved items, and on
// the same side of everything else that both lists have there. So it doesn't matter what just one
// side put next to it, or took away.
fn same_positions(sides: Sides) -> List<Bool> {
  claim result.size == sides.base.indexes.size
  claim every id, mark in result { mark == has_one_position(id, sides) }

  alike = same_gaps(sides)
  their_indexes = alike.map(id => sides.theirs.list.index(id))
  is_in_order = in_order(their_indexes)
  proof in_order_has_one_position(sides, alike, their_indexes)

  var marks = List.filled(sides.base.indexes.size, false)
  for index, id in alike {
    invariant every other, mark in marks {
      mark == (alike[..index].has(other) and has_one_position(other, sides))
    }

    marks[id] = is_in_order[index]
  }

  marks
}

// Lists the unmoved items, and those that both sides have between the same two, in our order.
fn same_gaps(sides: Sides) -> List<Id> {
  claim lists_same_gaps(sides, result)

  ours = sides.ours.list
  theirs = sides.theirs.list
  is_unmoved = List.filled_by(ours.indexes.size, id => sides.is_unmoved(id))
  our_gaps = gaps(ours, is_unmoved, ours)
  their_gaps = gaps(theirs, is_unmoved, ours)
  is_alike = List.filled_by(is_unmoved.size, id => {
    ours.has(id) and theirs.has(id) and our_gaps[id] == their_gaps[id]
  })

  prove every id in 0..is_alike.size { is_alike[id] == has_one_gap(id, sides) } by {
    if ours.holds(id) and theirs.holds(id) {
      equal_gaps(sides, is_unmoved, id, our_gaps[id], their_gaps[id])
    }
  }

  ours.select(is_alike)
}

// The claims above are written in terms of these definitions, which are never compiled.

// The agreed items are those that have one position, and aren't swept away from it. Of the rest,
// we get those that we placed, unless they're nested in a block of theirs.
pub spec fn is_agreement(sides: Sides, nesting: Nesting, placers: [Placer]) -> Bool {
  is_nesting(nesting, sides) and are_placers(sides, placers) and every id, chosen in placers {
    (chosen == :both)
        == (has_one_position(id, sides)
          and not is_swept(id, nesting.ours.hosts, sides.theirs.list)
          and not is_swept(id, nesting.theirs.hosts, sides.ours.list))
      and if chosen is :ours | :theirs {
        (chosen == :ours)
          == (sides.ours.changes[id] is :moved | :added and not nesting.ours.is_nested[id])
      }
  }
}

// Only dropped items go unplaced. The unmoved items are agreed, and both sides have the agreed
// ones in one order. Any other item is placed by a side that moved or added it.
pub spec fn are_placers(sides: Sides, placers: [Placer]) -> Bool {
  placers.size == sides.base.indexes.size
    and (every id, chosen in placers {
      (chosen != :nobody) == sides.survives(id)
        and (not sides.is_unmoved(id) or chosen == :both)
        and (chosen != :both or (sides.ours.list.holds(id) and sides.theirs.list.holds(id)))
        and (chosen != :ours or sides.ours.changes[id] is :moved | :added)
        and (chosen != :theirs or sides.theirs.changes[id] is :moved | :added)
    })
    and every first in 0..placers.size {
      every second in 0..placers.size {
        if placers[first] == :both and placers[second] == :both {
          sides.agree_on_order(first, second)
        }
      }
    }
}

pub spec fn has_one_position(id: Int, sides: Sides) -> Bool {
  opaque

  has_one_gap(id, sides) and every other in 0..sides.base.indexes.size {
    if has_one_gap(other, sides) { sides.agree_on_order(id, other) }
  }
}

pub spec fn has_one_gap(id: Int, sides: Sides) -> Bool {
  sides.ours.list.holds(id)
    and sides.theirs.list.holds(id)
    and every other in 0..sides.base.indexes.size {
      if sides.is_unmoved(other) { sides.agree_on_order(id, other) }
    }
}
