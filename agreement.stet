// Finds the items whose place the two sides agree on, and decides who places each of the others.

part proofs/agreement

import ./changes { Sides }
import ./landmarks { Gap, gaps, is_gap_of }
import ./numbering { Id, Listing }
import ./sweeping { is_swept_away, swept_away }

// Whose choice of place an item gets. If it's `both`, the item is called settled, and the merged
// list is built around it. If it's `nobody`, the item was dropped.
pub type Placer = both | ours | theirs | nobody

// An item has one place if it has the same position in both lists, unless a side put it inside a
// block that the other side took away from there.
internal fn choose_placers(sides: Sides) -> List<Placer> {
  claim are_placers(sides, result)

  is_alike = same_positions(sides)
  ours_swept = swept_away(sides.ours, sides.theirs)
  theirs_swept = swept_away(sides.theirs, sides.ours)
  List.filled_by(is_alike.size, id => {
    is_agreed = is_alike[id] and not ours_swept[id] and not theirs_swept[id]
    placer(sides.survives(id), is_agreed, sides.ours.has_placed(id))
  })
}

table placer(survives: Bool, is_agreed: Bool, did_we_place_it: Bool) -> Placer {
  false | _     | _     => :nobody
  true  | true  | _     => :both
  true  | false | true  => :ours
  true  | false | false => :theirs
}

// An item has the same position in both lists if it's between the same two unmoved items, and on
// the same side of everything else that both lists have there. So it doesn't matter what just one
// side put next to it, or took away.
fn same_positions(sides: Sides) -> List<Bool> {
  claim result.size == sides.base.indexes.size
  claim every id, mark in result { mark == has_one_position(id, sides) }

  alike = same_gaps(sides)
  their_indexes = alike.map(id => sides.theirs.list.index(id))
  is_in_order = in_order(their_indexes)
  proof in_order_has_one_position(sides, alike, their_indexes)

  var marks = List.filled(sides.base.indexes.size, false)
  for index, id in alike {
    invariant every other, mark in marks {
      mark == (alike[..index].has(other) and has_one_position(other, sides))
    }

    marks[id] = is_in_order[index]
  }

  marks
}

// Lists the unmoved items, and those that both sides have between the same two, in our order.
fn same_gaps(sides: Sides) -> List<Id> {
  claim lists_same_gaps(sides, result)

  ours = sides.ours.list
  theirs = sides.theirs.list
  is_unmoved = List.filled_by(ours.indexes.size, id => sides.is_unmoved(id))
  our_gaps = gaps(ours, is_unmoved, ours)
  their_gaps = gaps(theirs, is_unmoved, ours)
  is_alike = List.filled_by(is_unmoved.size, id => {
    ours.has(id) and theirs.has(id) and our_gaps[id] == their_gaps[id]
  })

  prove every id in 0..is_alike.size { is_alike[id] == has_one_gap(id, sides) } by {
    if ours.holds(id) and theirs.holds(id) {
      equal_gaps(sides, is_unmoved, id, our_gaps[id], their_gaps[id])
    }
  }

  ours.select(is_alike)
}

// Marks each value that's above all those before it, and below all those after it.
fn in_order(values: [Size]) -> List<Bool> {
  claim result.size == values.size
  claim every index, mark in result {
    mark == (is_above_earlier(index, values) and is_below_later(index, values))
  }

  var marks = List<Bool>(), highest = -1
  for at, value in values {
    // This pass settles the first half of the claim.
    invariant marks.size == at
      and every index, mark in marks { mark == is_above_earlier(index, values) }
    invariant every earlier in 0..at { values[earlier] <= highest }
    invariant highest == -1 or any earlier in 0..at { values[earlier] == highest }

    marks.push(value > highest)
    highest = max(highest, value)
  }

  var lowest = Int.max_value()
  for at, value in reverse values {
    // The marks from here on are final.
    invariant marks.size == values.size and every index, mark in marks {
      mark == (is_above_earlier(index, values) and (index < at or is_below_later(index, values)))
    }

    invariant every later in at..values.size { values[later] >= lowest }
    invariant lowest == Int.max_value() or any later in at..values.size { values[later] == lowest }

    if value >= lowest { marks[at] = false }
    lowest = min(lowest, value)
  }

  marks
}

// The claims above are written in terms of these definitions, which are never compiled.

// Only dropped items go unplaced. The settled items are those that have one place, which the
// unmoved ones do, and both sides have them in one order. Of the rest, we get those that we placed.
pub spec fn are_placers(sides: Sides, placers: [Placer]) -> Bool {
  placers.size == sides.base.indexes.size
    and (every id, chosen in placers {
      (chosen != :nobody) == sides.survives(id)
        and (not sides.is_unmoved(id) or chosen == :both)
        and (chosen == :both) == has_one_place(id, sides)
        and (chosen == :ours)
          == (chosen is not :both | :nobody and sides.ours.changes[id] is :moved | :added)
    })
    and every first in 0..placers.size {
      every second in 0..placers.size {
        if placers[first] == :both and placers[second] == :both {
          sides.agree_on_order(first, second)
        }
      }
    }
}

pub spec fn has_one_place(id: Int, sides: Sides) -> Bool {
  has_one_position(id, sides)
    and not is_swept_away(id, sides.ours, sides.theirs)
    and not is_swept_away(id, sides.theirs, sides.ours)
}

pub spec fn has_one_position(id: Int, sides: Sides) -> Bool {
  has_one_gap(id, sides) and every other in 0..sides.base.indexes.size {
    if has_one_gap(other, sides) { sides.agree_on_order(id, other) }
  }
}

pub spec fn has_one_gap(id: Int, sides: Sides) -> Bool {
  sides.ours.list.holds(id)
    and sides.theirs.list.holds(id)
    and every other in 0..sides.base.indexes.size {
      if sides.is_unmoved(other) { sides.agree_on_order(id, other) }
    }
}
