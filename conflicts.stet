// Finds the moves that the merged list couldn't honor.

import ./agreement { Placer, equal_copies_are_agreed, is_agreement }
import ./changes { Side, Sides }
import ./nearest { nearest_after, nearest_before }
import ./nesting { Nesting, nested_is_shared }
import ./numbering { Id, Listing }

pub type ConflictKind =
  // Both sides moved or added the item, to different places. It's at ours.
  | two_places
  // One side moved the item, and the other dropped it. It's left out.
  | moved_and_dropped
  // One side moved the item between two others, and the other side's moves took one of those across
  // it.
  | crossed

pub data Finding { id: Id, kind: ConflictKind }

// Lists at most one conflict for each item, in the order of their ids.
internal fn find_conflicts(
  sides: Sides,
  nesting: Nesting,
  placers: [Placer],
  order: Listing,
) -> List<Finding> {
  proved require is_agreement(sides, nesting, placers) and order.indexes.size == placers.size
  claim every finding in result {
    sides.ours.list.holds(finding.id) or sides.theirs.list.holds(finding.id)
  }

  claim every second in 0..result.size {
    every first in 0..second { result[first].id < result[second].id }
  }

  claim has_findings(sides, nesting, placers, result)
  claim has_crossings(sides, order, result)
  claim if is_one_sided(sides, order.ids) { result.is_empty() }
  claim if order.ids == sides.ours.list.ids and order.ids == sides.theirs.list.ids {
    result.is_empty()
  }

  proof nested_is_shared(sides, nesting)
  prove if sides.ours.list.ids == sides.theirs.list.ids {
    every placer in placers { placer is :both | :nobody }
  } by {
    equal_copies_are_agreed(sides, nesting, placers)  // So no side places an item alone.
  }

  our_crossed = crossed_moves(sides.ours, order)
  their_crossed = crossed_moves(sides.theirs, order)
  var findings = List<Finding>()
  for id, placer in placers {
    // The items before this one have their findings, and no other has.
    invariant every found in findings { found.id < id }

    // Of those, just the survivors that one side moved across a neighbor are `crossed`.
    invariant every earlier in 0..id {
      by_both = sides.ours.changes[earlier] == :moved and sides.theirs.changes[earlier] == :moved
      is_found(earlier, :crossed, findings)
        == (placers[earlier] != :nobody
          and not by_both
          and (our_crossed[earlier] or their_crossed[earlier]))
    }

    if nesting.ours.is_nested[id] or nesting.theirs.is_nested[id] { continue }
    by_both = sides.ours.has_placed(id) and sides.theirs.has_placed(id)
    by_either = sides.ours.has_placed(id) or sides.theirs.has_placed(id)
    if conflict(placer, by_both, by_either, our_crossed[id] or their_crossed[id]) is some(kind) {
      findings.push(Finding { id, kind })
    }
  }

  findings
}

table conflict(placer: Placer, by_both: Bool, by_either: Bool, is_crossed: Bool) -> ConflictKind? {
  :nobody | _    | true | _    => :moved_and_dropped
  :both   | true | _    | _    => none
  _       | true | _    | _    => :two_places
  _       | _    | _    | true => :crossed
  _       | _    | _    | _    => none
}

// A side ties each item that it moved to the nearest survivors that it kept, to the left and the
// right. This marks the moved items that the merged list doesn't have between those two.
fn crossed_moves(side: Side, order: Listing) -> List<Bool> {
  proved require side.changes.size == order.indexes.size
  proved require side.list.indexes.size == order.indexes.size
  claim result.size == side.changes.size
  claim every id, mark in result { mark == is_crossed(id, side, order) }

  kept = List.filled_by(side.changes.size, id => side.changes[id] == :kept and order.has(id))
  lefts = nearest_before(side.list, kept)
  rights = nearest_after(side.list, kept)
  List.filled_by(kept.size, id => {
    if side.changes[id] != :moved { return false }
    index = order.indexes[id] else return false
    (lefts[id] is some(left) and index < order.index(left))
      or (rights[id] is some(right) and index > order.index(right))
  })
}

// The claims above are written in terms of these definitions, which are never compiled.

// Whether the findings of two places are the survivors that both sides placed and that aren't
// agreed or nested, and those of a drop are the other items that were placed.
pub spec fn has_findings(
  sides: Sides,
  nesting: Nesting,
  placers: [Placer],
  findings: [Finding],
) -> Bool {
  placers.size <= sides.base.indexes.size and every id, placer in placers {
    by_us = sides.ours.changes[id] is :moved | :added
    by_them = sides.theirs.changes[id] is :moved | :added
    is_nested = nesting.ours.is_nested.get(id) == true or nesting.theirs.is_nested.get(id) == true
    is_found(id, :moved_and_dropped, findings) == (placer == :nobody and (by_us or by_them))
      and is_found(id, :two_places, findings)
        == (placer is :ours | :theirs and by_us and by_them and not is_nested)
  }
}

pub spec fn is_one_sided(sides: Sides, order: [Id]) -> Bool {
  (sides.theirs.is_idle() and order == sides.ours.list.ids)
    or (sides.ours.is_idle() and order == sides.theirs.list.ids)
}

pub spec fn is_found(id: Int, kind: ConflictKind, findings: [Finding]) -> Bool {
  any found in findings { found.id == id and found.kind == kind }
}

pub spec fn has_crossings(sides: Sides, order: Listing, findings: [Finding]) -> Bool {
  every id in 0..sides.base.indexes.size {
    by_both = sides.ours.changes[id] == :moved and sides.theirs.changes[id] == :moved
    is_found(id, :crossed, findings)
      == (sides.survives(id)
        and not by_both
        and (is_crossed(id, sides.ours, order) or is_crossed(id, sides.theirs, order)))
  }
}

pub spec fn is_crossed(id: Int, side: Side, order: Listing) -> Bool {
  crosses_left(id, side, order) or crosses_right(id, side, order)
}

spec fn crosses_left(id: Int, side: Side, order: Listing) -> Bool {
  side.changes.get(id) == :moved and any left in 0..side.changes.size {
    is_neighbor(left, id, side, order) and side.list.precedes(left, id) and order.precedes(id, left)
  }
}

spec fn crosses_right(id: Int, side: Side, order: Listing) -> Bool {
  side.changes.get(id) == :moved and any right in 0..side.changes.size {
    is_neighbor(right, id, side, order)
      and side.list.precedes(id, right)
      and order.precedes(right, id)
  }
}

pub spec fn is_neighbor(neighbor: Int, id: Int, side: Side, order: Listing) -> Bool {
  is_kept(neighbor, side, order) and every other in 0..side.changes.size {
    not (side.list.is_between(id, other, neighbor) and is_kept(other, side, order))
  }
}

pub spec fn is_kept(id: Int, side: Side, order: Listing) -> Bool {
  side.changes.get(id) == :kept and order.holds(id)
}
