// Carries what's known of the ids over to the caller's items.

part of reorder

// This is all that `merge` needs, and the other lemmas here are its steps.
proof fn same_merge<T: Key + Copy>(
  items: [T],
  decided: Outcome,
  base: [T],
  ours: [T],
  theirs: [T],
  merged: Merge<T>,
) {
  require is_numbered(items, decided.sides, base, ours, theirs)
  require outcome.is_right(decided), spells_outcome(items, decided, merged)

  spec both = proposals(base, ours, theirs, merged)
  spec (us, them) = (both.0, both.1)
  claim every item: T { merged.order.has(item) == survives(item, base, ours, theirs) }
  claim are_fewest_moves(base, ours, merged.our_moves)
  claim are_fewest_moves(base, theirs, merged.their_moves)
  claim keeps_unmoved_order(base, merged)
  claim us.keeps_places(them, base, merged) and them.keeps_places(us, base, merged)
  claim us.goes_along(them) and them.goes_along(us)
  claim us.keeps_blocks(them) and them.keeps_blocks(us)
  claim reports_two_places(base, ours, theirs, merged)
  claim reports_crossed_moves(base, ours, theirs, merged)
  claim reports_just_disputes(base, ours, theirs, merged)

  Outcome { sides, nesting, placers, order, findings, .. } = decided
  same_changes(items, sides, base, ours, theirs, merged)
  same_moves(items, sides.base, sides.ours, base, ours, merged.our_moves)
  same_moves(items, sides.base, sides.theirs, base, theirs, merged.their_moves)
  same_survivors(items, sides, base, ours, theirs, order.ids, merged)
  same_unmoved_order(items, sides, base, ours, theirs, order.ids, merged)
  same_nesting(items, sides, base, ours, theirs, nesting, merged)
  same_conflicts(items, sides, base, ours, theirs, nesting, placers, findings, merged)
  same_indexes(items, order, merged.order)
  same_reports(items, findings, merged)
  same_crossings(items, sides, base, ours, theirs, order, findings, merged)
  same_disputes(items, sides, base, ours, theirs, nesting, placers, findings, merged)

  woven = Woven { sides, nesting, placers, order }
  same_proposals(items, woven, base, ours, theirs, findings, merged)
  same_places(items, woven, :ours, us, them, base, merged)
  same_places(items, woven, :theirs, them, us, base, merged)
  same_riders(items, woven, :ours, us, them)
  same_riders(items, woven, :theirs, them, us)
  same_intruders(items, woven, :ours, us, them)
  same_intruders(items, woven, :theirs, them, us)
}

// Whether `merged` is the outcome, with each id replaced by its item.
spec fn spells_outcome<T: Key + Copy>(items: [T], outcome: Outcome, merged: Merge<T>) -> Bool {
  stands_for(outcome.order, items, merged.order)
    and spells(items, outcome.our_moves, merged.our_moves)
    and spells(items, outcome.their_moves, merged.their_moves)
    and merged.conflicts.size == outcome.findings.size
    and every index, finding in outcome.findings {
      finding.id < items.size
        and merged.conflicts[index].item == items[finding.id]
        and merged.conflicts[index].kind == finding.kind
    }
}

// Whether `list` is these ids, with each replaced by its item.
spec fn spells<T: Key + Copy>(items: [T], ids: [Id], list: [T]) -> Bool {
  ids.size == list.size and every index, id in ids { id < items.size and items[id] == list[index] }
}

spec fn is_numbered<T: Key + Copy>(
  items: [T],
  sides: Sides,
  base: [T],
  ours: [T],
  theirs: [T],
) -> Bool {
  not has_repeat(items)
    and stands_for(sides.base, items, base)
    and stands_for(sides.ours.list, items, ours)
    and stands_for(sides.theirs.list, items, theirs)
    and every item in items { base.has(item) or ours.has(item) or theirs.has(item) }
}

proof fn same_members<T: Key + Copy>(items: [T], ids: [Id], list: [T]) {
  require not has_repeat(items), spells(items, ids, list)
  claim every id, item in items { list.has(item) == ids.has(id) }
}

spec fn has_indexes<T: Key + Copy>(items: [T], listing: Listing, list: [T]) -> Bool {
  listing.indexes.size == items.size and every id, item in items {
    if listing.indexes[id] is some(index) {
      list.has(item) and list.find(item) == index
    } else {
      not list.has(item)
    }
  }
}

proof fn same_indexes<T: Key + Copy>(items: [T], listing: Listing, list: [T]) {
  require not has_repeat(items), stands_for(listing, items, list)
  claim has_indexes(items, listing, list)
}

spec fn has_changes<T: Key + Copy>(
  items: [T],
  sides: Sides,
  base: [T],
  ours: [T],
  theirs: [T],
  merged: Merge<T>,
) -> Bool {
  has_indexes(items, sides.base, base)
    and has_indexes(items, sides.ours.list, ours)
    and has_indexes(items, sides.theirs.list, theirs)
    and every id, item in items {
      merged.our_moves.has(item) == (sides.ours.changes[id] == :moved)
        and merged.their_moves.has(item) == (sides.theirs.changes[id] == :moved)
        and survives(item, base, ours, theirs) == sides.survives(id)
    }
}

proof fn same_changes<T: Key + Copy>(
  items: [T],
  sides: Sides,
  base: [T],
  ours: [T],
  theirs: [T],
  merged: Merge<T>,
) {
  require is_numbered(items, sides, base, ours, theirs)
  require spells(items, sides.ours.moves(), merged.our_moves)
  require spells(items, sides.theirs.moves(), merged.their_moves)
  claim has_changes(items, sides, base, ours, theirs, merged)

  same_members(items, sides.ours.moves(), merged.our_moves)
  same_members(items, sides.theirs.moves(), merged.their_moves)
}

proof fn same_survivors<T: Key + Copy>(
  items: [T],
  sides: Sides,
  base: [T],
  ours: [T],
  theirs: [T],
  order: [Id],
  merged: Merge<T>,
) {
  require is_numbered(items, sides, base, ours, theirs),
    has_changes(items, sides, base, ours, theirs, merged)
  require spells(items, order, merged.order)
  require every id in 0..items.size { order.has(id) == sides.survives(id) }
  claim every item: T { merged.order.has(item) == survives(item, base, ours, theirs) }
}

proof fn same_unmoved_order<T: Key + Copy>(
  items: [T],
  sides: Sides,
  base: [T],
  ours: [T],
  theirs: [T],
  order: [Id],
  merged: Merge<T>,
) {
  require has_changes(items, sides, base, ours, theirs, merged)
  require spells(items, order, merged.order)
  require every id in order { sides.survives(id) }
  require keeps_unmoved(sides, order)
  claim keeps_unmoved_order(base, merged)

  prove every second in 0..order.size {
    every first in 0..second {
      if is_unmoved(merged.order[first], base, merged)
          and is_unmoved(merged.order[second], base, merged) {
        precedes(base, merged.order[first], merged.order[second])
      }
    }
  }
}

proof fn same_conflicts<T: Key + Copy>(
  items: [T],
  sides: Sides,
  base: [T],
  ours: [T],
  theirs: [T],
  nesting: Nesting,
  placers: [Placer],
  findings: [Finding],
  merged: Merge<T>,
) {
  require is_numbered(items, sides, base, ours, theirs),
    has_changes(items, sides, base, ours, theirs, merged)
  require every item in items { merged.order.has(item) == survives(item, base, ours, theirs) }
  require are_placers(sides, placers), has_findings(sides, nesting, placers, findings)
  require has_nesting(items, sides, base, ours, theirs, nesting, merged)
  require merged.conflicts.size == findings.size
  require every index, finding in findings {
    finding.id < items.size
      and merged.conflicts[index].item == items[finding.id]
      and merged.conflicts[index].kind == finding.kind
  }

  claim reports_two_places(base, ours, theirs, merged)

  prove every id, item in items {
    if is_placed_by_both(item, base, ours, theirs, merged) {
      placers[id] == :both
        or is_reported(item, :two_places, merged)
        or is_nested(item, base, ours, theirs, merged)
    }
  }

  prove every a in 0..items.size {
    every b in 0..items.size {
      if placers[a] == :both and placers[b] == :both {
        precedes(ours, items[a], items[b]) == precedes(theirs, items[a], items[b])
      }
    }
  }
}

proof fn same_moves<T: Key + Copy>(
  items: [T],
  base_listing: Listing,
  side: Side,
  base: [T],
  list: [T],
  moves: [T],
) {
  require not has_repeat(items),
    stands_for(base_listing, items, base),
    stands_for(side.list, items, list)
  require explains(base_listing, side), has_fewest_moves(base_listing, side)
  require spells(items, side.moves(), moves)
  claim are_fewest_moves(base, list, moves)

  same_indexes(items, base_listing, base)
  same_indexes(items, side.list, list)
  same_members(items, side.moves(), moves)
  prove moves.size == side.list.ids.count(id => side.changes.get(id) == :moved)
  prove list.count(item => base.has(item)) == moves.size + side.kept_count()
  prove every kept: List<T> {
    if is_in_order(kept, base) and is_in_order(kept, list) { kept.size <= side.kept_count() }
  } by {
    ids = kept.map(item => Id(items.find(item) else 0))
    prove spells(items, ids, kept)
    prove is_in_both(base_listing, side.list, ids)
  }
}

spec fn has_reports<T: Key + Copy>(items: [T], findings: [Finding], merged: Merge<T>) -> Bool {
  every id, item in items {
    is_reported(item, :two_places, merged) == is_found(id, :two_places, findings)
      and is_reported(item, :moved_and_dropped, merged)
        == is_found(id, :moved_and_dropped, findings)
      and is_reported(item, :crossed, merged) == is_found(id, :crossed, findings)
  }
}

proof fn same_reports<T: Key + Copy>(items: [T], findings: [Finding], merged: Merge<T>) {
  require not has_repeat(items), merged.conflicts.size == findings.size
  require every index, finding in findings {
    finding.id < items.size
      and merged.conflicts[index].item == items[finding.id]
      and merged.conflicts[index].kind == finding.kind
  }

  claim has_reports(items, findings, merged)
}

proof fn same_crossings<T: Key + Copy>(
  items: [T],
  sides: Sides,
  base: [T],
  ours: [T],
  theirs: [T],
  order: Listing,
  findings: [Finding],
  merged: Merge<T>,
) {
  require is_numbered(items, sides, base, ours, theirs),
    has_changes(items, sides, base, ours, theirs, merged)
  require has_indexes(items, order, merged.order), every id in order.ids { sides.survives(id) }
  require has_reports(items, findings, merged), has_crossings(sides, order, findings)
  claim reports_crossed_moves(base, ours, theirs, merged)

  same_crossed(items, sides.ours, order, base, ours, merged.our_moves, merged.order)
  same_crossed(items, sides.theirs, order, base, theirs, merged.their_moves, merged.order)
}

proof fn same_crossed<T: Key + Copy>(
  items: [T],
  side: Side,
  order: Listing,
  base: [T],
  list: [T],
  moves: [T],
  merged: [T],
) {
  require stands_for(side.list, items, list), side.changes.size == items.size
  require has_indexes(items, side.list, list), has_indexes(items, order, merged)
  require every id, item in items {
    moves.has(item) == (side.changes[id] == :moved)
      and (list.has(item) and is_kept(item, base, moves, merged))
        == conflicts.is_kept(id, side, order)
  }

  claim every id, item in items {
    (moves.has(item) and is_crossed(item, base, list, moves, merged))
      == conflicts.is_crossed(id, side, order)
  }
}

proof fn same_disputes<T: Key + Copy>(
  items: [T],
  sides: Sides,
  base: [T],
  ours: [T],
  theirs: [T],
  nesting: Nesting,
  placers: [Placer],
  findings: [Finding],
  merged: Merge<T>,
) {
  require is_numbered(items, sides, base, ours, theirs),
    has_changes(items, sides, base, ours, theirs, merged)
  require every item in items { merged.order.has(item) == survives(item, base, ours, theirs) }
  require is_agreement(sides, nesting, placers), has_findings(sides, nesting, placers, findings)
  require has_nesting(items, sides, base, ours, theirs, nesting, merged)
  require has_reports(items, findings, merged)
  require every conflict in merged.conflicts {
    ours.has(conflict.item) or theirs.has(conflict.item)
  }

  claim reports_just_disputes(base, ours, theirs, merged)

  prove every id, item in items { is_unmoved(item, base, merged) == sides.is_unmoved(id) }
  prove every id, item in items {
    has_one_gap(item, base, ours, theirs, merged) == agreement.has_one_gap(id, sides)
  }

  prove every id, item in items {
    agreement.has_one_position(id, sides)
      == (has_one_gap(item, base, ours, theirs, merged) and every other in ours {
        if has_one_gap(other, base, ours, theirs, merged) {
          precedes(ours, item, other) == precedes(theirs, item, other)
        }
      })
  } by {
    unfold agreement.has_one_position(id, sides)
  }

  prove every id, item in items {
    is_agreed(item, base, ours, theirs, merged) == (placers[id] == :both)
  }
}
