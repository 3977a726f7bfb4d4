// Merges two independently rearranged copies of a list of unique items. It works out who moved
// what, and reports the moves that contradict each other.

pub module

part proofs/reorder

import ./agreement { Placer, are_placers, choose_placers }
import ./changes { Side, Sides, compare, explains, has_fewest_moves, is_in_both }
import ./conflicts { Finding, find_conflicts, has_findings }
import ./numbering { Id, Listing, has_repeat, stands_for }
import ./weave { weave }

pub type Source = numbering.Source
pub type Duplicate = numbering.Duplicate
pub type ConflictKind = conflicts.ConflictKind

pub data Merge<T: Key + Copy> {
  // Every item that neither side dropped, once.
  order: List<T>,
  // At most one for each item: the base's items in its order, and then added ones in ours.
  conflicts: List<Conflict<T>>,
  // The fewest items that each side can have moved, in that side's order. Additions aren't moves.
  our_moves: List<T>,
  their_moves: List<T>,
}

// `ours` and `theirs` say where each side has the item, and are none if that side dropped it.
pub data Conflict<T: Key + Copy> { item: T, kind: ConflictKind, ours: Place<T>?, theirs: Place<T>? }

// Where an item is in one side's own list. It comes just after `after` and just before `before`,
// which are none at the list's ends.
pub data Place<T: Key + Copy> { index: Size, after: T?, before: T? }

// Merges `ours` and `theirs`, which both began as copies of `base`. It fails only if one of the
// three has the same item twice. It takes O(n log n) time.
pub fn merge<T: Key + Copy>(base: [T], ours: [T], theirs: [T]) -> Merge<T> fails Duplicate {
  claim fails == (has_repeat(base) or has_repeat(ours) or has_repeat(theirs))

  // Every surviving item appears exactly once, and nothing else appears.
  claim if succeeds { not has_repeat(result.order) }
  claim if succeeds {
    every item: T { result.order.has(item) == survives(item, base, ours, theirs) }
  }

  // If only one side changed anything, the result is that side's list.
  claim if succeeds and theirs == base { result.order == ours and result.conflicts.is_empty() }
  claim if succeeds and ours == base { result.order == theirs and result.conflicts.is_empty() }

  // Each side's moves explain its list, and no fewer would.
  claim if succeeds { are_fewest_moves(base, ours, result.our_moves) }
  claim if succeeds { are_fewest_moves(base, theirs, result.their_moves) }

  // Items that neither side moved keep their relative order.
  claim if succeeds { keeps_unmoved_order(base, result) }

  // An item that was sent to two places is always reported, and so is one that was moved and
  // dropped.
  claim if succeeds { reports_two_places(base, ours, theirs, result) }
  claim if succeeds { reports_dropped_moves(result) }

  // Each conflict shows where both sides have its item.
  claim if succeeds {
    every conflict in result.conflicts {
      is_place_of(conflict.item, ours, conflict.ours)
        and is_place_of(conflict.item, theirs, conflict.theirs)
    }
  }

  numbering.Numbered { items, lists } = numbering.number(base, ours, theirs)
  sides = compare(lists)
  placers = choose_placers(sides)
  order = weave(sides, placers)
  findings = find_conflicts(sides, placers, order)
  merged = Merge {
    order: order.map(id => items[id]),
    conflicts: findings.map(finding => Conflict {
      item: items[finding.id],
      kind: finding.kind,
      ours: place_in(ours, sides.ours.list.indexes[finding.id]),
      theirs: place_in(theirs, sides.theirs.list.indexes[finding.id]),
    }),
    our_moves: sides.ours.moves().map(id => items[id]),
    their_moves: sides.theirs.moves().map(id => items[id]),
  }

  proof same_changes(items, sides, base, ours, theirs, merged)
  proof same_moves(items, sides.base, sides.ours, base, ours, merged.our_moves)
  proof same_moves(items, sides.base, sides.theirs, base, theirs, merged.their_moves)
  proof same_survivors(items, sides, base, ours, theirs, order, merged)
  proof same_unmoved_order(items, sides, base, ours, theirs, order, merged)
  proof same_conflicts(items, sides, base, ours, theirs, placers, findings, merged)
  merged
}

fn place_in<T: Key + Copy>(list: [T], found: Size?) -> Place<T>? {
  index = try found
  Place { index, after: list.get(index - 1), before: list.get(index + 1) }
}

// The claims above are written in terms of these definitions, which are never compiled.

// An item survives if a side added it, or if neither dropped it.
pub spec fn survives<T: Key + Copy>(item: T, base: [T], ours: [T], theirs: [T]) -> Bool {
  if base.has(item) {
    ours.has(item) and theirs.has(item)
  } else {
    ours.has(item) or theirs.has(item)
  }
}

// The moves are of items that both lists have, the rest of those are in the base's order, and no
// more of them could be.
pub spec fn are_fewest_moves<T: Key + Copy>(base: [T], list: [T], moves: [T]) -> Bool {
  not has_repeat(moves)
    and (every item in moves { base.has(item) and list.has(item) })
    and (every a in list {
      every b in list {
        if precedes(base, a, b) and not moves.has(a) and not moves.has(b) { precedes(list, a, b) }
      }
    })
    and every kept: List<T> {
      if is_in_order(kept, base) and is_in_order(kept, list) {
        moves.size <= list.count(item => base.has(item)) - kept.size
      }
    }
}

// Whether the list has all of `part`, in that order.
pub spec fn is_in_order<T: Key + Copy>(part: [T], list: [T]) -> Bool {
  every second, item in part {
    list.has(item) and every first in 0..second { precedes(list, part[first], item) }
  }
}

pub spec fn keeps_unmoved_order<T: Key + Copy>(base: [T], merged: Merge<T>) -> Bool {
  every a in base {
    every b in base {
      if is_unmoved(a, base, merged) and is_unmoved(b, base, merged) {
        precedes(merged.order, a, b) == precedes(base, a, b)
      }
    }
  }
}

pub spec fn is_unmoved<T: Key + Copy>(item: T, base: [T], merged: Merge<T>) -> Bool {
  base.has(item)
    and merged.order.has(item)
    and not merged.our_moves.has(item)
    and not merged.their_moves.has(item)
}

// If both sides placed an item, and have it on different sides of a landmark, it's reported. A
// landmark is an item that neither side moved, or that both placed and that isn't reported itself.
pub spec fn reports_two_places<T: Key + Copy>(
  base: [T],
  ours: [T],
  theirs: [T],
  merged: Merge<T>,
) -> Bool {
  every item in ours {
    every other in ours {
      is_landmark = is_unmoved(other, base, merged)
        or (is_placed_by_both(other, base, ours, theirs, merged)
          and not is_reported(other, :two_places, merged))
      is_disputed = is_landmark and precedes(ours, item, other) != precedes(theirs, item, other)
      if is_disputed and is_placed_by_both(item, base, ours, theirs, merged) {
        is_reported(item, :two_places, merged)
      }
    }
  }
}

pub spec fn reports_dropped_moves<T: Key + Copy>(merged: Merge<T>) -> Bool {
  every item in merged.our_moves + merged.their_moves {
    merged.order.has(item) or is_reported(item, :moved_and_dropped, merged)
  }
}

pub spec fn is_placed_by_both<T: Key + Copy>(
  item: T,
  base: [T],
  ours: [T],
  theirs: [T],
  merged: Merge<T>,
) -> Bool {
  if base.has(item) {
    merged.our_moves.has(item) and merged.their_moves.has(item)
  } else {
    ours.has(item) and theirs.has(item)
  }
}

pub spec fn is_reported<T: Key + Copy>(item: T, kind: ConflictKind, merged: Merge<T>) -> Bool {
  any conflict in merged.conflicts { conflict.item == item and conflict.kind == kind }
}

pub spec fn is_place_of<T: Key + Copy>(item: T, list: [T], place: Place<T>?) -> Bool {
  found = place else return not list.has(item)
  index = found.index
  index < list.size
    and list[index] == item
    and (if index == 0 { found.after is none } else { found.after == list[index - 1] })
    and (if index == list.size - 1 {
      found.before is none
    } else {
      found.before == list[index + 1]
    })
}

// Whether the list has both items, in this order.
pub spec fn precedes<T: Key + Copy>(list: [T], a: T, b: T) -> Bool {
  list.find(a) is some(first) and list.find(b) is some(second) and first < second
}
