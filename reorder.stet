// Merges two independently rearranged copies of a list of unique items. It works out who moved
// what, and reports the moves that contradict each other.

pub module

part proofs/reorder

import ./agreement { choose_placers }
import ./changes { Sides, compare }
import ./conflicts { find_conflicts }
import ./numbering { Id, Listing, has_repeat, stands_for }
import ./weave { weave }

pub type Source = numbering.Source
pub type Duplicate = numbering.Duplicate
pub type ConflictKind = conflicts.ConflictKind

pub data Merge<T: Key + Copy + Owned> {
  // Every item that neither side dropped, once.
  order: List<T>,
  // At most one for each item: the base's items in its order, and then added ones in ours.
  conflicts: List<Conflict<T>>,
  // The fewest items that each side can have moved, in that side's order. Additions aren't moves.
  our_moves: List<T>,
  their_moves: List<T>,
}

// `ours` and `theirs` say where each side has the item, and are none if that side dropped it.
pub data Conflict<T: Key + Copy + Owned> {
  item: T,
  kind: ConflictKind,
  ours: Place<T>?,
  theirs: Place<T>?,
}

// Where an item is in one side's own list. It comes just after `after` and just before `before`,
// which are none at the list's ends.
pub data Place<T: Key + Copy + Owned> { index: Size, after: T?, before: T? }

// Merges `ours` and `theirs`, which both began as copies of `base`. It fails only if one of the
// three has the same item twice. It takes O(n log n) time.
pub fn merge<T: Key + Copy + Owned>(base: [T], ours: [T], theirs: [T]) -> Merge<T> fails Duplicate {
  claim fails == (has_repeat(base) or has_repeat(ours) or has_repeat(theirs))

  // Every surviving item appears exactly once, and nothing else appears.
  claim if succeeds { not has_repeat(result.order) }
  claim if succeeds {
    every item: T { result.order.has(item) == survives(item, base, ours, theirs) }
  }

  // Items that neither side moved keep their relative order.
  claim if succeeds { keeps_unmoved_order(base, result) }

  numbering.Numbered { items, lists } = numbering.number(base, ours, theirs)
  sides = compare(lists)
  placers = choose_placers(sides)
  order = weave(sides, placers)
  findings = find_conflicts(sides, placers, order)
  merged = Merge {
    order: order.map(id => items[id]),
    conflicts: findings.map(finding => Conflict {
      item: items[finding.id],
      kind: finding.kind,
      ours: place_in(ours, sides.ours.list.indexes[finding.id]),
      theirs: place_in(theirs, sides.theirs.list.indexes[finding.id]),
    }),
    our_moves: sides.ours.moves().map(id => items[id]),
    their_moves: sides.theirs.moves().map(id => items[id]),
  }

  proof same_changes(items, sides, base, ours, theirs, merged)
  proof same_survivors(items, sides, base, ours, theirs, order, merged)
  proof same_unmoved_order(items, sides, base, ours, theirs, order, merged)
  merged
}

fn place_in<T: Key + Copy + Owned>(list: [T], found: Size?) -> Place<T>? {
  index = try found
  Place { index, after: list.get(index - 1), before: list.get(index + 1) }
}

// The claims above are written in terms of these definitions, which are never compiled.

// An item survives if a side added it, or if neither dropped it.
pub spec fn survives<T: Key + Copy + Owned>(item: T, base: [T], ours: [T], theirs: [T]) -> Bool {
  if base.has(item) {
    ours.has(item) and theirs.has(item)
  } else {
    ours.has(item) or theirs.has(item)
  }
}

pub spec fn keeps_unmoved_order<T: Key + Copy + Owned>(base: [T], merged: Merge<T>) -> Bool {
  every a in base {
    every b in base {
      if is_unmoved(a, base, merged) and is_unmoved(b, base, merged) {
        precedes(merged.order, a, b) == precedes(base, a, b)
      }
    }
  }
}

pub spec fn is_unmoved<T: Key + Copy + Owned>(item: T, base: [T], merged: Merge<T>) -> Bool {
  base.has(item)
    and merged.order.has(item)
    and not merged.our_moves.has(item)
    and not merged.their_moves.has(item)
}

// Whether the list has both items, in this order.
pub spec fn precedes<T: Key + Copy + Owned>(list: [T], a: T, b: T) -> Bool {
  list.find(a) is some(first) and list.find(b) is some(second) and first < second
}
