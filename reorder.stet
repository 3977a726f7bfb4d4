// Merges two independently rearranged copies of a list of unique items. It works out who moved
// what, and reports the moves that contradict each other.

pub module

import ./agreement { choose_placers }
import ./changes { compare }
import ./conflicts { find_conflicts }
import ./numbering
import ./weave { weave }

pub type Source = numbering.Source
pub type Duplicate = numbering.Duplicate
pub type ConflictKind = conflicts.ConflictKind

pub data Merge<T: Key + Copy + Owned> {
  // Every item that neither side dropped, once.
  order: List<T>,
  // At most one for each item: the base's items in its order, and then added ones in ours.
  conflicts: List<Conflict<T>>,
  // The fewest items that each side can have moved, in that side's order. Additions aren't moves.
  our_moves: List<T>,
  their_moves: List<T>,
}

// `ours` and `theirs` say where each side has the item, and are none if that side dropped it.
pub data Conflict<T: Key + Copy + Owned> {
  item: T,
  kind: ConflictKind,
  ours: Place<T>?,
  theirs: Place<T>?,
}

// Where an item is in one side's own list. It comes just after `after` and just before `before`,
// which are none at the list's ends.
pub data Place<T: Key + Copy + Owned> { index: Size, after: T?, before: T? }

// Merges `ours` and `theirs`, which both began as copies of `base`. It fails only if one of the
// three has the same item twice. It takes O(n log n) time.
pub fn merge<T: Key + Copy + Owned>(base: [T], ours: [T], theirs: [T]) -> Merge<T> fails Duplicate {
  numbering.Numbered { items, lists } = numbering.number(base, ours, theirs)
  sides = compare(lists)
  placers = choose_placers(sides)
  order = weave(sides, placers)
  findings = find_conflicts(sides, placers, order)
  Merge {
    order: order.map(id => items[id]),
    conflicts: findings.map(finding => Conflict {
      item: items[finding.id],
      kind: finding.kind,
      ours: place_in(ours, sides.ours.list.indexes[finding.id]),
      theirs: place_in(theirs, sides.theirs.list.indexes[finding.id]),
    }),
    our_moves: sides.ours.moves().map(id => items[id]),
    their_moves: sides.theirs.moves().map(id => items[id]),
  }
}

fn place_in<T: Key + Copy + Owned>(list: [T], found: Size?) -> Place<T>? {
  index = try found
  Place { index, after: list.get(index - 1), before: list.get(index + 1) }
}
