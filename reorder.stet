// Merges two independently rearranged copies of a list of unique items. It works out who moved
// what, and reports the moves that contradict each other.

pub module

import ./agreement { choose_placers }
import ./changes { compare }
import ./numbering
import ./weave { weave }

pub type Source = numbering.Source
pub type Duplicate = numbering.Duplicate

pub data Merge<T: Key + Copy + Owned> {
  // Every item that neither side dropped, once.
  order: List<T>,
  // The fewest items that each side can have moved, in that side's order. Additions aren't moves.
  our_moves: List<T>,
  their_moves: List<T>,
}

// Merges `ours` and `theirs`, which both began as copies of `base`. It fails only if one of the
// three has the same item twice. It takes O(n log n) time.
pub fn merge<T: Key + Copy + Owned>(base: [T], ours: [T], theirs: [T]) -> Merge<T> fails Duplicate {
  numbering.Numbered { items, lists } = numbering.number(base, ours, theirs)
  sides = compare(lists)
  order = weave(sides, choose_placers(sides))
  Merge {
    order: order.map(id => items[id]),
    our_moves: sides.ours.moves().map(id => items[id]),
    their_moves: sides.theirs.moves().map(id => items[id]),
  }
}
