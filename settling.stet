// Applies a caller's choices to the outcome of a plain merge.

import ./changes { Sides }
import ./choices { Fate }
import ./conflicts { find_conflicts }
import ./numbering { Id, Listing }
import ./outcome { Outcome }
import ./spots { Spot, spots_of }

// An item's spot, its turn at that spot, and its index in the list that was chosen for it.
type Slot = (Spot, Int, Size)

internal fn apply_fates(take plain: Outcome, fates: [Fate]) -> Outcome {
  order = put_back(what_remains(plain.order, fates), plain.sides, fates)

  // Only `crossed` depends on the order, so the other conflicts are found as they were.
  findings = find_conflicts(plain.sides, plain.nesting, plain.placers, order)
    .filter(finding => fates[finding.id] == :no_choice)

  // allow(slow-guard): the `where` is tested just once for each call.
  Outcome { ..plain, order, findings }
}

fn what_remains(order: Listing, fates: [Fate]) -> Listing {
  Listing.of(order.select(fates.map(fate => fate is :no_choice | :stays_put)), fates.size)
}

// Adds the items that are placed afresh.
fn put_back(remaining: Listing, sides: Sides, fates: [Fate]) -> Listing {
  slots = slots_of(remaining, sides, fates)
  all_ids = List.filled_by(fates.size, id => Id(id))
  ids = all_ids.filter(id => remaining.has(id) or fates[id] is :afresh(_))
  Listing.of(ids.sorted_by(id => slots[id]), fates.size)
}

// At one spot, ours go first, then theirs, then the base's, and then the next remaining item. Only
// the slots of the items that remain or are placed afresh mean anything.
fn slots_of(remaining: Listing, sides: Sides, fates: [Fate]) -> List<Slot> {
  is_unmoved = List.filled_by(fates.size, id => sides.is_unmoved(id))
  our_spots = spots_of(sides.ours.list, remaining, is_unmoved)
  their_spots = spots_of(sides.theirs.list, remaining, is_unmoved)
  base_spots = spots_of(sides.base, remaining, is_unmoved)
  List.filled_by(fates.size, id => match fates[id] {
    :afresh(:ours) => (our_spots[id], 0, sides.ours.list.index(id))
    :afresh(:theirs) => (their_spots[id], 1, sides.theirs.list.index(id))
    :afresh(:base) => (base_spots[id], 2, sides.base.index(id))
    :no_choice | :stays_put | :left_out => (remaining.indexes[id] else 0, 3, 0)
  })
}
