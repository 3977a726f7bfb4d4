// Applies a caller's choices to the outcome of a plain merge.

import ./changes { Sides }
import ./choices { Fate, Pick, chosen_lists, fates_of }
import ./conflicts { find_conflicts }
import ./numbering { Id, Listing, Source }
import ./outcome { Outcome }
import ./spots { Spot, spots_of }

// An item's spot, its list's turn at that spot, and its index in that list.
type Slot = (Spot, Int, Size)

table turn(list: Source) -> Int {
  :ours   => 0
  :theirs => 1
  :base   => 2
}

// A remaining item comes after all that's placed in the spot before it.
const last_turn = 3

internal fn apply_choices(take plain: Outcome, picks: [Pick]) -> Outcome {
  chosen = chosen_lists(plain, picks)
  order = rearranged(plain.order, plain.sides, fates_of(plain, chosen))

  // Only `crossed` depends on the order, so the other conflicts are found as they were.
  findings = find_conflicts(plain.sides, plain.nesting, plain.placers, order)
    .filter(finding => chosen[finding.id] is none)

  Outcome { ..plain, order, findings }
}

fn rearranged(order: Listing, sides: Sides, fates: [Fate]) -> Listing {
  id_count = fates.size
  remaining = Listing.of(order.select(fates.map(fate => fate == :stays)), id_count)
  slots = slots_of(remaining, sides, fates)
  ids = List
    .filled_by(id_count, id => Id(id))
    .filter(id => remaining.has(id) or fates[id] is :afresh(_))
  Listing.of(ids.sorted_by(id => slots[id]), id_count)
}

// Only the slots of the items that remain or are placed afresh mean anything.
fn slots_of(remaining: Listing, sides: Sides, fates: [Fate]) -> List<Slot> {
  is_unmoved = List.filled_by(fates.size, id => sides.is_unmoved(id))
  var slots = List<Slot>.filled(fates.size, (0, 0, 0))
  for index, id in remaining.ids { slots[id] = (index, last_turn, 0) }
  for source in Source.all {
    list = sides.list(source)
    spots = spots_of(list, remaining, is_unmoved)
    for index, id in list.ids {
      if fates[id] == :afresh(source) { slots[id] = (spots[id], turn(source), index) }
    }
  }

  slots
}
