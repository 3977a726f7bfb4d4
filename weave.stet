// Combines the agreed items and both sides' pieces into one order.
//
// It gives every survivor a slot, and sorts by those. So wherever a piece goes, no item can be lost
// or repeated, and the agreed items can't change their order.

part proofs/weave, proofs/places, proofs/riders, proofs/along, proofs/together

import ./agreement { Placer, are_placers, equal_copies_are_agreed, is_agreement }
import ./arrangement {
  Arrangement, are_rides, fills, has_its_ride, is_beside_shared, is_in_its_piece,
  pieces_are_listed_in_order,
}
import ./carrying { Ride }
import ./chains {
  Layout, Seat, ahead_of, are_chains, are_seats, has_had_its_turn, holds_pieces, is_bound, is_tied,
  nests_pieces, piece_of, seats_riders,
}
import ./changes { Sides }
import ./circles { member_leads_on }
import ./context {
  Context, block_is_one_stretch, has_its_role, hosts_are_chosen, is_disputed, opposite,
  shared_keep_order, stop_is_in_host, stretch_has_one_pair,
}
import ./nesting { Nesting, nested_is_shared }
import ./numbering { Id, Listing, sorted_by_slot }
import ./pieces { Piece, are_pieces, is_view_of, is_whole, side_of }
import ./slots { Slot, are_heads, are_slots, chain_slots, heads_of, with_agreed }
import ./splitting { split_and_arrange }
import ./sweeping { Neighbors, is_sent_into, keeps_nothing_between }
import ./woven { Woven, keeps_unmoved }
import ./yielding { Destination, find_yields }

internal fn weave(sides: Sides, nesting: Nesting, placers: [Placer]) -> Listing {
  proved require is_agreement(sides, nesting, placers) and placers.size < 1 << 32
  proved require if sides.ours.list.ids == sides.base.ids { sides.ours.is_idle() }
  proved require if sides.theirs.list.ids == sides.base.ids { sides.theirs.is_idle() }
  claim if sides.theirs.list.ids == sides.base.ids { result.ids == sides.ours.list.ids }
  claim if sides.ours.list.ids == sides.base.ids { result.ids == sides.theirs.list.ids }
  claim if sides.ours.list.ids == sides.theirs.list.ids { result.ids == sides.ours.list.ids }
  claim result.indexes.size == placers.size
  claim every id in 0..placers.size { result.holds(id) == sides.survives(id) }
  claim keeps_unmoved(sides, result.ids)
  claim Woven { sides, nesting, placers, order: result }.is_right()

  proof nested_is_shared(sides, nesting)

  // If one side changed nothing, there's nothing to combine.
  if sides.theirs.list.ids == sides.base.ids { return sides.ours.list }
  if sides.ours.list.ids == sides.base.ids { return sides.theirs.list }

  (context, arrangement) = split_and_arrange(sides, nesting, placers)
  Arrangement { pieces, seats, chains, went_along, .. } = arrangement
  yielded = find_yields(sides, placers, pieces, seats, went_along)
  heads = heads_of(context, arrangement, yielded)
  slots = with_agreed(chain_slots(pieces, heads, chains), sides.ours.list, placers)
  order = sorted_by_slot(placers.map(placer => placer != :nobody), slots)

  spec plan = plan_of(context, arrangement, yielded, heads, order)
  proof chains_make_plan(plan, chains.next)
  proof slots_follow_plan(plan, slots)
  proof plan_is_right(plan)
  prove if sides.ours.list.ids == sides.theirs.list.ids { order.ids == sides.ours.list.ids } by {
    equal_copies_are_agreed(sides, nesting, placers)
    same_order(sides.ours.list, order.ids)
  }

  order
}
