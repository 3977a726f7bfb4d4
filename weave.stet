// Combines the agreed items and both sides' pieces into one order.
//
// It gives every survivor a slot, and sorts by those. So wherever a piece goes, no item can be lost
// or repeated, and the agreed items can't change their order.

part proofs/weave, proofs/places, proofs/riders, proofs/along, proofs/together

import ./agreement { Placer, are_placers, equal_copies_are_agreed, is_agreement }
import ./arrangement {
  Arrangement, are_rides, fills, has_its_ride, is_beside_shared, is_in_its_piece,
  pieces_are_listed_in_order,
}
import ./carrying { Ride }
import ./chains {
  Chains, Layout, Seat, ahead_of, are_apart, are_chains, are_seats, has_had_its_turn, holds_pieces,
  is_bound, is_tied, nests_pieces, piece_of, seats_riders,
}
import ./changes { Sides }
import ./circles { member_leads_on }
import ./context {
  Context, block_is_one_stretch, has_its_role, hosts_are_chosen, is_disputed, opposite,
  shared_keep_order, stop_is_in_host, stretch_has_one_pair,
}
import ./landmarks { Gap }
import ./nesting { Nesting, nested_is_shared }
import ./numbering { Id, Listing, sorted_by_slot }
import ./pieces { Piece, are_pieces, is_view_of, is_whole, side_of }
import ./splitting { split_and_arrange }
import ./sweeping { Neighbors, is_sent_into, keeps_nothing_between }
import ./woven { Woven, keeps_unmoved }
import ./yielding { Destination, find_yields }

// An item's spot, and a rank that keeps a piece in order, and ours before theirs.
type Slot = (Gap, Int, Bool, Size)

// What a chain gets from its first piece. One of ours yields if it follows theirs that have the
// same gap and lean.
data Spot { gap: Gap, lean: Int, yields: Bool }

// This is tighter than any tie.
const riding_lean = -4

internal fn weave(sides: Sides, nesting: Nesting, placers: [Placer]) -> Listing {
  proved require is_agreement(sides, nesting, placers) and placers.size < 1 << 32
  proved require if sides.ours.list.ids == sides.base.ids { sides.ours.is_idle() }
  proved require if sides.theirs.list.ids == sides.base.ids { sides.theirs.is_idle() }
  claim if sides.theirs.list.ids == sides.base.ids { result.ids == sides.ours.list.ids }
  claim if sides.ours.list.ids == sides.base.ids { result.ids == sides.theirs.list.ids }
  claim if sides.ours.list.ids == sides.theirs.list.ids { result.ids == sides.ours.list.ids }
  claim result.indexes.size == placers.size
  claim every id in 0..placers.size { result.holds(id) == sides.survives(id) }
  claim keeps_unmoved(sides, result.ids)
  claim Woven { sides, nesting, placers, order: result }.is_right()

  proof nested_is_shared(sides, nesting)

  // If one side changed nothing, there's nothing to combine.
  if sides.theirs.list.ids == sides.base.ids { return sides.ours.list }
  if sides.ours.list.ids == sides.base.ids { return sides.theirs.list }

  (context, arrangement) = split_and_arrange(sides, nesting, placers)
  Arrangement { pieces, seats, rides, chains, went_along } = arrangement
  yielded = find_yields(sides, placers, pieces, seats, went_along)
  spots = List.filled_by(pieces.size, index => {
    spot_of(pieces[index], rides[index], sides.ours.list, placers, yielded)
  })

  slots = with_agreed(piece_slots(pieces, spots, chains), sides.ours.list, placers)
  order = sorted_by_slot(placers.map(placer => placer != :nobody), slots)

  spec plan = Plan {
    context,
    pieces,
    seats,
    rides,
    yielded,
    spots,
    is_spliced: chains.is_spliced,
    layout: chains.layout,
    order,
  }

  proof chains_make_plan(plan, chains.next)
  prove has_spots(plan)
  proof slots_follow_plan(plan, slots)
  proof plan_is_right(plan)
  prove if sides.ours.list.ids == sides.theirs.list.ids { order.ids == sides.ours.list.ids } by {
    equal_copies_are_agreed(sides, nesting, placers)
    same_order(sides.ours.list, order.ids)
  }

  order
}

// An agreed item is in no chain, so a piece that lands just after one goes first in that gap.
fn spot_of(
  piece: Piece,
  ride: Ride?,
  ours: Listing,
  placers: [Placer],
  yielded: Set<Destination>,
) -> Spot {
  proved require 0 <= piece.first() < placers.size
  proved require if ride is some(found) {
    found.ahead < placers.size and (placers[found.ahead] != :both or ours.holds(found.ahead))
  }

  if ride?.ahead is some(ahead) and placers[ahead] == :both {
    Spot { gap: ours.index(ahead), lean: riding_lean, yields: false }
  } else {
    yields = placers[piece.ids[0]] == :ours and yielded.has((piece.gap, piece.lean))
    Spot { gap: piece.gap, lean: piece.lean, yields }
  }
}

// An agreed item starts its gap.
fn with_agreed(take slots: List<Slot>, ours: Listing, placers: [Placer]) -> List<Slot> {
  proved require slots.size == placers.size and ours.indexes.size == placers.size
  claim result.size == placers.size
  claim every id, slot in result {
    if placers[id] == :both and ours.indexes[id] is some(index) {
      slot.0 == index and slot.1 == Int.min_value()
    } else {
      slot == (old slots)[id]
    }
  }

  for id, found in ours.indexes {
    if placers[id] == :both and found is some(index) {
      slots[id] = (index, Int.min_value(), false, 0)
    }
  }

  slots
}

// Only the slots of the pieces' items mean anything. A rider has the spot of what carries it.
fn piece_slots(pieces: [Piece], spots: [Spot], chains: Chains) -> List<Slot> {
  proved require are_apart(pieces, chains.next.size)
  proved require are_chains(pieces, chains.next, chains.is_spliced, chains.layout)
  proved require spots.size == pieces.size
  claim result.size == chains.next.size
  claim are_slots(result, spots, chains.layout)

  var slots = List<Slot>.filled(chains.next.size, (0, 0, false, 0)), rank: Size = 0
  spec layout: Layout = chains.layout
  spec var is_done = layout.chains.map(_ => false)
  for index, piece in pieces {
    invariant slots.size == chains.next.size and has_reached(is_done, layout, index, 0)

    // The chains before this one have their final slots.
    invariant are_slots_so_far(slots, spots, layout, is_done, rank)
    invariant rank == is_done.count(mark => mark)

    if chains.is_spliced[index] { continue }
    var cursor: Id? = piece.ids[0]

    // The ranks are proved never to run out. Testing for that lets an importer's compiler see that
    // the loop ends, without the proof.
    while cursor is some(id) and rank < slots.size {
      invariant if cursor is some(at) {
        layout.chain(at) == index and has_reached(is_done, layout, index, layout.step(at))
      } else {
        has_reached(is_done, layout, index + 1, 0)
      }

      // Each pass gives the next rank to an id that had none.
      invariant are_slots_so_far(slots, spots, layout, is_done, rank)
      invariant rank == is_done.count(mark => mark)
      decreases slots.size - rank

      slots[id] = (spots[index].gap, spots[index].lean, spots[index].yields, rank)
      spec is_done = is_done.with_item_at(id, true)
      rank += 1
      cursor = chains.next[id]
    }
  }

  slots
}
