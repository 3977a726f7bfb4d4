// Combines the agreed items and both sides' pieces into one order.
//
// It gives every survivor a slot, and sorts by those. So wherever a piece goes, no item can be lost
// or repeated, and the agreed items can't change their order.

part proofs/weave, proofs/places, proofs/riders, proofs/along, proofs/together
part proofs/splitting

import ./agreement { Placer, are_placers, equal_copies_are_agreed, is_agreement }
import ./blocks { blocks_of }
import ./carrying { Ride, find_rides, is_ride }
import ./chains {
  Chains, Layout, Seat, ahead_of, are_apart, are_chains, are_heights, are_seats, has_had_its_turn,
  holds_pieces, is_bound, is_tied, link, nests_pieces, piece_of, seats_of, seats_riders,
}
import ./changes { Sides }
import ./circles { member_leads_on }
import ./context {
  Context, block_is_one_stretch, has_its_role, hosts_are_chosen, is_disputed, may_split, opposite,
  shared_keep_order, stop_is_in_host, stretch_has_one_pair,
}
import ./landmarks { Gap }
import ./nesting { Nesting, nested_is_shared }
import ./numbering { Id, Listing, sorted_by_slot }
import ./pieces {
  Piece, are_pieces, find_pieces, is_outsider, is_view_of, is_whole, pieces_of, pull_of, side_of,
}
import ./pins { find_pins }
import ./sweeping { Neighbors, is_sent_into, keeps_nothing_between, same_hosts }
import ./tangles { untangled }
import ./woven { Woven, keeps_unmoved }
import ./yielding { Destination, find_yields }

// An item's spot, and a rank that keeps a piece in order, and ours before theirs.
type Slot = (Gap, Int, Bool, Size)

// What a chain gets from its first piece. One of ours yields if it follows theirs that have the
// same gap and lean.
data Spot { gap: Gap, lean: Int, yields: Bool }

// Both sides' pieces, and what carries what. A rider went along if it was spliced into a chain, or
// lands after an agreed item.
data Arrangement {
  pieces: List<Piece>,
  seats: List<Seat?>,
  rides: List<Ride?>,
  chains: Chains,
  went_along: List<Bool>,
}

// This is tighter than any tie.
const riding_lean = -4

// Closing a split can make a new circle, which leaves another idle, and so on. Following that one
// step at a time could take quadratic time, so after this many rounds a whole tangle closes at
// once. Any circle is inside one tangle, so the round after that is the last.
const stepwise_rounds = 4

internal fn weave(sides: Sides, nesting: Nesting, placers: [Placer]) -> Listing {
  proved require is_agreement(sides, nesting, placers) and placers.size < 1 << 32
  proved require if sides.ours.list.ids == sides.base.ids { sides.ours.is_idle() }
  proved require if sides.theirs.list.ids == sides.base.ids { sides.theirs.is_idle() }
  claim if sides.theirs.list.ids == sides.base.ids { result.ids == sides.ours.list.ids }
  claim if sides.ours.list.ids == sides.base.ids { result.ids == sides.theirs.list.ids }
  claim if sides.ours.list.ids == sides.theirs.list.ids { result.ids == sides.ours.list.ids }
  claim result.indexes.size == placers.size
  claim every id in 0..placers.size { result.holds(id) == sides.survives(id) }
  claim keeps_unmoved(sides, result.ids)
  claim Woven { sides, nesting, placers, order: result }.is_right()

  proof nested_is_shared(sides, nesting)

  // If one side changed nothing, there's nothing to combine.
  if sides.theirs.list.ids == sides.base.ids { return sides.ours.list }
  if sides.ours.list.ids == sides.base.ids { return sides.theirs.list }

  (context, arrangement) = split_and_arrange(sides, nesting, placers)
  Arrangement { pieces, seats, rides, chains, went_along } = arrangement
  yielded = find_yields(sides, placers, pieces, seats, went_along)
  spots = List.filled_by(pieces.size, index => {
    spot_of(pieces[index], rides[index], sides.ours.list, placers, yielded)
  })

  slots = with_agreed(piece_slots(pieces, spots, chains), sides.ours.list, placers)
  order = sorted_by_slot(placers.map(placer => placer != :nobody), slots)

  spec plan = Plan {
    context,
    pieces,
    seats,
    rides,
    yielded,
    spots,
    is_spliced: chains.is_spliced,
    layout: chains.layout,
    order,
  }

  proof chains_make_plan(plan, chains.next)
  prove has_spots(plan)
  proof slots_follow_plan(plan, slots)
  proof plan_is_right(plan)
  prove if sides.ours.list.ids == sides.theirs.list.ids { order.ids == sides.ours.list.ids } by {
    equal_copies_are_agreed(sides, nesting, placers)
    same_order(sides.ours.list, order.ids)
  }

  order
}

// A part can't go along with a block that it carries, and only linking shows which those are. So
// this closes each idle split, which is one that no part went along with, and links again.
fn split_and_arrange(sides: Sides, nesting: Nesting, placers: [Placer]) -> (Context, Arrangement) {
  proved require is_agreement(sides, nesting, placers) and placers.size < 1 << 32
  claim result.0.sides == sides and identical(result.0.nesting, nesting)
  claim result.0.placers == placers
  claim result.1.is_right(result.0)
  claim every id, seen in result.0.their_view {
    if seen != :nobody and is_disputed(id, sides, nesting, placers) {
      result.1.carries_a_part(id, placers)
    }
  }

  pins = find_pins(sides, nesting, placers)
  var context = Context { sides, nesting, placers, pins, their_view: placers }
  var splits = possible_splits(context), rounds = 0
  loop {
    invariant every id in splits { id < placers.size and may_split(id, nesting, context.pins) }
    decreases splits.size

    context.their_view = view_with(splits, context)
    attempt = arrange(context)
    is_carrier = carriers(attempt, placers)
    kept = splits.filter(id => is_carrier[id])
    if kept.size == splits.size { return (context, attempt) }
    if rounds < stepwise_rounds {
      splits = kept
      rounds += 1
    } else {
      splits = untangled(kept, splits.filter(id => not is_carrier[id]), sides, nesting)
    }
  }
}

// Lists the disputed items that a part of their block would go along with, if no circle stopped it.
fn possible_splits(context: Context) -> List<Id> {
  proved require context.is_prepared()
  claim every id in result {
    context.has_dispute(id) and may_split(id, context.nesting, context.pins)
  }

  Context { sides, nesting, placers, pins, .. } = context
  disputed = List.filled_by(placers.size, id => have_they_lost(id, context))
  our_blocks = blocks_of(sides.ours, :ours, placers, nesting.ours.is_nested)
  var splits = List<Id>()
  for piece in pieces_of(sides.theirs, :theirs, placers, sides.ours.list) {
    left = piece.left else continue
    right = piece.right else continue

    // A piece that's beside another item of their block has to stay with that one.
    if [left, right].any(id => sides.theirs.has_placed(id) and not disputed[id]) { continue }
    if our_blocks[left] is none or our_blocks[left] != our_blocks[right] { continue }
    if pins.hold(left, piece.ids, right) { continue }
    proof enclosed_piece_is_free(context, piece, left, right)
    if disputed[left] { splits.push(left) }
    if disputed[right] { splits.push(right) }
  }

  splits
}

// Gives their view, if their blocks are split at just these items and close up around the rest.
fn view_with(splits: [Id], context: Context) -> List<Placer> {
  proved require context.is_prepared() and every id in splits { id < context.placers.size }
  claim result.size == context.placers.size
  claim every id, seen in result {
    seen
      == if context.has_dispute(id) and not splits.has(id) { :nobody } else { context.placers[id] }
  }

  placers = context.placers
  var view = List.filled_by(placers.size, id => {
    if have_they_lost(id, context) { Placer.nobody } else { placers[id] }
  })

  for id in splits { view[id] = placers[id] }
  view
}

// Whether the item is disputed, so that it goes to our place and not to theirs.
fn have_they_lost(id: Id, context: Context) -> Bool {
  proved require context.is_prepared() and id < context.placers.size

  Context { sides, nesting, placers, .. } = context
  placers[id] == :ours and sides.theirs.has_placed(id) and not nesting.theirs.is_nested[id]
}

fn arrange(context: Context) -> Arrangement {
  proved require context.is_valid() and context.placers.size < 1 << 32
  claim result.is_right(context)

  Context { sides, placers, their_view, .. } = context
  pieces = find_pieces(sides, placers, their_view)
  proof pieces_are_apart(sides, placers, their_view, pieces)
  seats = seats_of(pieces, placers.size)
  rides = find_rides(context, pieces)
  proof riders_are_lower(context, pieces, seats, rides)
  chains = link(pieces, seats, rides, proof_only(heights_of(context, pieces)))
  went_along = List.filled_by(pieces.size, index => {
    chains.is_spliced[index] or (rides[index] is some(ride) and placers[ride.ahead] == :both)
  })

  Arrangement { pieces, seats, rides, chains, went_along }
}

// Marks both neighbors of each piece of theirs that went along with those.
fn carriers(arrangement: Arrangement, placers: [Placer]) -> List<Bool> {
  proved require are_apart(arrangement.pieces, placers.size)
  proved require arrangement.rides.size == arrangement.pieces.size
  proved require arrangement.went_along.size == arrangement.pieces.size
  claim result.size == placers.size
  claim every id, mark in result {
    if mark { arrangement.carries_a_part(id, placers) }
  }

  var marks = List.filled(placers.size, false)
  for index, piece in arrangement.pieces {
    if placers[piece.ids[0]] == :theirs
        and arrangement.went_along[index]
        and arrangement.rides[index]?.is_bound == false {
      if piece.left is some(id) { marks[id] = true }
      if piece.right is some(id) { marks[id] = true }
    }
  }

  marks
}

// An agreed item is in no chain, so a piece that lands just after one goes first in that gap.
fn spot_of(
  piece: Piece,
  ride: Ride?,
  ours: Listing,
  placers: [Placer],
  yielded: Set<Destination>,
) -> Spot {
  proved require 0 <= piece.first() < placers.size
  proved require if ride is some(found) {
    found.ahead < placers.size and (placers[found.ahead] != :both or ours.holds(found.ahead))
  }

  if ride?.ahead is some(ahead) and placers[ahead] == :both {
    Spot { gap: ours.index(ahead), lean: riding_lean, yields: false }
  } else {
    yields = placers[piece.ids[0]] == :ours and yielded.has((piece.gap, piece.lean))
    Spot { gap: piece.gap, lean: piece.lean, yields }
  }
}

// An agreed item starts its gap.
fn with_agreed(take slots: List<Slot>, ours: Listing, placers: [Placer]) -> List<Slot> {
  proved require slots.size == placers.size and ours.indexes.size == placers.size
  claim result.size == placers.size
  claim every id, slot in result {
    if placers[id] == :both and ours.indexes[id] is some(index) {
      slot.0 == index and slot.1 == Int.min_value()
    } else {
      slot == (old slots)[id]
    }
  }

  for id, found in ours.indexes {
    if placers[id] == :both and found is some(index) {
      slots[id] = (index, Int.min_value(), false, 0)
    }
  }

  slots
}

// Only the slots of the pieces' items mean anything. A rider has the spot of what carries it.
fn piece_slots(pieces: [Piece], spots: [Spot], chains: Chains) -> List<Slot> {
  proved require are_apart(pieces, chains.next.size)
  proved require are_chains(pieces, chains.next, chains.is_spliced, chains.layout)
  proved require spots.size == pieces.size
  claim result.size == chains.next.size
  claim are_slots(result, spots, chains.layout)

  var slots = List<Slot>.filled(chains.next.size, (0, 0, false, 0)), rank: Size = 0
  spec layout: Layout = chains.layout
  spec var is_done = layout.chains.map(_ => false)
  for index, piece in pieces {
    invariant slots.size == chains.next.size and has_reached(is_done, layout, index, 0)

    // The chains before this one have their final slots.
    invariant are_slots_so_far(slots, spots, layout, is_done, rank)
    invariant rank == is_done.count(mark => mark)

    if chains.is_spliced[index] { continue }
    var cursor: Id? = piece.ids[0]

    // The ranks are proved never to run out. Testing for that lets an importer's compiler see that
    // the loop ends, without the proof.
    while cursor is some(id) and rank < slots.size {
      invariant if cursor is some(at) {
        layout.chain(at) == index and has_reached(is_done, layout, index, layout.step(at))
      } else {
        has_reached(is_done, layout, index + 1, 0)
      }

      // Each pass gives the next rank to an id that had none.
      invariant are_slots_so_far(slots, spots, layout, is_done, rank)
      invariant rank == is_done.count(mark => mark)
      decreases slots.size - rank

      slots[id] = (spots[index].gap, spots[index].lean, spots[index].yields, rank)
      spec is_done = is_done.with_item_at(id, true)
      rank += 1
      cursor = chains.next[id]
    }
  }

  slots
}

// The claims above are written in terms of these definitions, which are never compiled.

spec fn Arrangement.is_right(self, context: Context) -> Bool {
  (placers, is_spliced) = (context.placers, @chains.is_spliced)
  layout: Layout = @chains.layout
  are_rides(context, @pieces, @seats, @rides)
    and are_apart(@pieces, placers.size)
    and @chains.next.size == placers.size
    and are_chains(@pieces, @chains.next, is_spliced, layout)
    and holds_pieces(@seats, layout)
    and seats_riders(@seats, @rides, is_spliced, layout)
    and nests_pieces(@seats, @rides, is_spliced, layout)
    and @went_along.size == @pieces.size
    and every index, mark in @went_along {
      ahead_of(index, @rides) < placers.size
        and has_had_its_turn(index, @seats, @rides, is_spliced)
        and mark == (is_spliced[index] or placers.get(ahead_of(index, @rides)) == :both)
    }
}

spec fn Arrangement.carries_a_part(self, id: Int, placers: [Placer]) -> Bool {
  any index, piece in @pieces {
    piece.owner(placers) == :theirs
      and @went_along.get(index) == true
      and not is_bound(index, @rides)
      and piece.is_beside(id)
  }
}
