// Works out what carries what, for one choice of where their blocks are split.

part proofs/arrangement

import ./agreement { Placer, are_placers }
import ./carrying { Ride, find_rides, is_ride }
import ./chains {
  Chains, Layout, Seat, ahead_of, are_apart, are_chains, are_heights, are_seats, has_had_its_turn,
  holds_pieces, is_bound, link, nests_pieces, piece_of, seats_of, seats_riders,
}
import ./changes { Sides }
import ./context {
  Context, block_is_one_stretch, has_its_role, hosts_are_chosen, opposite, stop_is_in_host,
}
import ./pieces {
  Piece, are_pieces, find_pieces, is_outsider, is_view_of, is_whole, pull_of, side_of,
}

// Both sides' pieces, and what carries what. A rider went along if it was spliced into a chain, or
// lands after an agreed item.
pub data Arrangement {
  pieces: List<Piece>,
  seats: List<Seat?>,
  rides: List<Ride?>,
  chains: Chains,
  went_along: List<Bool>,
}

internal fn arrange(context: Context) -> Arrangement {
  proved require context.is_valid() and context.has_our_blocks() and context.placers.size < 1 << 32
  claim result.is_right(context)

  Context { sides, placers, their_view, .. } = context
  pieces = find_pieces(sides, placers, their_view)
  proof pieces_are_apart(sides, placers, their_view, pieces)
  seats = seats_of(pieces, placers.size)
  rides = find_rides(context, pieces)
  proof riders_are_lower(context, pieces, seats, rides)
  chains = link(pieces, seats, rides, proof_only(heights_of(context, pieces)))
  went_along = List.filled_by(pieces.size, index => {
    chains.is_spliced[index] or (rides[index] is some(ride) and placers[ride.ahead] == :both)
  })

  Arrangement { pieces, seats, rides, chains, went_along }
}

// The claims above are written in terms of these definitions, which are never compiled.

pub spec fn Arrangement.is_right(self, context: Context) -> Bool {
  (placers, is_spliced) = (context.placers, @chains.is_spliced)
  layout: Layout = @chains.layout
  are_rides(context, @pieces, @seats, @rides)
    and are_apart(@pieces, placers.size)
    and @chains.next.size == placers.size
    and are_chains(@pieces, @chains.next, is_spliced, layout)
    and holds_pieces(@seats, layout)
    and seats_riders(@seats, @rides, is_spliced, layout)
    and nests_pieces(@seats, @rides, is_spliced, layout)
    and @went_along.size == @pieces.size
    and every index, mark in @went_along {
      ahead_of(index, @rides) < placers.size
        and has_had_its_turn(index, @seats, @rides, is_spliced)
        and mark == (is_spliced[index] or placers.get(ahead_of(index, @rides)) == :both)
    }
}

pub spec fn Arrangement.carries_a_part(self, id: Int, placers: [Placer]) -> Bool {
  any index, piece in @pieces {
    piece.owner(placers) == :theirs
      and @went_along.get(index) == true
      and not is_bound(index, @rides)
      and piece.is_beside(id)
  }
}

pub spec fn are_rides(context: Context, pieces: [Piece], seats: [Seat?], rides: [Ride?]) -> Bool {
  opaque

  context.is_valid()
    and are_pieces(context.sides, context.placers, context.their_view, pieces)
    and seats.size == context.placers.size
    and are_seats(pieces, seats)
    and rides.size == pieces.size
    and every index, piece in pieces { is_ride(rides[index], piece, context) }
}
