// Links each piece's ids into a list, and splices each rider into the piece that it lands in. A
// piece and all that it carries make a chain.

part proofs/chains

import graph { UnionFind }
import ./pieces { Piece }
import ./carrying { Ride }
import ./numbering { Id, has_repeat }

// A rider isn't spliced in if it lands after an agreed item, which is in no piece, or if it would
// close a circle.
pub data Chains { next: List<Id?>, is_spliced: List<Bool>, layout: ProofOnly<Layout> }

// Which piece an item is in, and its index there.
pub data Seat { piece: Size, index: Size }

internal fn seats_of(pieces: [Piece], id_count: Size) -> List<Seat?> {
  proved require are_apart(pieces, id_count)
  claim result.size == id_count and are_seats(pieces, result)

  var seats = List<Seat?>.filled(id_count, none)
  for piece_index, piece in pieces {
    for index, id in piece.ids { seats[id] = Seat { piece: piece_index, index } }
  }

  seats
}

// A bound rider's height is below that of the piece that it lands in.
internal fn link(
  pieces: [Piece],
  seats: [Seat?],
  rides: [Ride?],
  heights: ProofOnly<List<Int>>,
) -> Chains {
  proved require are_apart(pieces, seats.size) and are_seats(pieces, seats)
  proved require seats.size < 1 << 32 and rides.size == pieces.size
  proved require are_heights(heights, seats, rides)
  claim result.next.size == seats.size
  claim are_chains(pieces, result.next, result.is_spliced, result.layout)
  claim holds_pieces(seats, result.layout)
  claim seats_riders(seats, rides, result.is_spliced, result.layout)
  claim nests_pieces(seats, rides, result.is_spliced, result.layout)
  claim every index in 0..rides.size { has_had_its_turn(index, seats, rides, result.is_spliced) }

  var next = seats.map(seat => next_in_piece(seat, pieces))
  var is_spliced = List.filled(pieces.size, false), linked = UnionFind.new()
  spec var layout = unspliced(seats)
  var ends = Ends {
    lasts: pieces.map(piece => piece.ids[piece.ids.size - 1]),
    chains: seats.map(seat => seat?.piece else 0),
  }

  proof starts_unspliced(pieces, seats, next, is_spliced)

  // A UnionFind has room for 2^32 pieces, and there are no more of them than ids.
  proof pigeonhole_in_range(pieces, piece => piece.first(), 0, seats.size)
  queue = bound_first(rides)
  for at, index in queue {
    invariant next.size == seats.size and are_chains(pieces, next, is_spliced, layout)
    invariant are_ends(ends.lasts, ends.chains, next, is_spliced, layout)
    invariant holds_pieces(seats, layout)

    // A rider goes in with its whole chain, so pieces nest and never overlap.
    invariant nests_pieces(seats, rides, is_spliced, layout)
    invariant every later in at..queue.size { not is_spliced[queue[later]] }
    invariant every earlier in 0..at { has_had_its_turn(queue[earlier], seats, rides, is_spliced) }
    invariant if at < queue.size and is_bound(queue[at], rides) {
      is_headed(heights, seats, layout)
    }

    invariant are_sets_of(linked, pieces, layout)

    ahead = rides[index]?.ahead else continue
    seat = seats[ahead] else continue
    proof chain_is_its_own(pieces, seats, next, is_spliced, layout)

    // Pieces can't carry each other in a circle, so the one that would close it stays in its own
    // gap.
    if not linked.union(index, seat.piece) { continue }
    last = ends.lasts[index]
    proof splice_keeps_chains(pieces, next, is_spliced, layout, index, last, ahead)
    proof splice_keeps_order(pieces, next, is_spliced, layout, index, last, ahead)
    spec after = spliced(layout, index, last, ahead)
    proof splice_keeps_nesting(seats, rides, is_spliced, layout, after, index, ahead)
    proof splice_keeps_ends(pieces, ends, next, is_spliced, layout, index, ahead)

    spec layout = after
    if next[ahead] is none { ends.replace(ahead, last) }
    next[last] = next[ahead]
    next[ahead] = pieces[index].ids[0]
    is_spliced[index] = true
  }

  Chains { next, is_spliced, layout: proof_only(layout) }
}

// A rider can land at the end of a chain. So this has each chain's last id, and that id's chain.
data Ends { lasts: List<Id>, chains: List<Size> }

fn Ends.replace(edit self, end: Id, last: Id) {
  proved require end < @chains.size and last < @chains.size and @chains[end] < @lasts.size
  claim @lasts == (old @lasts).with_item_at((old @chains)[end], last)
  claim @chains == (old @chains).with_item_at(last, (old @chains)[end])

  chain = @chains[end]
  @lasts[chain] = last
  @chains[last] = chain
}

// Lists the riders' indexes. The bound ones go first, so none of them closes a circle. Nor does
// another rider land between one of them and the rest of its block.
fn bound_first(rides: [Ride?]) -> List<Size> {
  claim not has_repeat(result) and every index in result { index < rides.size }
  claim every index, ride in rides { ride is none or result.has(index) }
  claim every at in 1..result.size {
    is_bound(result[at - 1], rides) or not is_bound(result[at], rides)
  }

  indexes = List.filled_by(rides.size, index => Size(index))
  bound = indexes.filter(index => rides[index]?.is_bound == true)
  bound + indexes.filter(index => rides[index]?.is_bound == false)
}

fn next_in_piece(seat: Seat?, pieces: [Piece]) -> Id? {
  proved require if seat is some(found) { found.piece < pieces.size }

  Seat { piece, index } = try seat
  pieces[piece].ids.get(index + 1)
}

// The claims above are written in terms of these definitions, which are never compiled.

// Whether the pieces have ids and neighbors below the count, and no id is in them twice.
pub spec fn are_apart(pieces: [Piece], id_count: Int) -> Bool {
  (every piece in pieces {
    piece.ids.size > 0
      and (every id in piece.ids { id < id_count })
      and (if piece.left is some(id) { id < id_count and piece.right != id })
      and (if piece.right is some(id) { id < id_count })
  })
    and every a, one in pieces {
      every b, other in pieces {
        every i, id in one.ids {
          every j, other_id in other.ids {
            if id == other_id { a == b and i == j }
          }
        }
      }
    }
}

pub spec fn are_seats(pieces: [Piece], seats: [Seat?]) -> Bool {
  are_true_seats(pieces, seats) and every at, piece in pieces {
    every index, id in piece.ids {
      id < seats.size and seats[id] is some(seat) and seat.piece == at and seat.index == index
    }
  }
}

spec fn are_true_seats(pieces: [Piece], seats: [Seat?]) -> Bool {
  every id, found in seats {
    if found is some(seat) {
      seat.piece < pieces.size and pieces[seat.piece].ids.get(seat.index) == id
    }
  }
}

// For each id, the index of the piece that its chain starts with, or -1 if it's in no piece, and
// how many steps it is from that start.
pub spec data Layout { chains: List<Int>, steps: List<Int> }

pub spec fn Layout.chain(self, id: Int) -> Int { @chains.get(id) else -1 }

pub spec fn Layout.step(self, id: Int) -> Int { @steps.get(id) else -1 }

// Whether one chain has both ids, in this order.
pub spec fn Layout.precedes(self, first: Int, second: Int) -> Bool {
  @chain(first) >= 0 and @chain(first) == @chain(second) and @step(first) < @step(second)
}

// Whether the links lead from the first id of each piece that wasn't spliced in through every id of
// its chain.
pub spec fn are_chains(pieces: [Piece], next: [Id?], is_spliced: [Bool], layout: Layout) -> Bool {
  is_spliced.size == pieces.size
    and layout.chains.size == next.size
    and layout.steps.size == next.size
    and (every index, piece in pieces {
      if not is_spliced[index] {
        layout.chain(piece.first()) == index and layout.step(piece.first()) == 0
      }
    })
    and (every id, chain in layout.chains {
      chain == -1
        or (0 <= chain < pieces.size
          and not is_spliced[chain]
          and 0 <= layout.step(id)
          and if next[id] is some(after) {
            layout.chain(after) == chain and layout.step(after) == layout.step(id) + 1
          })
    })
    and every a, chain in layout.chains {
      every b, other in layout.chains {
        if chain >= 0 and other == chain and a != b {
          layout.step(a) != layout.step(b)
            and (next[a] is not none or layout.step(b) < layout.step(a))
        }
      }
    }
}

// Whether the chains have just the pieces' ids, and each piece's in its order.
pub spec fn holds_pieces(seats: [Seat?], layout: Layout) -> Bool {
  every a, found in seats {
    (layout.chain(a) >= 0) == (found is not none) and every b, other_found in seats {
      if found is some(seat) and other_found is some(other) and seat.piece == other.piece {
        layout.precedes(a, b) == (seat.index < other.index) and layout.chain(a) == layout.chain(b)
      }
    }
  }
}

pub spec fn piece_of(id: Int, seats: [Seat?]) -> Int {
  if seats.get(id) is some(some(seat)) { seat.piece } else { -1 }
}

// The id that a piece lands just after, or -1.
pub spec fn ahead_of(index: Int, rides: [Ride?]) -> Int {
  if rides.get(index) is some(some(ride)) { ride.ahead } else { -1 }
}

pub spec fn is_bound(index: Int, rides: [Ride?]) -> Bool {
  rides.get(index) is some(some(ride)) and ride.is_bound
}

pub spec fn are_heights(heights: [Int], seats: [Seat?], rides: [Ride?]) -> Bool {
  heights.size == rides.size and every index, height in heights {
    ahead_of(index, rides) < seats.size
      and if is_bound(index, rides)
          and heights.get(piece_of(ahead_of(index, rides), seats)) is some(above) {
            height < above
          }
  }
}

// Whether the piece was spliced in if it lands in a piece. It needn't be if it isn't bound, and
// that piece was spliced in, or is itself.
pub spec fn has_had_its_turn(
  index: Int,
  seats: [Seat?],
  rides: [Ride?],
  is_spliced: [Bool],
) -> Bool {
  host = piece_of(ahead_of(index, rides), seats)
  host == -1
    or is_spliced.get(index) == true
    or (not is_bound(index, rides) and (host == index or is_spliced.get(host) == true))
}

// Whether each spliced piece's ids come after the one that it lands after.
pub spec fn seats_riders(
  seats: [Seat?],
  rides: [Ride?],
  is_spliced: [Bool],
  layout: Layout,
) -> Bool {
  every id in 0..seats.size {
    index = piece_of(id, seats)
    if is_spliced.get(index) == true { layout.precedes(ahead_of(index, rides), id) }
  }
}

// Whether all that's between two ids of a piece, or between a rider and the id that it lands after,
// is riders that land there.
pub spec fn nests_pieces(
  seats: [Seat?],
  rides: [Ride?],
  is_spliced: [Bool],
  layout: Layout,
) -> Bool {
  opaque

  every a in 0..seats.size {
    every id in 0..seats.size {
      every b in 0..seats.size {
        if layout.precedes(a, id)
            and layout.precedes(id, b)
            and is_tied(a, id, b, seats, rides, is_spliced) {
          ahead = ahead_of(piece_of(id, seats), rides)
          is_spliced.get(piece_of(id, seats)) == true and (ahead == a or layout.precedes(a, ahead))
        }
      }
    }
  }
}

pub spec fn is_tied(
  a: Int,
  id: Int,
  b: Int,
  seats: [Seat?],
  rides: [Ride?],
  is_spliced: [Bool],
) -> Bool {
  index = piece_of(b, seats)
  (piece_of(a, seats) == index and piece_of(id, seats) != index)
    or (is_spliced.get(index) == true and ahead_of(index, rides) == a)
}
