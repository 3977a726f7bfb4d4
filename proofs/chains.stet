// Why splicing leaves the links in chains, with no circle and no id lost.

part of chains

// Each piece is a chain of its own.
spec fn unspliced(seats: [Seat?]) -> Layout {
  Layout {
    chains: seats.map(found => if found is some(seat) { Int(seat.piece) } else { -1 }),
    steps: seats.map(found => if found is some(seat) { Int(seat.index) } else { -1 }),
  }
}

// The rider's chain, which ends at `last`, goes into another just after `ahead`.
spec fn spliced(layout: Layout, rider: Int, last: Int, ahead: Int) -> Layout {
  opaque

  claim result.chains.size == layout.chains.size and result.steps.size == layout.chains.size
  claim every id in 0..layout.chains.size {
    if layout.chain(id) == rider {
      result.chain(id) == layout.chain(ahead)
        and result.step(id) == layout.step(ahead) + 1 + layout.step(id)
    } else if layout.precedes(ahead, id) {
      result.chain(id) == layout.chain(id)
        and result.step(id) == layout.step(id) + layout.step(last) + 1
    } else {
      result.chain(id) == layout.chain(id) and result.step(id) == layout.step(id)
    }
  }

  Layout {
    chains: layout.chains.map(chain => if chain == rider { layout.chain(ahead) } else { chain }),
    steps: range_list(0, layout.chains.size).map(id => {
      if layout.chain(id) == rider {
        layout.step(ahead) + 1 + layout.step(id)
      } else if layout.precedes(ahead, id) {
        layout.step(id) + layout.step(last) + 1
      } else {
        layout.step(id)
      }
    }),
  }
}

// Whether two pieces are in one set just when they're in one chain.
spec fn are_sets_of(linked: UnionFind, pieces: [Piece], layout: Layout) -> Bool {
  every a, one in pieces {
    every b, other in pieces {
      (linked.smallest_in_set(a) == linked.smallest_in_set(b))
        == (layout.chain(one.first()) == layout.chain(other.first()))
    }
  }
}

spec fn are_ends(
  lasts: [Id],
  chains: [Size],
  next: [Id?],
  is_spliced: [Bool],
  layout: Layout,
) -> Bool {
  lasts.size == is_spliced.size and chains.size == next.size and every index, last in lasts {
    if not is_spliced[index] {
      last < next.size
        and layout.chain(last) == index
        and next[last] is none
        and chains[last] == index
    }
  }
}

// Whether no piece is higher than the first of its chain.
spec fn is_headed(heights: [Int], seats: [Seat?], layout: Layout) -> Bool {
  every id in 0..seats.size {
    (heights.get(piece_of(id, seats)) else 0) <= (heights.get(layout.chain(id)) else 0)
  }
}

proof fn chain_is_its_own(
  pieces: [Piece],
  seats: [Seat?],
  next: [Id?],
  is_spliced: [Bool],
  layout: Layout,
) {
  require are_apart(pieces, seats.size), are_seats(pieces, seats), next.size == seats.size
  require are_chains(pieces, next, is_spliced, layout), holds_pieces(seats, layout)
  claim every id in 0..seats.size {
    index = piece_of(id, seats)
    if index >= 0 {
      layout.chain(id) == layout.chain(pieces[index].first())
        and (is_spliced[index] or layout.chain(id) == index)
    }
  }
}

proof fn starts_unspliced(pieces: [Piece], seats: [Seat?], next: [Id?], is_spliced: [Bool]) {
  require are_apart(pieces, seats.size), are_seats(pieces, seats)
  require is_spliced.size == pieces.size, every mark in is_spliced { not mark }
  require next.size == seats.size,
    every id, found in seats {
      if found is some(seat) { next[id] == pieces[seat.piece].ids.get(seat.index + 1) }
    }

  claim are_chains(pieces, next, is_spliced, unspliced(seats))
  claim holds_pieces(seats, unspliced(seats))
}

proof fn splice_keeps_chains(
  pieces: [Piece],
  next: [Id?],
  is_spliced: [Bool],
  layout: Layout,
  rider: Int,
  last: Id,
  ahead: Id,
) {
  require are_chains(pieces, next, is_spliced, layout)
  require 0 <= rider < pieces.size and not is_spliced[rider] and pieces[rider].ids.size > 0
  require layout.chain(last) == rider and next[last] is none
  require layout.chain(ahead) >= 0 and layout.chain(ahead) != rider
  claim are_chains(
    pieces,
    next.with_item_at(last, next[ahead]).with_item_at(ahead, some(pieces[rider].ids[0])),
    is_spliced.with_item_at(rider, true),
    spliced(layout, rider, last, ahead),
  )
}

proof fn splice_keeps_ends(
  pieces: [Piece],
  ends: Ends,
  next: [Id?],
  is_spliced: [Bool],
  layout: Layout,
  rider: Int,
  ahead: Id,
) {
  require are_chains(pieces, next, is_spliced, layout),
    are_ends(ends.lasts, ends.chains, next, is_spliced, layout)
  require 0 <= rider < pieces.size and not is_spliced[rider] and pieces[rider].ids.size > 0
  require layout.chain(ahead) >= 0 and layout.chain(ahead) != rider

  spec last = ends.lasts[rider]
  spec is_end = next[ahead] is none
  claim if is_end { ends.chains[ahead] == layout.chain(ahead) }
  claim are_ends(
    if is_end { ends.lasts.with_item_at(ends.chains[ahead], last) } else { ends.lasts },
    if is_end { ends.chains.with_item_at(last, ends.chains[ahead]) } else { ends.chains },
    next.with_item_at(last, next[ahead]).with_item_at(ahead, some(pieces[rider].ids[0])),
    is_spliced.with_item_at(rider, true),
    spliced(layout, rider, last, ahead),
  )
}

// Whether `after` is the same order, with the rider's chain just after `ahead`.
spec fn is_splice_of(before: Layout, after: Layout, rider: Int, ahead: Int) -> Bool {
  every a in 0..before.chains.size {
    every b in 0..before.chains.size {
      after.precedes(a, b)
        == (before.precedes(a, b)
          or (before.chain(b) == rider and (a == ahead or before.precedes(a, ahead)))
          or (before.chain(a) == rider and before.precedes(ahead, b)))
    }
  }
}

proof fn splice_keeps_order(
  pieces: [Piece],
  next: [Id?],
  is_spliced: [Bool],
  layout: Layout,
  rider: Int,
  last: Id,
  ahead: Id,
) {
  require are_chains(pieces, next, is_spliced, layout), 0 <= rider < pieces.size
  require layout.chain(last) == rider and next[last] is none
  require layout.chain(ahead) >= 0 and layout.chain(ahead) != rider and not is_spliced[rider]
  claim is_splice_of(layout, spliced(layout, rider, last, ahead), rider, ahead)
  claim is_total(layout)
}

// Whether any two ids of a chain are in one order or the other.
spec fn is_total(layout: Layout) -> Bool {
  every a, chain in layout.chains {
    every b, other in layout.chains {
      if chain >= 0 and other == chain { a == b or layout.precedes(a, b) or layout.precedes(b, a) }
    }
  }
}

proof fn splice_keeps_nesting(
  seats: [Seat?],
  rides: [Ride?],
  is_spliced: [Bool],
  before: Layout,
  after: Layout,
  rider: Int,
  ahead: Id,
) {
  require is_splice_of(before, after, rider, ahead), is_total(before), holds_pieces(seats, before)
  require nests_pieces(seats, rides, is_spliced, before),
    seats_riders(seats, rides, is_spliced, before)
  require before.chains.size == seats.size, after.chains.size == seats.size
  require 0 <= rider < is_spliced.size, not is_spliced[rider], ahead_of(rider, rides) == ahead
  require before.chain(ahead) >= 0 and before.chain(ahead) != rider
  require every id in 0..seats.size {
    index = piece_of(id, seats)
    if index >= 0 and is_spliced.get(index) != true { before.chain(id) == index }
  }

  claim seats_riders(seats, rides, is_spliced.with_item_at(rider, true), after)
  claim nests_pieces(seats, rides, is_spliced.with_item_at(rider, true), after)
}
