// Why splicing leaves the links in chains, with no circle and no id lost.

part of chains

// Each block is a chain of its own.
spec fn unspliced(seats: [Seat?]) -> Layout {
  Layout {
    chains: seats.map(found => if found is some(seat) { Int(seat.block) } else { -1 }),
    steps: seats.map(found => if found is some(seat) { Int(seat.index) } else { -1 }),
  }
}

// The rider's chain, which ends at `last`, goes into another just after `ahead`.
spec fn spliced(layout: Layout, rider: Int, last: Int, ahead: Int) -> Layout {
  opaque

  claim result.chains.size == layout.chains.size and result.steps.size == layout.chains.size
  claim every id in 0..layout.chains.size {
    if layout.chain(id) == rider {
      result.chain(id) == layout.chain(ahead)
        and result.step(id) == layout.step(ahead) + 1 + layout.step(id)
    } else if layout.precedes(ahead, id) {
      result.chain(id) == layout.chain(id)
        and result.step(id) == layout.step(id) + layout.step(last) + 1
    } else {
      result.chain(id) == layout.chain(id) and result.step(id) == layout.step(id)
    }
  }

  Layout {
    chains: layout.chains.map(chain => if chain == rider { layout.chain(ahead) } else { chain }),
    steps: range_list(0, layout.chains.size).map(id => {
      if layout.chain(id) == rider {
        layout.step(ahead) + 1 + layout.step(id)
      } else if layout.precedes(ahead, id) {
        layout.step(id) + layout.step(last) + 1
      } else {
        layout.step(id)
      }
    }),
  }
}

// Whether two blocks are in one set just when they're in one chain.
spec fn are_sets_of(linked: UnionFind, blocks: [Block], layout: Layout) -> Bool {
  every a, one in blocks {
    every b, other in blocks {
      (linked.smallest_in_set(a) == linked.smallest_in_set(b))
        == (layout.chain(one.first()) == layout.chain(other.first()))
    }
  }
}

proof fn starts_unspliced(blocks: [Block], seats: [Seat?], next: [Id?], is_rider: [Bool]) {
  require are_apart(blocks, seats.size), are_seats(blocks, seats)
  require is_rider.size == blocks.size, every mark in is_rider { not mark }
  require next.size == seats.size,
    every id, found in seats {
      if found is some(seat) { next[id] == blocks[seat.block].ids.get(seat.index + 1) }
    }

  claim are_chains(blocks, next, is_rider, unspliced(seats))
  claim holds_blocks(seats, unspliced(seats))
}

proof fn splice_keeps_chains(
  blocks: [Block],
  next: [Id?],
  is_rider: [Bool],
  layout: Layout,
  rider: Int,
  ahead: Id,
) {
  require are_chains(blocks, next, is_rider, layout)
  require 0 <= rider < blocks.size and not is_rider[rider] and blocks[rider].ids.size > 0
  require layout.chain(ahead) >= 0 and layout.chain(ahead) != rider and next[ahead] is not none
  claim are_chains(
    blocks,
    next
      .with_item_at(blocks[rider].last(), next[ahead])
      .with_item_at(ahead, some(blocks[rider].ids[0])),
    is_rider.with_item_at(rider, true),
    spliced(layout, rider, blocks[rider].last(), ahead),
  )
}

// Whether `after` is the same order, with the rider's chain just after `ahead`.
spec fn is_spliced(before: Layout, after: Layout, rider: Int, ahead: Int) -> Bool {
  every a in 0..before.chains.size {
    every b in 0..before.chains.size {
      after.precedes(a, b)
        == (before.precedes(a, b)
          or (before.chain(b) == rider and (a == ahead or before.precedes(a, ahead)))
          or (before.chain(a) == rider and before.precedes(ahead, b)))
    }
  }
}

proof fn splice_keeps_order(
  blocks: [Block],
  next: [Id?],
  is_rider: [Bool],
  layout: Layout,
  rider: Int,
  ahead: Id,
) {
  require are_chains(blocks, next, is_rider, layout), 0 <= rider < blocks.size
  require layout.chain(ahead) >= 0 and layout.chain(ahead) != rider and not is_rider[rider]
  claim is_spliced(layout, spliced(layout, rider, blocks[rider].last(), ahead), rider, ahead)
}

proof fn splice_keeps_nesting(
  blocks: [Block],
  seats: [Seat?],
  is_rider: [Bool],
  before: Layout,
  after: Layout,
  rider: Int,
  ahead: Id,
) {
  require is_spliced(before, after, rider, ahead), nests_blocks(blocks, seats, is_rider, before)
  require before.chains.size == seats.size, is_rider.size == blocks.size, 0 <= rider < blocks.size
  require before.chain(ahead) >= 0 and before.chain(ahead) != rider
  require blocks[rider].left is some(left)
    and left < seats.size
    and block_of(left, seats) == block_of(ahead, seats)
  require every a in 0..seats.size {
    every b in 0..seats.size {
      if block_of(a, seats) == block_of(b, seats) { before.chain(a) == before.chain(b) }
    }
  }

  require every id in 0..seats.size {
    if before.chain(id) == rider and block_of(id, seats) != rider {
      is_rider.get(block_of(id, seats)) == true
        and blocks.get(block_of(id, seats))?.left is some(host)
        and before.chain(host) == rider
    }
  }

  claim nests_blocks(blocks, seats, is_rider.with_item_at(rider, true), after)
}
