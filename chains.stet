// Links each block's ids into a list, and splices each rider into the block that it lands in. A
// block and all that it carries make a chain.

part proofs/chains

import graph { UnionFind }
import ./blocks { Block }
import ./carrying { Ride }
import ./numbering { Id, has_repeat }

pub data Chains { next: List<Id?>, is_rider: List<Bool>, layout: ProofOnly<Layout> }

// Which block an item is in, and its index there.
pub data Seat { block: Size, index: Size }

internal fn seats_of(blocks: [Block], id_count: Size) -> List<Seat?> {
  proved require are_apart(blocks, id_count)
  claim result.size == id_count and are_seats(blocks, result)

  var seats = List<Seat?>.filled(id_count, none)
  for block_index, block in blocks {
    for index, id in block.ids { seats[id] = Seat { block: block_index, index } }
  }

  seats
}

// A bound rider's height is below that of the block that it lands in.
internal fn link(
  blocks: [Block],
  seats: [Seat?],
  rides: [Ride?],
  heights: ProofOnly<List<Int>>,
) -> Chains {
  proved require are_apart(blocks, seats.size) and are_seats(blocks, seats)
  proved require seats.size < 1 << 32 and rides.size == blocks.size
  proved require are_heights(heights, seats, rides)
  claim result.next.size == seats.size
  claim are_chains(blocks, result.next, result.is_rider, result.layout)
  claim holds_blocks(seats, result.layout)
  claim seats_riders(seats, rides, result.is_rider, result.layout)
  claim nests_blocks(seats, rides, result.is_rider, result.layout)
  claim every index in 0..rides.size { has_had_its_turn(index, seats, rides, result.is_rider) }

  var next = seats.map(seat => next_in_block(seat, blocks))
  var is_rider = List.filled(blocks.size, false), linked = UnionFind.new()
  spec var layout = unspliced(seats)
  var ends = Ends {
    lasts: blocks.map(block => block.ids[block.ids.size - 1]),
    chains: seats.map(seat => seat?.block else 0),
  }

  proof starts_unspliced(blocks, seats, next, is_rider)

  // A UnionFind has room for 2^32 blocks, and there are no more of them than ids.
  proof pigeonhole_in_range(blocks, block => block.first(), 0, seats.size)
  queue = bound_first(rides)
  for at, index in queue {
    invariant next.size == seats.size and are_chains(blocks, next, is_rider, layout)
    invariant are_ends(ends.lasts, ends.chains, next, is_rider, layout)
    invariant holds_blocks(seats, layout)

    // A rider goes in with its whole chain, so blocks nest and never overlap.
    invariant nests_blocks(seats, rides, is_rider, layout)
    invariant every later in at..queue.size { not is_rider[queue[later]] }
    invariant every earlier in 0..at { has_had_its_turn(queue[earlier], seats, rides, is_rider) }
    invariant if at < queue.size and is_bound(queue[at], rides) {
      is_headed(heights, seats, layout)
    }

    invariant are_sets_of(linked, blocks, layout)

    ahead = rides[index]?.ahead else continue
    seat = seats[ahead] else continue
    proof chain_is_its_own(blocks, seats, next, is_rider, layout)

    // Blocks can't carry each other in a circle, so the one that would close it stays in its own
    // gap.
    if not linked.union(index, seat.block) { continue }
    last = ends.lasts[index]
    proof splice_keeps_chains(blocks, next, is_rider, layout, index, last, ahead)
    proof splice_keeps_order(blocks, next, is_rider, layout, index, last, ahead)
    spec after = spliced(layout, index, last, ahead)
    proof splice_keeps_nesting(seats, rides, is_rider, layout, after, index, ahead)
    proof splice_keeps_ends(blocks, ends, next, is_rider, layout, index, ahead)

    spec layout = after
    if next[ahead] is none { ends.replace(ahead, last) }
    next[last] = next[ahead]
    next[ahead] = blocks[index].ids[0]
    is_rider[index] = true
  }

  Chains { next, is_rider, layout: proof_only(layout) }
}

// A rider can land at the end of a chain. So this has each chain's last id, and that id's chain.
data Ends { lasts: List<Id>, chains: List<Size> }

fn Ends.replace(edit self, end: Id, last: Id) {
  proved require end < @chains.size and last < @chains.size and @chains[end] < @lasts.size
  claim @lasts == (old @lasts).with_item_at((old @chains)[end], last)
  claim @chains == (old @chains).with_item_at(last, (old @chains)[end])

  chain = @chains[end]
  @lasts[chain] = last
  @chains[last] = chain
}

// Lists the riders' indexes. The bound ones go first, so none of them closes a circle. Nor does
// another rider land between one of them and the rest of its group.
fn bound_first(rides: [Ride?]) -> List<Size> {
  claim not has_repeat(result) and every index in result { index < rides.size }
  claim every index, ride in rides { ride is none or result.has(index) }
  claim every at in 1..result.size {
    is_bound(result[at - 1], rides) or not is_bound(result[at], rides)
  }

  indexes = List.filled_by(rides.size, index => Size(index))
  bound = indexes.filter(index => rides[index]?.is_bound == true)
  bound + indexes.filter(index => rides[index]?.is_bound == false)
}

fn next_in_block(seat: Seat?, blocks: [Block]) -> Id? {
  proved require if seat is some(found) { found.block < blocks.size }

  Seat { block, index } = try seat
  blocks[block].ids.get(index + 1)
}

// The claims above are written in terms of these definitions, which are never compiled.

// Whether the blocks have ids and neighbors below the count, and no id is in them twice.
pub spec fn are_apart(blocks: [Block], id_count: Int) -> Bool {
  (every block in blocks {
    block.ids.size > 0
      and (every id in block.ids { id < id_count })
      and (if block.left is some(id) { id < id_count and block.right != id })
      and (if block.right is some(id) { id < id_count })
  })
    and every a, one in blocks {
      every b, other in blocks {
        every i, id in one.ids {
          every j, other_id in other.ids {
            if id == other_id { a == b and i == j }
          }
        }
      }
    }
}

pub spec fn are_seats(blocks: [Block], seats: [Seat?]) -> Bool {
  are_true_seats(blocks, seats) and every at, block in blocks {
    every index, id in block.ids {
      id < seats.size and seats[id] is some(seat) and seat.block == at and seat.index == index
    }
  }
}

spec fn are_true_seats(blocks: [Block], seats: [Seat?]) -> Bool {
  every id, found in seats {
    if found is some(seat) {
      seat.block < blocks.size and blocks[seat.block].ids.get(seat.index) == id
    }
  }
}

// For each id, the index of the block that its chain starts with, or -1 if it's in no block, and
// how many steps it is from that start.
pub spec data Layout { chains: List<Int>, steps: List<Int> }

pub spec fn Layout.chain(self, id: Int) -> Int { @chains.get(id) else -1 }

pub spec fn Layout.step(self, id: Int) -> Int { @steps.get(id) else -1 }

// Whether one chain has both ids, in this order.
pub spec fn Layout.precedes(self, first: Int, second: Int) -> Bool {
  @chain(first) >= 0 and @chain(first) == @chain(second) and @step(first) < @step(second)
}

// Whether the links lead from the first id of each block that isn't a rider through every id of its
// chain.
pub spec fn are_chains(blocks: [Block], next: [Id?], is_rider: [Bool], layout: Layout) -> Bool {
  is_rider.size == blocks.size
    and layout.chains.size == next.size
    and layout.steps.size == next.size
    and (every index, block in blocks {
      if not is_rider[index] {
        layout.chain(block.first()) == index and layout.step(block.first()) == 0
      }
    })
    and (every id, chain in layout.chains {
      chain == -1
        or (0 <= chain < blocks.size
          and not is_rider[chain]
          and 0 <= layout.step(id)
          and if next[id] is some(after) {
            layout.chain(after) == chain and layout.step(after) == layout.step(id) + 1
          })
    })
    and every a, chain in layout.chains {
      every b, other in layout.chains {
        if chain >= 0 and other == chain and a != b {
          layout.step(a) != layout.step(b)
            and (next[a] is not none or layout.step(b) < layout.step(a))
        }
      }
    }
}

// Whether the chains have just the blocks' ids, and each block's in its order.
pub spec fn holds_blocks(seats: [Seat?], layout: Layout) -> Bool {
  every a, found in seats {
    (layout.chain(a) >= 0) == (found is not none) and every b, other_found in seats {
      if found is some(seat) and other_found is some(other) and seat.block == other.block {
        layout.precedes(a, b) == (seat.index < other.index) and layout.chain(a) == layout.chain(b)
      }
    }
  }
}

pub spec fn block_of(id: Int, seats: [Seat?]) -> Int {
  if seats.get(id) is some(some(seat)) { seat.block } else { -1 }
}

// The id that a block lands just after, or -1.
pub spec fn ahead_of(index: Int, rides: [Ride?]) -> Int {
  if rides.get(index) is some(some(ride)) { ride.ahead } else { -1 }
}

pub spec fn is_bound(index: Int, rides: [Ride?]) -> Bool {
  rides.get(index) is some(some(ride)) and ride.is_bound
}

pub spec fn are_heights(heights: [Int], seats: [Seat?], rides: [Ride?]) -> Bool {
  heights.size == rides.size and every index, height in heights {
    ahead_of(index, rides) < seats.size
      and if is_bound(index, rides)
          and heights.get(block_of(ahead_of(index, rides), seats)) is some(above) {
            height < above
          }
  }
}

// Whether the block was spliced in if it lands in a block. It needn't be if it isn't bound, and
// that block is a rider, or is itself.
pub spec fn has_had_its_turn(index: Int, seats: [Seat?], rides: [Ride?], is_rider: [Bool]) -> Bool {
  host = block_of(ahead_of(index, rides), seats)
  host == -1
    or is_rider.get(index) == true
    or (not is_bound(index, rides) and (host == index or is_rider.get(host) == true))
}

// Whether each rider's ids come after the one that it lands after.
pub spec fn seats_riders(seats: [Seat?], rides: [Ride?], is_rider: [Bool], layout: Layout) -> Bool {
  every id in 0..seats.size {
    index = block_of(id, seats)
    if is_rider.get(index) == true { layout.precedes(ahead_of(index, rides), id) }
  }
}

// Whether all that's between two ids of a block, or between a rider and the id that it lands after,
// is riders that land there.
pub spec fn nests_blocks(seats: [Seat?], rides: [Ride?], is_rider: [Bool], layout: Layout) -> Bool {
  opaque

  every a in 0..seats.size {
    every id in 0..seats.size {
      every b in 0..seats.size {
        if layout.precedes(a, id)
            and layout.precedes(id, b)
            and is_tied(a, id, b, seats, rides, is_rider) {
          ahead = ahead_of(block_of(id, seats), rides)
          is_rider.get(block_of(id, seats)) == true and (ahead == a or layout.precedes(a, ahead))
        }
      }
    }
  }
}

pub spec fn is_tied(
  a: Int,
  id: Int,
  b: Int,
  seats: [Seat?],
  rides: [Ride?],
  is_rider: [Bool],
) -> Bool {
  index = block_of(b, seats)
  (block_of(a, seats) == index and block_of(id, seats) != index)
    or (is_rider.get(index) == true and ahead_of(index, rides) == a)
}
