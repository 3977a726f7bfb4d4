// Links each block's ids into a list, and splices each rider into the block that it lands in. A
// block and all that it carries make a chain.

part proofs/chains

import graph { UnionFind }
import ./blocks { Block }
import ./carrying { Ride }
import ./numbering { Id }

pub data Chains { next: List<Id?>, is_rider: List<Bool>, layout: ProofOnly<Layout> }

// Which block an item is in, and its index there.
pub data Seat { block: Size, index: Size }

internal fn seats_of(blocks: [Block], id_count: Size) -> List<Seat?> {
  proved require are_apart(blocks, id_count)
  claim result.size == id_count and are_seats(blocks, result)

  var seats = List<Seat?>.filled(id_count, none)
  for block_index, block in blocks {
    for index, id in block.ids { seats[id] = Seat { block: block_index, index } }
  }

  seats
}

internal fn link(blocks: [Block], seats: [Seat?], rides: [Ride?]) -> Chains {
  proved require are_apart(blocks, seats.size) and are_seats(blocks, seats)
  proved require seats.size < 1 << 32
  claim result.next.size == seats.size
  claim are_chains(blocks, result.next, result.is_rider, result.layout)
  claim holds_blocks(seats, result.layout)
  claim seats_riders(blocks, seats, result.is_rider, result.layout)
  claim nests_blocks(blocks, seats, result.is_rider, result.layout)

  var next = seats.map(seat => next_in_block(seat, blocks))
  var is_rider = List.filled(blocks.size, false), linked = UnionFind.new()
  spec var layout = unspliced(seats)

  // A rider can land at the end of a chain. So these keep each chain's last id, and its chain.
  var lasts = blocks.map(block => block.ids[block.ids.size - 1])
  var ended = seats.map(seat => seat?.block else 0)
  proof starts_unspliced(blocks, seats, next, is_rider)

  // A UnionFind has room for 2^32 blocks, and there are no more of them than ids.
  proof pigeonhole_in_range(blocks, block => block.first(), 0, seats.size)

  // The bound riders go first, so none of them closes a circle. Nor does another rider land between
  // one of them and the rest of its group.
  indexes = List.filled_by(rides.size, index => index)
  bound = indexes.filter(index => rides[index]?.is_bound == true)
  for index in bound + indexes.filter(index => rides[index]?.is_bound == false) {
    invariant next.size == seats.size and are_chains(blocks, next, is_rider, layout)
    invariant holds_blocks(seats, layout)
    invariant seats_riders(blocks, seats, is_rider, layout)

    // A rider goes in with its whole chain, so blocks nest and never overlap.
    invariant nests_blocks(blocks, seats, is_rider, layout)
    invariant are_sets_of(linked, blocks, layout)

    ahead = rides[index]?.ahead else continue
    seat = seats[ahead] else continue

    // Blocks can't carry each other in a circle, so the one that would close it stays in its own
    // gap.
    if not linked.union(index, seat.block) { continue }
    last = lasts[index]
    spec layout = spliced(layout, index, last, ahead)
    if next[ahead] is none {
      lasts[ended[ahead]] = last
      ended[last] = ended[ahead]
    }

    next[last] = next[ahead]
    next[ahead] = blocks[index].ids[0]
    is_rider[index] = true
  }

  Chains { next, is_rider, layout: proof_only(layout) }
}

fn next_in_block(seat: Seat?, blocks: [Block]) -> Id? {
  proved require if seat is some(found) { found.block < blocks.size }

  Seat { block, index } = try seat
  blocks[block].ids.get(index + 1)
}

// The claims above are written in terms of these definitions, which are never compiled.

// Whether the blocks have ids and neighbors below the count, and no id is in them twice.
pub spec fn are_apart(blocks: [Block], id_count: Int) -> Bool {
  (every block in blocks {
    block.ids.size > 0
      and (every id in block.ids { id < id_count })
      and (if block.left is some(id) { id < id_count and block.right != id })
      and (if block.right is some(id) { id < id_count })
  })
    and every a, one in blocks {
      every b, other in blocks {
        every i, id in one.ids {
          every j, other_id in other.ids {
            if id == other_id { a == b and i == j }
          }
        }
      }
    }
}

pub spec fn are_seats(blocks: [Block], seats: [Seat?]) -> Bool {
  are_true_seats(blocks, seats) and every at, block in blocks {
    every index, id in block.ids {
      id < seats.size and seats[id] is some(seat) and seat.block == at and seat.index == index
    }
  }
}

spec fn are_true_seats(blocks: [Block], seats: [Seat?]) -> Bool {
  every id, found in seats {
    if found is some(seat) {
      seat.block < blocks.size and blocks[seat.block].ids.get(seat.index) == id
    }
  }
}

// For each id, the index of the block that its chain starts with, or -1 if it's in no block, and
// how many steps it is from that start.
pub spec data Layout { chains: List<Int>, steps: List<Int> }

pub spec fn Layout.chain(self, id: Int) -> Int { @chains.get(id) else -1 }

pub spec fn Layout.step(self, id: Int) -> Int { @steps.get(id) else -1 }

// Whether one chain has both ids, in this order.
pub spec fn Layout.precedes(self, first: Int, second: Int) -> Bool {
  @chain(first) >= 0 and @chain(first) == @chain(second) and @step(first) < @step(second)
}

// Whether the links lead from the first id of each block that isn't a rider to its last, by way of
// every id of its chain.
pub spec fn are_chains(blocks: [Block], next: [Id?], is_rider: [Bool], layout: Layout) -> Bool {
  is_rider.size == blocks.size
    and layout.chains.size == next.size
    and layout.steps.size == next.size
    and (every index, block in blocks {
      if not is_rider[index] {
        layout.chain(block.first()) == index
          and layout.chain(block.last()) == index
          and layout.step(block.first()) == 0
      }
    })
    and (every id, chain in layout.chains {
      chain == -1
        or (0 <= chain < blocks.size
          and not is_rider[chain]
          and 0 <= layout.step(id) <= layout.step(blocks[chain].last())
          and if next[id] is some(after) {
            layout.chain(after) == chain and layout.step(after) == layout.step(id) + 1
          } else {
            id == blocks[chain].last()
          })
    })
    and every a, chain in layout.chains {
      every b, other in layout.chains {
        if chain >= 0 and other == chain and layout.step(a) == layout.step(b) { a == b }
      }
    }
}

// Whether the chains have just the blocks' ids, and each block's in its order.
pub spec fn holds_blocks(seats: [Seat?], layout: Layout) -> Bool {
  every a, found in seats {
    (layout.chain(a) >= 0) == (found is not none) and every b, other_found in seats {
      if found is some(seat) and other_found is some(other) and seat.block == other.block {
        layout.precedes(a, b) == (seat.index < other.index) and layout.chain(a) == layout.chain(b)
      }
    }
  }
}

pub spec fn block_of(id: Int, seats: [Seat?]) -> Int {
  if seats.get(id) is some(some(seat)) { seat.block } else { -1 }
}

// Whether the chains have the id between the other two, whichever of those comes first.
pub spec fn Layout.is_between(self, a: Int, id: Int, b: Int) -> Bool {
  (@precedes(a, id) and @precedes(id, b)) or (@precedes(b, id) and @precedes(id, a))
}

// Whether each rider's neighbors are in one block, and its ids are between them.
pub spec fn seats_riders(
  blocks: [Block],
  seats: [Seat?],
  is_rider: [Bool],
  layout: Layout,
) -> Bool {
  every id in 0..seats.size {
    index = block_of(id, seats)
    if is_rider.get(index) == true and blocks.get(index) is some(block) {
      block.left is some(left)
        and block.right is some(right)
        and block_of(left, seats) == block_of(right, seats)
        and layout.is_between(left, id, right)
    }
  }
}

// Whether all that's between two ids of a block is riders, each of them whole, and each riding on
// that block or on another that's between the two.
pub spec fn nests_blocks(
  blocks: [Block],
  seats: [Seat?],
  is_rider: [Bool],
  layout: Layout,
) -> Bool {
  every a in 0..seats.size {
    every b in 0..seats.size {
      every id in 0..seats.size {
        if is_inside(a, id, b, seats, layout) {
          is_rider.get(block_of(id, seats)) == true
            and blocks.get(block_of(id, seats))?.left is some(left)
            and (block_of(left, seats) == block_of(a, seats)
              or is_inside(a, left, b, seats, layout))
            and every other in 0..seats.size {
              if block_of(other, seats) == block_of(id, seats) {
                is_inside(a, other, b, seats, layout)
              }
            }
        }
      }
    }
  }
}

// Whether the id is between two of another block's.
pub spec fn is_inside(a: Int, id: Int, b: Int, seats: [Seat?], layout: Layout) -> Bool {
  block_of(a, seats) == block_of(b, seats)
    and block_of(a, seats) != block_of(id, seats)
    and layout.precedes(a, id)
    and layout.precedes(id, b)
}
