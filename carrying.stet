// Finds the pieces that should go along with their neighbors, because the other side has both of
// those in one block. Such a piece is a rider. It does go along, unless that would close a circle.

import ./blocks { blocks_of }
import ./context { Context, opposite }
import ./landmarks { Gap }
import ./nesting { nested_is_shared }
import ./numbering { Id, Listing }
import ./pieces { Piece, are_pieces }
import ./sweeping { Neighbors }

// A rider lands just after `ahead`. It's bound if its block has an item that's in the other side's
// block too. Then it has to go, or it would be parted from that item.
pub data Ride { ahead: Id, is_bound: Bool }

internal fn find_rides(context: Context, pieces: [Piece]) -> List<Ride?> {
  proved require context.is_valid() and context.has_our_blocks()
  proved require are_pieces(context.sides, context.placers, context.their_view, pieces)
  claim result.size == pieces.size
  claim every index, piece in pieces { is_ride(result[index], piece, context) }

  Context { sides, nesting, placers, pins, our_blocks, their_view } = context
  proof nested_is_shared(sides, nesting)
  their_blocks = blocks_of(sides.theirs, :theirs, their_view, nesting.theirs.is_nested)
  pieces.map(piece => {
    (left, id, right) = (try piece.left, piece.ids[0], try piece.right)
    if placers[id] == :ours {
      if our_blocks[left] is none and our_blocks[right] is none {
        return free_ride(left, right, their_blocks, sides.theirs.list)
      }

      // Their block may be split between the hosts, and then only a visitor takes the piece there.
      hosts = try nesting.ours.hosts[id]
      if their_blocks[hosts.left] != their_blocks[hosts.right]
          and not pins.has_visitor[hosts.left] {
        return none
      }

      bound_ride(left, hosts, our_blocks, sides.theirs.list)
    } else {
      if their_blocks[left] is none and their_blocks[right] is none {
        if pins.hold(left, piece.ids, right) { return none }
        return free_ride(left, right, our_blocks, sides.ours.list)
      }

      // In a circle, it's theirs that stays.
      hosts = try nesting.theirs.hosts[id]
      if nesting.circles.is_member[hosts.left] { return none }
      bound_ride(left, hosts, their_blocks, sides.ours.list)
    }
  })
}

fn free_ride(left: Id, right: Id, other_blocks: [Gap?], other: Listing) -> Ride? {
  proved require left < other_blocks.size and right < other_blocks.size
  proved require every id, block in other_blocks { block is none or other.holds(id) }

  if other_blocks[left] is none or other_blocks[left] != other_blocks[right] { return none }
  Ride { ahead: first_of(left, right, other), is_bound: false }
}

// The block's first piece lands where the whole block would, and each later one follows the item
// that it came after.
fn bound_ride(left: Id, hosts: Neighbors, own_blocks: [Gap?], other: Listing) -> Ride {
  proved require left < own_blocks.size and other.holds(hosts.left) and other.holds(hosts.right)

  ahead = if own_blocks[left] is none { first_of(hosts.left, hosts.right, other) } else { left }
  Ride { ahead, is_bound: true }
}

fn first_of(a: Id, b: Id, list: Listing) -> Id {
  proved require list.holds(a) and list.holds(b)

  if list.index(a) < list.index(b) { a } else { b }
}

// The claims above are written in terms of this definition, which is never compiled.

pub spec fn is_ride(ride: Ride?, piece: Piece, context: Context) -> Bool {
  own = piece.owner(context.placers)
  other = opposite(own)
  left = piece.left else return ride is none
  right = piece.right else return ride is none
  if not context.stance(own).has_chosen(left) and not context.stance(own).has_chosen(right) {
    is_held = own == :theirs and context.pins.holds(left, piece.ids, right)
    if is_held or not context.stance(other).are_together(left, right) { return ride is none }
    ride is some(found) and not found.is_bound and found.ahead == context.first(other, left, right)
  } else if context.hosts(own, piece.first()) is some(pair) and context.goes(own, piece.first()) {
    ahead = if context.stance(own).has_chosen(left) {
      left
    } else {
      context.first(other, pair.left, pair.right)
    }

    ride is some(found) and found.is_bound and found.ahead == ahead
  } else {
    ride is none
  }
}
