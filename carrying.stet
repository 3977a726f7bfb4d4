// Finds the blocks that go along with their neighbors, because the other side has both of those in
// one group. Such a block is a rider.

import ./agreement { Placer, are_placers }
import ./blocks { Block, groups_of }
import ./changes { Sides }
import ./landmarks { Gap }
import ./nesting { Nesting }
import ./numbering { Id, Listing }
import ./pins { Pins }
import ./sweeping { Neighbors }

// A rider lands just after `ahead`. It's bound if its group has an item that's in the other side's
// group too. Then it has to go, or it would be parted from that item.
pub data Ride { ahead: Id, is_bound: Bool }

internal fn find_rides(
  sides: Sides,
  nesting: Nesting,
  placers: [Placer],
  pins: Pins,
  their_view: [Placer],
  blocks: [Block],
) -> List<Ride?> {
  proved require are_placers(sides, placers) and their_view.size == placers.size
  claim result.size == blocks.size

  our_groups = groups_of(sides.ours, :ours, placers, nesting.ours.is_nested)
  their_groups = groups_of(sides.theirs, :theirs, their_view, nesting.theirs.is_nested)
  blocks.map(block => {
    (left, id, right) = (try block.left, block.ids[0], try block.right)
    if placers[id] == :ours {
      if our_groups[left] is none and our_groups[right] is none {
        return free_ride(left, right, their_groups, sides.theirs.list)
      }

      // Their group may be split between the hosts, and then only a visitor takes the block there.
      hosts = try nesting.ours.hosts[id]
      if their_groups[hosts.left] != their_groups[hosts.right]
          and not pins.has_visitor[hosts.left] {
        return none
      }

      bound_ride(left, hosts, our_groups, sides.theirs.list)
    } else {
      if their_groups[left] is none and their_groups[right] is none {
        if pins.hold(left, block.ids, right) { return none }
        return free_ride(left, right, our_groups, sides.ours.list)
      }

      // In a circle, it's theirs that stays.
      hosts = try nesting.theirs.hosts[id]
      if nesting.circles.is_member[hosts.left] { return none }
      bound_ride(left, hosts, their_groups, sides.ours.list)
    }
  })
}

fn free_ride(left: Id, right: Id, other_groups: [Gap?], other: Listing) -> Ride? {
  if other_groups[left] is none or other_groups[left] != other_groups[right] { return none }
  Ride { ahead: first_of(left, right, other), is_bound: false }
}

// The group's first block lands where the whole group would, and each later one follows the item
// that it came after.
fn bound_ride(left: Id, hosts: Neighbors, own_groups: [Gap?], other: Listing) -> Ride {
  ahead = if own_groups[left] is none { first_of(hosts.left, hosts.right, other) } else { left }
  Ride { ahead, is_bound: true }
}

fn first_of(a: Id, b: Id, list: Listing) -> Id {
  proved require list.holds(a) and list.holds(b)

  if list.index(a) < list.index(b) { a } else { b }
}
