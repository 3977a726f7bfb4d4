// Finds the blocks that go along with their neighbors, because the other side has both of those in
// one group. Such a block is a rider.

import ./agreement { Placer, are_placers }
import ./blocks { Block, groups_of }
import ./changes { Sides }
import ./landmarks { Gap }
import ./numbering { Id, Listing }

// For each block that's a rider, this gives the item that it lands just after.
internal fn find_rides(
  sides: Sides,
  placers: [Placer],
  their_view: [Placer],
  blocks: [Block],
) -> List<Id?> {
  proved require are_placers(sides, placers) and their_view.size == placers.size
  claim result.size == blocks.size

  our_groups = groups_of(sides.ours, :ours, placers)
  their_groups = groups_of(sides.theirs, :theirs, their_view)
  blocks.map(block => {
    if placers[block.ids[0]] == :ours {
      ride_of(block, our_groups, their_groups, sides.theirs.list)
    } else {
      ride_of(block, their_groups, our_groups, sides.ours.list)
    }
  })
}

fn ride_of(block: Block, own_groups: [Gap?], other_groups: [Gap?], other: Listing) -> Id? {
  left = try block.left
  right = try block.right
  if own_groups[left] is not none or own_groups[right] is not none { return none }
  first_of_group(left, right, other_groups, other)
}

// If the two are in one group, this gives whichever comes first there.
fn first_of_group(a: Id, b: Id, groups: [Gap?], list: Listing) -> Id? {
  if groups[a] is none or groups[a] != groups[b] { return none }
  if list.index(a) < list.index(b) { a } else { b }
}
