// Finds the items that one side put inside a block which the other side moved, and that the other
// side has in the same place there. Such an item is nested.

import ./changes { Side, Sides }
import ./circles { Circles, find_circles }
import ./ordering { in_order }
import ./sweeping { Neighbors, hosts_of }

// What one side put inside the other side's blocks.
pub data Guests { hosts: List<Neighbors?>, is_nested: List<Bool> }

// A block that was sent inside another is in a circle if its left neighbor is a member of one.
pub data Nesting { ours: Guests, theirs: Guests, circles: Circles }

internal fn find_nesting(sides: Sides) -> Nesting {
  our_hosts = hosts_of(sides.ours, sides.theirs)
  their_hosts = hosts_of(sides.theirs, sides.ours)
  circles = find_circles(List.filled_by(our_hosts.size, id => {
    (our_hosts[id] else their_hosts[id])?.left
  }))

  our_matches = matches(sides.ours, sides.theirs, our_hosts)
  their_matches = matches(sides.theirs, sides.ours, their_hosts)
  Nesting {
    ours: guests(our_hosts, our_matches, their_matches, circles),
    theirs: guests(their_hosts, their_matches, our_matches, circles),
    circles,
  }
}

// One of the blocks in a circle can't go along with its neighbors. So an item there has to be
// matched whichever block that is.
fn guests(
  take hosts: List<Neighbors?>,
  is_matched: [Bool],
  is_matched_back: [Bool],
  circles: Circles,
) -> Guests {
  is_nested = List.filled_by(hosts.size, id => {
    pair = hosts[id] else return false
    is_matched[id] and (not circles.is_member[pair.left] or is_matched_back[id])
  })

  Guests { hosts, is_nested }
}

// Marks each item that `other` has between its hosts too, and on the same side of everything else
// that both have there.
fn matches(side: Side, other: Side, hosts: [Neighbors?]) -> List<Bool> {
  shared = side.list.select(List.filled_by(hosts.size, id => {
    hosts[id] is some(pair) and other.list.has_between(pair.left, id, pair.right)
  }))

  // These go up from one block to the next, so only the items of one block can be out of order.
  keys = shared.map(id => (side.list.index((hosts[id] else never).left), other.list.index(id)))
  is_in_order = in_order(keys)
  var marks = List.filled(hosts.size, false)
  for index, id in shared { marks[id] = is_in_order[index] }
  marks
}
