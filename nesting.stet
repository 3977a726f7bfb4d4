// Finds the items that one side put inside a block which the other side moved, and that the other
// side has in the same place there. Such an item is nested.

part proofs/nesting

import ./changes { Side, Sides }
import ./circles { Circles, are_circles, find_circles }
import ./numbering { Id }
import ./ordering { in_order, is_above_earlier, is_below_later }
import ./sweeping { Neighbors, are_comparable, are_hosts, hosts_of }

// What one side put inside the other side's blocks.
pub data Guests { hosts: List<Neighbors?>, is_nested: List<Bool> }

// A block that was sent inside another is in a circle if its left neighbor is a member of one.
pub data Nesting { ours: Guests, theirs: Guests, circles: Circles }

internal fn find_nesting(sides: Sides) -> Nesting {
  claim is_nesting(result, sides)

  our_hosts = hosts_of(sides.ours, sides.theirs)
  their_hosts = hosts_of(sides.theirs, sides.ours)
  circles = find_circles(List.filled_by(our_hosts.size, id => {
    (our_hosts[id] else their_hosts[id])?.left
  }))

  our_matches = matches(sides.ours, sides.theirs, our_hosts)
  their_matches = matches(sides.theirs, sides.ours, their_hosts)
  Nesting {
    ours: guests(our_hosts, our_matches, their_matches, circles),
    theirs: guests(their_hosts, their_matches, our_matches, circles),
    circles,
  }
}

// One of the blocks in a circle can't go along with its neighbors. So an item there has to be
// matched from both sides, and then it doesn't matter which block that is.
fn guests(
  take hosts: List<Neighbors?>,
  is_matched: [Bool],
  is_matched_back: [Bool],
  circles: Circles,
) -> Guests {
  proved require is_matched.size == hosts.size and is_matched_back.size == hosts.size
  proved require every found in hosts {
    if found is some(pair) { pair.left < circles.is_member.size }
  }

  is_nested = List.filled_by(hosts.size, id => {
    pair = hosts[id] else return false
    is_matched[id] and (not circles.is_member[pair.left] or is_matched_back[id])
  })

  Guests { hosts, is_nested }
}

// Marks each item that `other` has between its hosts too, and on the same side of everything else
// that both have there.
fn matches(side: Side, other: Side, hosts: [Neighbors?]) -> List<Bool> {
  proved require are_comparable(side, other) and are_hosts(hosts, side, other)
  claim result.size == hosts.size
  claim every id, mark in result { mark == has_match(id, hosts, side, other) }

  is_shared = List.filled_by(hosts.size, id => {
    hosts[id] is some(pair) and other.list.has_between(pair.left, id, pair.right)
  })

  shared = side.list.select(is_shared)
  prove every id in shared {
    hosts[id] is some(pair) and other.list.is_between(pair.left, id, pair.right)
  }

  // These go up from one block to the next, so only the items of one block can be out of order.
  keys = shared.map(id => (side.list.index(left_host(id, hosts)), other.list.index(id)))
  prove every at, id in shared {
    hosts[id] is some(pair)
      and side.list.indexes[pair.left] == keys[at].0
      and other.list.indexes[id] == keys[at].1
  }

  is_in_order = in_order(keys)
  prove every index, id in shared { is_in_order[index] == has_match(id, hosts, side, other) } by {
    in_order_has_match(side, other, hosts, shared, keys, index)
  }

  var marks = List.filled(hosts.size, false)
  for index, id in shared {
    invariant marks.size == hosts.size and every each, mark in marks {
      mark == (shared[..index].has(each) and has_match(each, hosts, side, other))
    }

    marks[id] = is_in_order[index]
  }

  marks
}

fn left_host(id: Id, hosts: [Neighbors?]) -> Id {
  proved require id < hosts.size and hosts[id] is not none

  (hosts[id] else never).left
}

// The claims above are written in terms of these definitions, which are never compiled.

pub spec fn is_nesting(nesting: Nesting, sides: Sides) -> Bool {
  Nesting { ours, theirs, circles } = nesting
  are_hosts(ours.hosts, sides.ours, sides.theirs)
    and are_hosts(theirs.hosts, sides.theirs, sides.ours)
    and circles.outers.size == ours.hosts.size
    and are_circles(circles)
    and (every id, outer in circles.outers {
      outer == (ours.hosts[id] else theirs.hosts[id])?.left
    })
    and are_nested(ours, theirs, circles, sides.ours, sides.theirs)
    and are_nested(theirs, ours, circles, sides.theirs, sides.ours)
}

pub spec fn are_nested(
  own: Guests,
  back: Guests,
  circles: Circles,
  side: Side,
  other: Side,
) -> Bool {
  own.is_nested.size == own.hosts.size and every id, mark in own.is_nested {
    mark
      == (own.hosts[id] is some(pair)
        and has_match(id, own.hosts, side, other)
        and (circles.is_member.get(pair.left) != true or has_match(id, back.hosts, other, side)))
  }
}

pub spec fn has_match(id: Int, hosts: [Neighbors?], side: Side, other: Side) -> Bool {
  hosts.get(id) is some(some(pair))
    and other.list.is_between(pair.left, id, pair.right)
    and agrees_between(pair.left, id, pair.right, side, other)
}

// Whether the id is on the same side of everything that both lists have between these two.
pub spec fn agrees_between(left: Int, id: Int, right: Int, side: Side, other: Side) -> Bool {
  opaque

  every each in 0..side.changes.size {
    if side.list.is_between(left, each, right) and other.list.is_between(left, each, right) {
      side.list.precedes(id, each) == other.list.precedes(id, each)
    }
  }
}
