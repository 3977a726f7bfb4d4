// Finds the items that one side put inside a block which the other side moved. The place that such
// an item was given goes along with that block.

import ./changes { Side }
import ./landmarks { gaps }
import ./nearest { nearest_after, nearest_before }
import ./numbering { Id, Listing }

// The nearest anchors to the left and the right of an item that isn't one.
pub data Neighbors { left: Id, right: Id }

// If `side` put an item between two which `other` moved together, those two are its hosts.
internal fn hosts_of(side: Side, other: Side) -> List<Neighbors?> {
  proved require are_comparable(side, other)
  claim are_hosts(result, side, other)

  other_gaps = gaps(other.list, anchors(other, side), other.list)
  own_anchors = anchors(side, other)
  lefts = nearest_before(side.list, own_anchors)
  rights = nearest_after(side.list, own_anchors)
  List.filled_by(own_anchors.size, id => {
    if own_anchors[id] { return none }
    (left, right) = (try lefts[id], try rights[id])
    is_one_block =
      other.has_placed(left) and other.has_placed(right) and other_gaps[left] == other_gaps[right]
    if is_one_block { Neighbors { left, right } } else { none }
  })
}

// Whether the item has hosts, and the other side doesn't have it between them as well.
internal fn is_swept_away(id: Id, hosts: [Neighbors?], other: Listing) -> Bool {
  proved require id < hosts.size and hosts.size == other.indexes.size
  proved require if hosts[id] is some(pair) { other.holds(pair.left) and other.holds(pair.right) }
  claim result == is_swept(id, hosts, other)

  hosts[id] is some(pair) and not other.has_between(pair.left, id, pair.right)
}

// Marks the side's anchors, which are the survivors that it didn't move or add.
internal fn anchors(side: Side, other: Side) -> List<Bool> {
  proved require side.changes.size == other.changes.size
  claim result.size == side.changes.size
  claim every id, mark in result { mark == is_anchor(id, side, other) }

  List.filled_by(side.changes.size, id => {
    side.changes[id] == :kept and other.changes[id] != :dropped
  })
}

// The claims above are written in terms of these definitions, which are never compiled.

pub spec fn are_comparable(side: Side, other: Side) -> Bool {
  count = side.changes.size
  other.changes.size == count
    and side.list.indexes.size == count
    and other.list.indexes.size == count
    and every id in 0..count {
      if is_anchor(id, side, other) or is_anchor(id, other, side) {
        side.list.holds(id)
          and other.list.holds(id)
          and side.changes[id] is :kept | :moved
          and other.changes[id] is :kept | :moved
      }
    }
}

pub spec fn is_anchor(id: Int, side: Side, other: Side) -> Bool {
  side.changes.get(id) == :kept and other.changes.get(id) != :dropped
}

pub spec fn keeps_nothing_between(a: Int, b: Int, side: Side, other: Side) -> Bool {
  every id in 0..side.changes.size {
    not (is_anchor(id, side, other) and side.list.is_between(a, id, b))
  }
}

pub spec fn is_sent_into(left: Int, id: Int, right: Int, side: Side, other: Side) -> Bool {
  is_anchor(left, side, other)
    and is_anchor(right, side, other)
    and side.list.precedes(left, id)
    and side.list.precedes(id, right)
    and keeps_nothing_between(left, right, side, other)
    and not is_anchor(left, other, side)
    and not is_anchor(right, other, side)
    and keeps_nothing_between(left, right, other, side)
}

pub spec fn are_hosts(hosts: [Neighbors?], side: Side, other: Side) -> Bool {
  hosts.size == side.changes.size and every id, found in hosts {
    (if found is some(pair) { is_sent_into(pair.left, id, pair.right, side, other) })
      and every left in 0..hosts.size {
        every right in 0..hosts.size {
          if is_sent_into(left, id, right, side, other) {
            found is some(pair) and pair.left == left and pair.right == right
          }
        }
      }
  }
}

pub spec fn is_swept(id: Int, hosts: [Neighbors?], other: Listing) -> Bool {
  hosts.get(id) is some(some(pair)) and not other.is_between(pair.left, id, pair.right)
}

// The items of one block have the same hosts.
pub proof fn same_hosts(hosts: [Neighbors?], side: Side, other: Side, a: Int, b: Int) {
  require are_comparable(side, other), are_hosts(hosts, side, other)
  require side.list.holds(a), side.list.holds(b), keeps_nothing_between(a, b, side, other)
  require not is_anchor(a, side, other), not is_anchor(b, side, other)
  claim hosts[a] == hosts[b]
}
