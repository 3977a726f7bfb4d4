// Why the keys that are in order are those of the items that have a match.

part of nesting

proof fn in_order_has_match(
  side: Side,
  other: Side,
  hosts: [Neighbors?],
  shared: [Id],
  keys: [(Size, Size)],
  index: Int,
) {
  require are_comparable(side, other), are_hosts(hosts, side, other)
  require keys.size == shared.size, 0 <= index < shared.size
  require every at, id in shared {
    hosts.get(id) is some(some(pair))
      and other.list.is_between(pair.left, id, pair.right)
      and side.list.indexes.get(pair.left) is some(some(start))
      and keys[at].0 == start
      and other.list.indexes[id] == keys[at].1
  }

  require every id, found in hosts {
    if found is some(pair) and other.list.is_between(pair.left, id, pair.right) { shared.has(id) }
  }

  require every second in 0..shared.size {
    every first in 0..second { side.list.precedes(shared[first], shared[second]) }
  }

  claim has_match(shared[index], hosts, side, other)
    == (is_above_earlier(index, keys) and is_below_later(index, keys))

  id = shared[index]
  pair = hosts[id] else return
  prove every at, each in shared {
    if side.list.is_between(pair.left, each, pair.right) {
      hosts[each] == pair
    } else if at < index {
      keys[at].0 < keys[index].0
    } else {
      keys[at].0 > keys[index].0
    }
  }
}

// Both sides placed a nested item.
pub proof fn nested_is_shared(sides: Sides, nesting: Nesting) {
  require is_nesting(nesting, sides)
  claim every id in 0..sides.base.indexes.size {
    if nesting.ours.is_nested[id] or nesting.theirs.is_nested[id] {
      sides.ours.changes[id] is :moved | :added and sides.theirs.changes[id] is :moved | :added
    }
  }
}
