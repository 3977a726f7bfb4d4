// Combines two lists into one that keeps the order of each.

import ./numbering { Id, Listing, has_repeat, keeps_order }

// Where the next id of either list could come next, the one with the lower rank does. The lists
// must agree on the order of the ids that they share.
internal fn interleave<Rank: Ordered + Plain>(
  one: Listing,
  other: Listing,
  ranks: [Rank],
) -> Listing {
  proved require one.indexes.size == ranks.size and other.indexes.size == ranks.size
  proved require agree(one, other)
  claim result.indexes.size == ranks.size
  claim every id in 0..ranks.size { result.holds(id) == (one.holds(id) or other.holds(id)) }
  claim keeps_order(result, one) and keeps_order(result, other)

  var ids = List<Id>(), in_one: Size = 0, in_other: Size = 0
  while in_one < one.ids.size or in_other < other.ids.size {
    invariant has_start_of(ids, one, in_one) and has_start_of(ids, other, in_other)
    invariant not has_repeat(ids) and every id in ids { one.holds(id) or other.holds(id) }
    decreases one.ids.size - in_one + other.ids.size - in_other

    (a, b) = (one.ids.get(in_one), other.ids.get(in_other))
    next = if a is some(x) and b is some(y) {
      // An id that both lists have waits until it's next in both.
      if other.has(x) or (not one.has(y) and ranks[y] < ranks[x]) { y } else { x }
    } else {
      a else b else never
    }

    ids.push(next)
    if a == next { in_one += 1 }
    if b == next { in_other += 1 }
  }

  Listing.of(ids, ranks.size)
}

// The claims above are written in terms of these definitions, which are never compiled.

// Whether the ids that both lists have are in the same order.
pub spec fn agree(one: Listing, other: Listing) -> Bool {
  every a in 0..one.indexes.size {
    every b in 0..one.indexes.size { not (one.precedes(a, b) and other.precedes(b, a)) }
  }
}

// Whether `ids` has just the first `count` of the list's ids, and in its order.
spec fn has_start_of(ids: [Id], list: Listing, count: Int) -> Bool {
  count <= list.ids.size
    and (every id, place in list.indexes {
      if place is some(index) { ids.has(id) == (index < count) }
    })
    and every second in 0..ids.size {
      every first in 0..second { not list.precedes(ids[second], ids[first]) }
    }
}
