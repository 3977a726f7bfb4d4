// Keeps the items that are placed afresh in the orders that were chosen for them.

import ./interleaving { agree, interleave }
import ./nearest { is_first_mark }
import ./numbering { Id, Listing }
import ./spots { Spot }

// The items that are placed afresh from our list, those from theirs, and those that go back, which
// may be in one of the first two as well. An item must precede all that follow it in any queue.
pub data Queues { ours: Listing, theirs: Listing, back: Listing }

// Gives each item the earlier spot of any that it must precede, until none changes. The items that
// go along with their neighbors take no part.
internal fn Queues.advanced(self, take spots: List<Spot>, goes_along: [Bool]) -> List<Spot> {
  proved require @are_valid(spots.size) and goes_along.size == spots.size
  claim is_within(result, old spots) and @allow(result, goes_along)
  claim every id, mark in goes_along {
    if mark { result[id] == (old spots)[id] }
  }

  // No item goes earlier than it has to.
  claim every other: List<Int> {
    if is_within(other, old spots) and @allow(other, goes_along) { is_within(other, result) }
  }

  // A spot can only pass from one side to the other through the items that go back. One pass orders
  // all of those, and a side's queue agrees with that order, so its second pass leaves them alone.
  advance(edit spots, @ours, goes_along)
  advance(edit spots, @theirs, goes_along)
  advance(edit spots, @back, goes_along)
  advance(edit spots, @ours, goes_along)
  advance(edit spots, @theirs, goes_along)
  spots
}

fn advance(edit spots: List<Spot>, queue: Listing, goes_along: [Bool]) {
  proved require queue.indexes.size == spots.size and goes_along.size == spots.size
  claim is_within(spots, old spots) and allows(queue, spots, goes_along)
  claim every id, spot in spots {
    spot == (old spots)[id] or is_taken(spot, id, queue, old spots, goes_along)
  }

  var next: Id? = none
  for at, id in reverse queue.ids {
    invariant is_first_mark(next, at, queue, goes_along.map(mark => not mark))
    invariant every a in queue.ids[at..] {
      every b in queue.ids[at..] {
        if queue.precedes(a, b) and not goes_along[a] and not goes_along[b] { spots[a] <= spots[b] }
      }
    }

    if goes_along[id] { continue }
    if next is some(later) { spots[id] = min(spots[id], spots[later]) }
    next = id
  }
}

// Lists the items by spot. At one spot, each follows those that must precede it, and where that
// leaves a choice, ours goes first, then theirs, and then the base's.
internal fn Queues.in_turn(self, spots: [Spot]) -> Listing {
  proved require @are_valid(spots.size)
  claim result.indexes.size == spots.size
  claim every id in 0..spots.size { result.holds(id) == @holds(id) }
  claim every a in 0..spots.size {
    every b in 0..spots.size {
      if @must_precede(a, b) and spots[a] <= spots[b] { result.precedes(a, b) }
    }
  }

  ranks = List.filled_by(spots.size, id => {
    (spots[id], if @ours.has(id) { 0 } else if @theirs.has(id) { 1 } else { 2 })
  })

  // Ours are never held up by an item that's only in their queue, so they can be ordered first.
  ours_and_back = interleave(by_spot(@ours, spots), by_spot(@back, spots), ranks)
  interleave(ours_and_back, by_spot(@theirs, spots), ranks)
}

fn by_spot(queue: Listing, spots: [Spot]) -> Listing {
  proved require queue.indexes.size == spots.size
  claim result.indexes.size == spots.size
  claim every id in 0..spots.size { result.holds(id) == queue.holds(id) }
  claim every a in queue.ids {
    every b in queue.ids {
      result.precedes(a, b)
        == (spots[a] < spots[b] or (spots[a] == spots[b] and queue.precedes(a, b)))
    }
  }

  Listing.of(queue.ids.sorted_by(id => (spots[id], queue.index(id))), spots.size)
}

// The claims above are written in terms of these definitions, which are never compiled.

pub spec fn Queues.are_valid(self, id_count: Int) -> Bool {
  @ours.indexes.size == id_count
    and @theirs.indexes.size == id_count
    and @back.indexes.size == id_count
    and (every id in 0..id_count { not (@ours.holds(id) and @theirs.holds(id)) })
    and agree(@ours, @back)
    and agree(@theirs, @back)
}

pub spec fn Queues.holds(self, id: Int) -> Bool {
  @ours.holds(id) or @theirs.holds(id) or @back.holds(id)
}

pub spec fn Queues.must_precede(self, a: Int, b: Int) -> Bool {
  @ours.precedes(a, b) or @theirs.precedes(a, b) or @back.precedes(a, b)
}

// Whether no item has a later spot than one that it must precede, unless one of them goes along.
pub spec fn Queues.allow(self, spots: [Int], goes_along: [Bool]) -> Bool {
  allows(@ours, spots, goes_along)
    and allows(@theirs, spots, goes_along)
    and allows(@back, spots, goes_along)
}

pub spec fn allows(queue: Listing, spots: [Int], goes_along: [Bool]) -> Bool {
  spots.size == goes_along.size and every a in 0..spots.size {
    every b in 0..spots.size {
      if queue.precedes(a, b) and not goes_along[a] and not goes_along[b] { spots[a] <= spots[b] }
    }
  }
}

// Whether no item's spot is later than its limit.
pub spec fn is_within(spots: [Int], limits: [Int]) -> Bool {
  spots.size == limits.size and every id, spot in spots { spot <= limits[id] }
}

// Whether the item could take this spot from one that follows it in the queue.
spec fn is_taken(spot: Int, id: Int, queue: Listing, spots: [Int], goes_along: [Bool]) -> Bool {
  goes_along.get(id) == false and any later in 0..spots.size {
    queue.precedes(id, later) and goes_along.get(later) == false and spots[later] == spot
  }
}
