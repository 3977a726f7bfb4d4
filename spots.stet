// Finds where an item goes when it's placed afresh, among what remains of a merged order.

part proofs/spots

import ./landmarks { Gap, gaps, has_landmarks, is_gap_of }
import ./nearest { nearest_after, nearest_before }
import ./numbering { Id, Listing, keeps_order }

// How many of the remaining items come before an item.
pub type Spot = Size

// The spot that an item would have by itself, and whether its neighbors took it there.
pub data Landing { spot: Spot, goes_along: Bool }

// Finds where each id lands that `chosen` has and `remaining` doesn't. An item's home is its
// stretch of the chosen list, from one unmoved item to the next.
internal fn landings_of(chosen: Listing, remaining: Listing, is_unmoved: [Bool]) -> List<Landing> {
  proved require has_landmarks(chosen, is_unmoved, remaining)

  spec placing = Placing { chosen, remaining, is_unmoved }
  claim result.size == is_unmoved.size
  claim every id, landing in result {
    if chosen.holds(id) and not remaining.holds(id) { placing.is_landing_of(id, landing) }
  }

  claim every id, landing in result {
    if placing.agrees() and chosen.holds(id) and not remaining.holds(id) {
      not landing.goes_along and placing.is_as_chosen(id, landing.spot)
    }
  }

  id_count = is_unmoved.size
  homes = gaps(chosen, is_unmoved, remaining)
  stretches = gaps(remaining, is_unmoved, remaining)
  remains = List.filled_by(id_count, id => remaining.has(id))
  lefts = nearest_before(chosen, remains)
  rights = nearest_after(chosen, remains)

  // The unmoved items are among these, so a search for one stops at the edge of an item's home.
  is_at_home = List.filled_by(id_count, id => remains[id] and stretches[id] == homes[id])
  earlier = nearest_before(chosen, is_at_home)
  later = nearest_after(chosen, is_at_home)

  prove placing.has_gaps(homes, stretches)
  prove every id in 0..id_count {
    if placing.agrees() and remains[id] { is_at_home[id] }
  } by {
    // Otherwise the two lists would disagree about the id and an unmoved item.
    if homes[id] != stretches[id] {
      cut = remaining.ids[max(homes[id], stretches[id])]
      prove is_unmoved[cut] and chosen.precedes(id, cut) != remaining.precedes(id, cut)
    }
  }

  prove every id in 0..id_count {
    if chosen.holds(id) and not remains[id] {
      placing.is_in_home(id, spot_at_home(earlier[id], later[id], remaining, is_unmoved))
    }
  }

  prove every id in 0..id_count {
    if chosen.holds(id)
        and not remains[id]
        and lefts[id] is some(left)
        and rights[id] is some(right) {
      placing.is_carried(left, id, right)
        == (spot_along(left, right, homes[id], remaining, stretches, is_unmoved) is not none)
    }
  } by {
    if lefts[id] is some(left) and rights[id] is some(right) {
      carried_by_gaps(placing, homes, stretches, left, id, right)
    }
  }

  List.filled_by(id_count, id => {
    along = spot_along(lefts[id], rights[id], homes[id], remaining, stretches, is_unmoved)
    Landing {
      spot: along else spot_at_home(earlier[id], later[id], remaining, is_unmoved),
      goes_along: along is not none,
    }
  })
}

// An item goes along with its neighbors if they're both inside one stretch that isn't its home.
fn spot_along(
  left: Id?,
  right: Id?,
  home: Gap,
  remaining: Listing,
  stretches: [Gap],
  is_unmoved: [Bool],
) -> Spot? {
  proved require stretches.size == remaining.indexes.size and is_unmoved.size == stretches.size
  proved require if left is some(id) { remaining.holds(id) }
  proved require if right is some(id) { remaining.holds(id) }

  (a, b) = (try left, try right)
  if is_unmoved[a] or is_unmoved[b] { return none }
  if stretches[a] != stretches[b] or stretches[a] == home { return none }
  min(remaining.index(a), remaining.index(b)) + 1
}

// If `later` is an unmoved item, or there's none, the spot before it is the end of the home.
fn spot_at_home(earlier: Id?, later: Id?, remaining: Listing, is_unmoved: [Bool]) -> Spot {
  proved require is_unmoved.size == remaining.indexes.size
  proved require if earlier is some(id) { remaining.holds(id) }
  proved require if later is some(id) { remaining.holds(id) }

  if earlier is some(id) and not is_unmoved[id] { return remaining.index(id) + 1 }
  if later is some(id) { remaining.index(id) } else { remaining.ids.size }
}

// The claims above are written in terms of these definitions, which are never compiled.

// All that the spots of one list's items depend on.
pub spec data Placing { chosen: Listing, remaining: Listing, is_unmoved: List<Bool> }

pub spec fn Placing.is_landing_of(self, id: Int, landing: Landing) -> Bool {
  @is_spot_of(id, landing.spot) and landing.goes_along == @goes_along(id)
}

// Whether the chosen list has all that remains, and in the same order.
pub spec fn Placing.agrees(self) -> Bool {
  keeps_order(@chosen, @remaining) and every id in 0..@remaining.indexes.size {
    if @remaining.holds(id) { @chosen.holds(id) }
  }
}

// Whether the spot is after just the remaining items that the chosen list has before the id.
pub spec fn Placing.is_as_chosen(self, id: Int, spot: Int) -> Bool {
  spot <= @remaining.ids.size and every other in 0..@remaining.indexes.size {
    if @remaining.holds(other) { @is_before(other, spot) == @chosen.precedes(other, id) }
  }
}

// The spot is between the item's neighbors if they carry it, and otherwise in its home.
pub spec fn Placing.is_spot_of(self, id: Int, spot: Int) -> Bool {
  count = @is_unmoved.size
  (every left in 0..count {
    every right in 0..count {
      if @is_carried(left, id, right) { @is_before(left, spot) != @is_before(right, spot) }
    }
  }) and (@is_in_home(id, spot) or @goes_along(id))
}

// The same, of an order that has the item.
pub spec fn Placing.is_placed(self, id: Int, order: Listing) -> Bool {
  opaque

  count = @is_unmoved.size
  is_in_home = every other, mark in @is_unmoved {
    if mark { order.precedes(other, id) == @chosen.precedes(other, id) }
  }

  (every left in 0..count {
    every right in 0..count {
      if @is_carried(left, id, right) { order.is_between(left, id, right) }
    }
  }) and (is_in_home or @goes_along(id))
}

pub spec fn Placing.goes_along(self, id: Int) -> Bool {
  any left in 0..@is_unmoved.size {
    any right in 0..@is_unmoved.size { @is_carried(left, id, right) }
  }
}

pub spec fn Placing.is_before(self, id: Int, spot: Int) -> Bool {
  @remaining.indexes.get(id) is some(some(index)) and index < spot
}

pub spec fn Placing.is_in_home(self, id: Int, spot: Int) -> Bool {
  every other, mark in @is_unmoved {
    if mark { @is_before(other, spot) == @chosen.precedes(other, id) }
  }
}

// Whether these are the item's neighbors, and they're inside one stretch that isn't its home.
pub spec fn Placing.is_carried(self, left: Int, id: Int, right: Int) -> Bool {
  @are_neighbors(left, id, right)
    and @is_unmoved.get(left) == false
    and @is_unmoved.get(right) == false
    and (every other, mark in @is_unmoved {
      not (mark and @remaining.is_between(left, other, right))
    })
    and any other, mark in @is_unmoved {
      mark and @remaining.precedes(other, left) != @chosen.precedes(other, id)
    }
}

pub spec fn Placing.are_neighbors(self, left: Int, id: Int, right: Int) -> Bool {
  @remaining.holds(left)
    and @remaining.holds(right)
    and @chosen.precedes(left, id)
    and @chosen.precedes(id, right)
    and every other in 0..@is_unmoved.size {
      not (@remaining.holds(other) and @chosen.is_between(left, other, right))
    }
}
