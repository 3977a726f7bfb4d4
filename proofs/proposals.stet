// Carries what's known of where the ids land over to the caller's items.

part of reorder

// Whether the proposal is this side's, with each id replaced by its item.
spec fn proposes<T: Key + Copy>(items: [T], woven: Woven, own: Placer, side: Proposal<T>) -> Bool {
  woven.placers.size == items.size
    and has_indexes(items, woven.list(own), side.list)
    and has_indexes(items, woven.order, side.order)
    and (every item in side.list { items.has(item) })
    and (every item in side.order { items.has(item) })
    and every id, item in items {
      side.chosen.has(item) == woven.has_chosen(own, id)
        and side.lost.has(item) == woven.has_lost(own, id)
        and (woven.order.holds(id) or not side.chosen.has(item))
    }
}

proof fn same_proposals<T: Key + Copy>(
  items: [T],
  woven: Woven,
  base: [T],
  ours: [T],
  theirs: [T],
  findings: [Finding],
  merged: Merge<T>,
) {
  require is_numbered(items, woven.sides, base, ours, theirs)
  require has_changes(items, woven.sides, base, ours, theirs, merged)
  require stands_for(woven.order, items, merged.order),
    has_indexes(items, woven.order, merged.order)
  require every id in 0..items.size { woven.order.holds(id) == woven.sides.survives(id) }
  require is_agreement(woven.sides, woven.nesting, woven.placers)
  require has_findings(woven.sides, woven.nesting, woven.placers, findings),
    has_reports(items, findings, merged)
  claim proposes(items, woven, :ours, proposals(base, ours, theirs, merged).0)
  claim proposes(items, woven, :theirs, proposals(base, ours, theirs, merged).1)

  nested_is_shared(woven.sides, woven.nesting)
}

spec fn has_blocks<T: Key + Copy>(
  items: [T],
  woven: Woven,
  own: Placer,
  side: Proposal<T>,
) -> Bool {
  every a, first in items {
    every b, second in items {
      side.has_chosen_between(first, second) == woven.has_chosen_between(own, a, b)
    }
  }
}

proof fn same_blocks<T: Key + Copy>(items: [T], woven: Woven, own: Placer, side: Proposal<T>) {
  require proposes(items, woven, own, side)
  claim has_blocks(items, woven, own, side)
}

proof fn same_carried<T: Key + Copy>(
  items: [T],
  woven: Woven,
  own: Placer,
  side: Proposal<T>,
  other: Proposal<T>,
) {
  require proposes(items, woven, own, side), proposes(items, woven, opposite(own), other)
  claim every a, left in items {
    every id, item in items {
      every b, right in items {
        side.is_sent_between(left, item, right, other) == woven.is_sent_between(own, a, id, b)
          and side.is_carried(left, item, right, other) == woven.is_carried(own, a, id, b)
      }
    }
  }

  same_blocks(items, woven, own, side)
  same_blocks(items, woven, opposite(own), other)
}

proof fn same_carriers<T: Key + Copy>(
  items: [T],
  woven: Woven,
  own: Placer,
  side: Proposal<T>,
  other: Proposal<T>,
) {
  require proposes(items, woven, own, side), proposes(items, woven, opposite(own), other)
  claim every id, item in items {
    if woven.is_carrier(own, id) { side.is_carrier(item, other) }
  }

  same_carried(items, woven, own, side, other)
}

proof fn same_places<T: Key + Copy>(
  items: [T],
  woven: Woven,
  own: Placer,
  side: Proposal<T>,
  other: Proposal<T>,
  base: [T],
  merged: Merge<T>,
) {
  require proposes(items, woven, own, side), proposes(items, woven, opposite(own), other)
  require woven.sides.base.indexes.size == items.size
  require every id, item in items { is_unmoved(item, base, merged) == woven.sides.is_unmoved(id) }
  require woven.keeps_places(own)
  claim side.keeps_places(other, base, merged)

  same_carried(items, woven, own, side, other)
  prove every id, item in items {
    if side.stays(item, other, base, merged) { woven.stays(own, id) }
  }
}

proof fn same_intruder<T: Key + Copy>(
  items: [T],
  woven: Woven,
  own: Placer,
  side: Proposal<T>,
  other: Proposal<T>,
  a: Int,
  id: Int,
  b: Int,
) {
  require proposes(items, woven, own, side), proposes(items, woven, opposite(own), other)
  require own is :ours | :theirs, 0 <= a < items.size, 0 <= id < items.size, 0 <= b < items.size
  require woven.may_get_inside(own, a, id, b)
  claim side.may_get_inside(items[a], items[id], items[b], other)

  same_blocks(items, woven, own, side)
  same_blocks(items, woven, opposite(own), other)
  same_carried(items, woven, opposite(own), other, side)
  (first, item, second) = (items[a], items[id], items[b])
  prove every left in 0..items.size {
    every right in 0..items.size {
      if woven.is_put_inside(own, a, left, id, right)
          or woven.is_carried_inside(own, a, left, id, right, b)
          or woven.is_carried_inside(opposite(own), a, left, id, right, b)
          or woven.is_inside_host(own, left, id, b, right) {
        side.may_get_inside(first, item, second, other)
      }
    }
  } by {
    prove side.order.has(items[left]) and side.order.has(items[right])
    if woven.is_carried_inside(own, a, left, id, right, b) {
      same_carried_inside(items, woven, own, side, other, a, left, id, right, b)
    } else if woven.is_carried_inside(opposite(own), a, left, id, right, b) {
      same_carried_inside(items, woven, opposite(own), other, side, a, left, id, right, b)
    } else if woven.is_inside_host(own, left, id, b, right) {
      prove side.is_inside_host(items[left], item, second, items[right], other)
    } else {
      prove side.is_put_inside(first, items[left], item, items[right], other)
    }
  }
}

proof fn same_carried_inside<T: Key + Copy>(
  items: [T],
  woven: Woven,
  own: Placer,
  side: Proposal<T>,
  other: Proposal<T>,
  a: Int,
  left: Int,
  id: Int,
  right: Int,
  b: Int,
) {
  require proposes(items, woven, own, side), proposes(items, woven, opposite(own), other)
  require every each in [a, left, id, right, b] { 0 <= each < items.size }
  require woven.is_carried_inside(own, a, left, id, right, b)
  claim side.is_carried_inside(items[a], items[left], items[id], items[right], items[b], other)

  same_blocks(items, woven, own, side)
  same_blocks(items, woven, opposite(own), other)
  prove side.is_carried(items[left], items[id], items[right], other)
  prove every host, item in items {
    if woven.are_in_one_block(opposite(own), left, host) and woven.order.is_between(a, host, b) {
      side.order.has(item)
        and other.are_in_one_block(items[left], item)
        and is_between(side.order, items[a], item, items[b])
    }
  }
}

proof fn same_excuses<T: Key + Copy>(
  items: [T],
  woven: Woven,
  own: Placer,
  side: Proposal<T>,
  other: Proposal<T>,
) {
  require proposes(items, woven, own, side), proposes(items, woven, opposite(own), other)
  claim every id, item in items {
    if woven.is_sent_inside(own, id) { side.is_sent_inside(item, other) }
  }

  claim every a, left in items {
    every b, right in items {
      if woven.is_split_between(own, a, b) { side.is_split_between(left, right, other) }
    }
  }

  same_carried(items, woven, own, side, other)
  same_carriers(items, woven, own, side, other)
}

proof fn same_riders<T: Key + Copy>(
  items: [T],
  woven: Woven,
  own: Placer,
  side: Proposal<T>,
  other: Proposal<T>,
) {
  require proposes(items, woven, own, side), proposes(items, woven, opposite(own), other)
  require own is :ours | :theirs, woven.goes_along(own)
  claim side.goes_along(other)

  same_carried(items, woven, own, side, other)
  same_excuses(items, woven, own, side, other)
  same_excuses(items, woven, opposite(own), other, side)
  prove every a, left in items {
    every id, item in items {
      every b, right in items {
        if side.must_go_along(left, item, right, other) { woven.must_go_along(own, a, id, b) }
      }
    }
  }
}

proof fn same_intruders<T: Key + Copy>(
  items: [T],
  woven: Woven,
  own: Placer,
  side: Proposal<T>,
  other: Proposal<T>,
) {
  require proposes(items, woven, own, side), proposes(items, woven, opposite(own), other)
  require own is :ours | :theirs, woven.keeps_blocks(own)
  claim side.keeps_blocks(other)

  same_carriers(items, woven, own, side, other)
  prove every a, first in items {
    every b, second in items {
      if side.are_side_by_side(first, second, other) { woven.are_side_by_side(own, a, b) }
    }
  }

  prove every a, first in items {
    every b, second in items {
      every id, item in items {
        if woven.may_get_inside(own, a, id, b) { side.may_get_inside(first, item, second, other) }
      }
    }
  } by {
    same_intruder(items, woven, own, side, other, a, id, b)
  }
}
