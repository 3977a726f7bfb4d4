// Carries what's known of the ids that were sent inside a block over to the caller's items.

part of reorder

spec fn has_nesting<T: Key + Copy>(
  items: [T],
  sides: Sides,
  base: [T],
  ours: [T],
  theirs: [T],
  nesting: Nesting,
  merged: Merge<T>,
) -> Bool {
  every id, item in items {
    is_swept_away(item, base, ours, theirs, merged)
        == (is_swept(id, nesting.ours.hosts, sides.theirs.list)
          or is_swept(id, nesting.theirs.hosts, sides.ours.list))
      and is_nested(item, base, ours, theirs, merged)
        == (nesting.ours.is_nested.get(id) == true or nesting.theirs.is_nested.get(id) == true)
  }
}

proof fn same_nesting<T: Key + Copy>(
  items: [T],
  sides: Sides,
  base: [T],
  ours: [T],
  theirs: [T],
  nesting: Nesting,
  merged: Merge<T>,
) {
  require is_numbered(items, sides, base, ours, theirs),
    has_changes(items, sides, base, ours, theirs, merged)
  require every item in items { merged.order.has(item) == survives(item, base, ours, theirs) }
  require is_nesting(nesting, sides)
  claim has_nesting(items, sides, base, ours, theirs, nesting, merged)

  us = version(base, ours, merged.our_moves, merged.order)
  them = version(base, theirs, merged.their_moves, merged.order)
  same_hosts(items, sides.ours, sides.theirs, nesting.ours.hosts, us, them)
  same_hosts(items, sides.theirs, sides.ours, nesting.theirs.hosts, them, us)
  same_matches(items, sides.ours, sides.theirs, nesting.ours.hosts, us, them)
  same_matches(items, sides.theirs, sides.ours, nesting.theirs.hosts, them, us)
  same_links(items, nesting, us, them)
  same_circles(items, nesting.circles, us, them)
  same_circles(items, nesting.circles, them, us)
  prove every id, item in items { us.is_nested(item, them) == nesting.ours.is_nested[id] }
  prove every id, item in items { them.is_nested(item, us) == nesting.theirs.is_nested[id] }
}

// Whether the version is this side's, with each id replaced by its item.
spec fn is_version<T: Key + Copy>(
  items: [T],
  side: Side,
  other: Side,
  spelled: Version<T>,
) -> Bool {
  side.changes.size == items.size
    and has_indexes(items, side.list, spelled.list)
    and (every item in spelled.list { items.has(item) })
    and (every item in spelled.kept { items.has(item) })
    and every id, item in items { spelled.kept.has(item) == is_anchor(id, side, other) }
}

proof fn same_stretches<T: Key + Copy>(items: [T], side: Side, other: Side, spelled: Version<T>) {
  require is_version(items, side, other, spelled)
  claim every a, first in items {
    every b, second in items {
      spelled.keeps_nothing_between(first, second) == keeps_nothing_between(a, b, side, other)
    }
  }
}

spec fn has_hosts<T: Key + Copy>(
  items: [T],
  hosts: [Neighbors?],
  us: Version<T>,
  them: Version<T>,
) -> Bool {
  hosts.size == items.size
    and (every item in us.list { items.has(item) })
    and (every found in hosts {
      if found is some(pair) { pair.left < items.size and pair.right < items.size }
    })
    and every a, left in items {
      every id, item in items {
        every b, right in items {
          us.is_sent_into(left, item, right, them)
            == (hosts[id] is some(pair) and pair.left == a and pair.right == b)
        }
      }
    }
}

proof fn same_hosts<T: Key + Copy>(
  items: [T],
  side: Side,
  other: Side,
  hosts: [Neighbors?],
  us: Version<T>,
  them: Version<T>,
) {
  require is_version(items, side, other, us), is_version(items, other, side, them)
  require are_hosts(hosts, side, other)
  claim has_hosts(items, hosts, us, them)

  same_stretches(items, side, other, us)
  same_stretches(items, other, side, them)
}

proof fn same_matches<T: Key + Copy>(
  items: [T],
  side: Side,
  other: Side,
  hosts: [Neighbors?],
  us: Version<T>,
  them: Version<T>,
) {
  require is_version(items, side, other, us), is_version(items, other, side, them)
  require has_hosts(items, hosts, us, them)
  claim every id, item in items {
    us.is_swept_away(item, them) == is_swept(id, hosts, other.list)
  }

  claim every id, item in items {
    us.is_matched(item, them) == has_match(id, hosts, side, other)
  }

  claim every id, item in items {
    if hosts[id] is some(pair) {
      us.is_matched_by(items[pair.left], item, items[pair.right], them)
        == has_match(id, hosts, side, other)
    }
  }

  prove every id, item in items {
    if hosts[id] is some(pair) {
      us.is_matched_by(items[pair.left], item, items[pair.right], them)
        == has_match(id, hosts, side, other)
    }
  }
}

spec fn leads_to<T: Key + Copy>(inner: T, outer: T, us: Version<T>, them: Version<T>) -> Bool {
  us.is_sent_after(outer, inner, them) or them.is_sent_after(outer, inner, us)
}

// Whether the ids lead where their items do. An item that both sides placed may lead two ways, but
// nothing leads to that one.
spec fn has_links<T: Key + Copy>(
  items: [T],
  circles: Circles,
  us: Version<T>,
  them: Version<T>,
) -> Bool {
  circles.outers.size == items.size
    and (every item in us.list + them.list { items.has(item) })
    and every id, inner in items {
      every at, outer in items {
        if circles.outers[id] == at {
          leads_to(inner, outer, us, them)
        } else if leads_to(inner, outer, us, them) {
          not us.kept.has(inner) and not them.kept.has(inner)
        }
      }
    }
}

proof fn same_links<T: Key + Copy>(items: [T], nesting: Nesting, us: Version<T>, them: Version<T>) {
  require has_hosts(items, nesting.ours.hosts, us, them),
    has_hosts(items, nesting.theirs.hosts, them, us)
  require nesting.circles.outers.size == items.size
  require every id, outer in nesting.circles.outers {
    outer == (nesting.ours.hosts[id] else nesting.theirs.hosts[id])?.left
  }

  claim has_links(items, nesting.circles, us, them) and has_links(items, nesting.circles, them, us)

  same_left_hosts(items, nesting.ours.hosts, us, them)
  same_left_hosts(items, nesting.theirs.hosts, them, us)
}

proof fn same_left_hosts<T: Key + Copy>(
  items: [T],
  hosts: [Neighbors?],
  us: Version<T>,
  them: Version<T>,
) {
  require has_hosts(items, hosts, us, them)
  claim every id, inner in items {
    every at, outer in items {
      us.is_sent_after(outer, inner, them) == (hosts[id] is some(pair) and pair.left == at)
    }
  }

  claim every id, item in items { hosts[id] is none or not us.kept.has(item) }

  prove every id, item in items {
    if hosts[id] is some(pair) {
      us.is_sent_into(items[pair.left], item, items[pair.right], them)
        and us.list.has(items[pair.right])
    }
  }
}

proof fn same_circles<T: Key + Copy>(
  items: [T],
  circles: Circles,
  us: Version<T>,
  them: Version<T>,
) {
  require not has_repeat(items), are_circles(circles), has_links(items, circles, us, them)
  claim every id, item in items { us.is_in_circle(item, them) == circles.is_member[id] }

  members = items.filter(item => circles.is_member[items.find(item) else 0])
  prove every id, item in items { members.has(item) == circles.is_member[id] }
  prove us.is_circle(members, them)
  prove every circle: List<T> {
    every id, item in items {
      if us.is_circle(circle, them) and circle.has(item) { circles.is_member[id] }
    }
  } by {
    circle_has_members(items, circles, us, them, circle, id)
  }
}

// No id of a circle can be the first to be taken away.
proof fn circle_has_members<T: Key + Copy>(
  items: [T],
  circles: Circles,
  us: Version<T>,
  them: Version<T>,
  circle: [T],
  id: Int,
) {
  require are_circles(circles), has_links(items, circles, us, them), us.is_circle(circle, them)
  require 0 <= id < items.size, circle.has(items[id])
  claim circles.is_member[id]
  decreases circles.turn(id)

  if not circles.is_member[id]
      and circle.first_where(each => leads_to(each, items[id], us, them)) is some(inner) {
    prove items.has(inner) and (us.kept.has(inner) or them.kept.has(inner))
    inner_id = items.find(inner) else 0
    circle_has_members(items, circles, us, them, circle, inner_id)
  }
}
