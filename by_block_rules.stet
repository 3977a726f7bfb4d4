// The definitions that the claims on `conflicts_by_block` are written in. They're never compiled.

part of reorder

pub spec fn reports_each_once<T: Key + Copy>(merged: Merge<T>) -> Bool {
  not has_repeat(merged.conflicts.map(conflict => conflict.item))
}

pub spec fn shows_each_once<T: Key + Copy>(entries: [BlockConflict<T>]) -> Bool {
  every second, entry in entries {
    not has_repeat(entry.items) and every first in 0..second {
      every item in entry.items { not entries[first].items.has(item) }
    }
  }
}

// Of any two entries, the first has a conflict that's ahead of all of the second's.
pub spec fn keeps_report_order<T: Key + Copy>(
  entries: [BlockConflict<T>],
  merged: Merge<T>,
) -> Bool {
  every second in 0..entries.size {
    every first in 0..second {
      is_reported_ahead(entries[first].items, entries[second].items, merged)
    }
  }
}

pub spec fn is_reported_ahead<T: Key + Copy>(items: [T], others: [T], merged: Merge<T>) -> Bool {
  any at, conflict in merged.conflicts {
    items.has(conflict.item)
      and every earlier in 0..at + 1 { not others.has(merged.conflicts[earlier].item) }
  }
}

// The two sides' lists, which `conflicts_by_block` isn't given.
pub spec data Copies<T: Key + Copy> { ours: List<T>, theirs: List<T> }

// `merge` and `settle` each claim all of this, of the lists that they were given.
pub spec fn Copies.are_shown_by(self, merged: Merge<T>) -> Bool {
  not has_repeat(@ours)
    and not has_repeat(@theirs)
    and reports_each_once(merged)
    and every conflict in merged.conflicts {
      is_place_of(conflict.item, @ours, conflict.ours)
        and is_place_of(conflict.item, @theirs, conflict.theirs)
    }
}

pub spec fn Copies.is_right(self, entry: BlockConflict<T>, merged: Merge<T>) -> Bool {
  @is_block(entry.items, merged)
    and @is_whole(entry.items, merged)
    and is_place_around(entry.items, @ours, entry.ours)
    and is_place_around(entry.items, @theirs, entry.theirs)
}

// Whether each item's conflict belongs just after that of the item before it.
pub spec fn Copies.is_block(self, items: [T], merged: Merge<T>) -> Bool {
  every at in 1..items.size {
    any a in merged.conflicts {
      any b in merged.conflicts {
        a.item == items[at - 1] and b.item == items[at] and @belong_together(a, b, merged)
      }
    }
  }
}

// Whether the items include all that belongs just after any of them.
pub spec fn Copies.is_whole(self, items: [T], merged: Merge<T>) -> Bool {
  every a in merged.conflicts {
    every b in merged.conflicts {
      if items.has(a.item) and @belong_together(a, b, merged) { items.has(b.item) }
    }
  }
}

// Whether they have one kind and one mover, and both lists have b's item just after a's. The one
// that isn't the mover's may have neither instead.
pub spec fn Copies.belong_together(self, a: Conflict<T>, b: Conflict<T>, merged: Merge<T>) -> Bool {
  (mover, other) = if is_our_move(a, merged) { (@ours, @theirs) } else { (@theirs, @ours) }
  a.kind == b.kind
    and is_our_move(a, merged) == is_our_move(b, merged)
    and is_just_before(mover, a.item, b.item)
    and (is_just_before(other, a.item, b.item) or not (other.has(a.item) or other.has(b.item)))
}

pub spec fn is_our_move<T: Key + Copy>(conflict: Conflict<T>, merged: Merge<T>) -> Bool {
  conflict.kind == :two_places or merged.our_moves.has(conflict.item)
}

pub spec fn is_just_before<T: Key + Copy>(list: [T], a: T, b: T) -> Bool {
  list.find(a) is some(first) and list.find(b) is some(second) and second == first + 1
}

// Whether the list has just these items between the place's two neighbors, and in this order.
pub spec fn is_place_around<T: Key + Copy>(items: [T], list: [T], place: Place<T>?) -> Bool {
  found = place else return every item in items { not list.has(item) }
  found.after == list.get(found.index - 1)
    and found.before == list.get(found.index + items.size)
    and every at, item in items { list.get(found.index + at) == item }
}
