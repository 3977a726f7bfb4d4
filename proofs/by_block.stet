// Why what's proved of the entries holds of how they're shown, and of the lists that their places
// are in.

part of reorder

spec fn are_keys_of<T: Key + Copy>(keys: [ConflictKey], merged: Merge<T>) -> Bool {
  keys.size == merged.conflicts.size and every at, conflict in merged.conflicts {
    keys[at].kind == conflict.kind
      and if is_our_move(conflict, merged) {
        keys[at].mover == :ours
          and keys[at].index == conflict.ours?.index
          and keys[at].other_index == conflict.theirs?.index
      } else {
        keys[at].mover == :theirs
          and keys[at].index == conflict.theirs?.index
          and keys[at].other_index == conflict.ours?.index
      }
  }
}

spec fn shows_entry<T: Key + Copy>(
  shown: BlockConflict<T>,
  entry: Entry,
  merged: Merge<T>,
) -> Bool {
  shown.items.size == entry.members.size
    and (every at, member in entry.members {
      member < merged.conflicts.size and shown.items[at] == merged.conflicts[member].item
    })
    and surrounds(shown.ours, entry.members.map(member => merged.conflicts[member].ours))
    and surrounds(shown.theirs, entry.members.map(member => merged.conflicts[member].theirs))
}

spec fn surrounds<T: Key + Copy>(whole: Place<T>?, places: [Place<T>?]) -> Bool {
  if places.first() is some(some(first)) and places.last() is some(some(last)) {
    whole is some(found)
      and found.index == first.index
      and found.after == first.after
      and found.before == last.before
  } else {
    whole is none
  }
}

proof fn same_entries<T: Key + Copy>(
  all_shown: [BlockConflict<T>],
  list: [Entry],
  keys: [ConflictKey],
  merged: Merge<T>,
) {
  require are_keys_of(keys, merged), are_entries(list, keys), all_shown.size == list.size
  require every at, entry in list { shows_entry(all_shown[at], entry, merged) }
  require every second in 0..list.size {
    every first in 0..second { list[first].earliest < list[second].earliest }
  }

  claim if reports_each_once(merged) { shows_each_once(all_shown) }
  claim if reports_each_once(merged) { keeps_report_order(all_shown, merged) }
  claim every copies: Copies<T> {
    if copies.are_shown_by(merged) {
      every shown in all_shown { copies.is_right(shown, merged) }
    }
  }

  if not reports_each_once(merged) { return }
  prove every at, entry in list { has_items_of(all_shown[at], entry, merged) }

  prove every second in 0..list.size {
    every first in 0..second {
      is_reported_ahead(all_shown[first].items, all_shown[second].items, merged)
    }
  } by {
    prove all_shown[first].items.has(merged.conflicts[list[first].earliest].item)
  }

  prove every copies: Copies<T> {
    every at, shown in all_shown {
      if copies.are_shown_by(merged) { copies.is_right(shown, merged) }
    }
  } by {
    same_block(copies, shown, list[at], keys, merged)
  }
}

spec fn has_items_of<T: Key + Copy>(
  shown: BlockConflict<T>,
  entry: Entry,
  merged: Merge<T>,
) -> Bool {
  not has_repeat(shown.items) and every at, conflict in merged.conflicts {
    shown.items.has(conflict.item) == entry.members.has(at)
  }
}

proof fn same_block<T: Key + Copy>(
  copies: Copies<T>,
  shown: BlockConflict<T>,
  entry: Entry,
  keys: [ConflictKey],
  merged: Merge<T>,
) {
  require copies.are_shown_by(merged), are_keys_of(keys, merged), entry.is_right(keys)
  require shows_entry(shown, entry, merged), has_items_of(shown, entry, merged)
  claim copies.is_right(shown, merged)

  same_pairs(copies, keys, merged)
  prove every at in 1..shown.items.size {
    copies.belong_together(
      merged.conflicts[entry.members[at - 1]],
      merged.conflicts[entry.members[at]],
      merged,
    )
  }

  prove copies.is_block(shown.items, merged)
  same_ends(
    shown.items,
    copies.ours,
    shown.ours,
    entry.members.map(member => merged.conflicts[member].ours),
  )
  same_ends(
    shown.items,
    copies.theirs,
    shown.theirs,
    entry.members.map(member => merged.conflicts[member].theirs),
  )
}

proof fn same_pairs<T: Key + Copy>(copies: Copies<T>, keys: [ConflictKey], merged: Merge<T>) {
  require copies.are_shown_by(merged), are_keys_of(keys, merged)
  claim not has_shared_index(keys)
  claim every first, a in merged.conflicts {
    every second, b in merged.conflicts {
      copies.belong_together(a, b, merged) == keys[second].comes_just_after(keys[first])
    }
  }
}

proof fn same_ends<T: Key + Copy>(items: [T], list: [T], whole: Place<T>?, places: [Place<T>?]) {
  require surrounds(whole, places), are_in_a_row(places), places.size == items.size
  require every at, item in items { is_place_of(item, list, places[at]) }
  claim is_place_around(items, list, whole)

  prove every at, place in places { is_later_by(at, places[0], place) } by {
    counts_from_first(places, at)  // This is the induction.
  }
}

spec fn are_in_a_row<T: Key + Copy>(places: [Place<T>?]) -> Bool {
  every at in 1..places.size { is_later_by(1, places[at - 1], places[at]) }
}

// Two items that were both dropped count as any distance apart.
spec fn is_later_by<T: Key + Copy>(distance: Int, first: Place<T>?, second: Place<T>?) -> Bool {
  earlier = first else return second is none
  second is some(later) and later.index == earlier.index + distance
}

// Each place is one later than the last, so by induction it's `at` later than the first.
proof fn counts_from_first<T: Key + Copy>(places: [Place<T>?], at: Int) {
  require are_in_a_row(places), 0 <= at < places.size
  claim is_later_by(at, places[0], places[at])
  decreases at

  if at > 0 { counts_from_first(places, at - 1) }
}
