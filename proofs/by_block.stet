// Why what's proved of the runs holds of the entries, and of the lists that their places are in.

part of reorder

spec fn are_moves_of<T: Key + Copy>(moves: [Move], merged: Merge<T>) -> Bool {
  moves.size == merged.conflicts.size and every at, conflict in merged.conflicts {
    moves[at].kind == conflict.kind
      and if is_our_move(conflict, merged) {
        moves[at].mover == :ours
          and moves[at].index == conflict.ours?.index
          and moves[at].other_index == conflict.theirs?.index
      } else {
        moves[at].mover == :theirs
          and moves[at].index == conflict.theirs?.index
          and moves[at].other_index == conflict.ours?.index
      }
  }
}

spec fn is_entry_of<T: Key + Copy>(entry: BlockConflict<T>, run: Run, merged: Merge<T>) -> Bool {
  entry.items.size == run.members.size
    and (every at, member in run.members {
      member < merged.conflicts.size and entry.items[at] == merged.conflicts[member].item
    })
    and surrounds(entry.ours, run.members.map(member => merged.conflicts[member].ours))
    and surrounds(entry.theirs, run.members.map(member => merged.conflicts[member].theirs))
}

spec fn surrounds<T: Key + Copy>(whole: Place<T>?, places: [Place<T>?]) -> Bool {
  if places.first() is some(some(first)) and places.last() is some(some(last)) {
    whole is some(found)
      and found.index == first.index
      and found.after == first.after
      and found.before == last.before
  } else {
    whole is none
  }
}

proof fn same_entries<T: Key + Copy>(
  entries: [BlockConflict<T>],
  list: [Run],
  moves: [Move],
  merged: Merge<T>,
) {
  require are_moves_of(moves, merged), are_runs(list, moves), entries.size == list.size
  require every at, run in list { is_entry_of(entries[at], run, merged) }
  require every second in 0..list.size {
    every first in 0..second { list[first].earliest < list[second].earliest }
  }

  claim if reports_each_once(merged) { shows_each_once(entries) }
  claim if reports_each_once(merged) { keeps_report_order(entries, merged) }
  claim every copies: Copies<T> {
    if copies.are_shown_by(merged) {
      every entry in entries { copies.is_right(entry, merged) }
    }
  }

  if not reports_each_once(merged) { return }
  prove every at, run in list { has_items_of(entries[at], run, merged) }

  prove every second in 0..list.size {
    every first in 0..second {
      is_reported_ahead(entries[first].items, entries[second].items, merged)
    }
  } by {
    prove entries[first].items.has(merged.conflicts[list[first].earliest].item)
  }

  prove every copies: Copies<T> {
    every at, entry in entries {
      if copies.are_shown_by(merged) { copies.is_right(entry, merged) }
    }
  } by {
    same_block(copies, entry, list[at], moves, merged)
  }
}

spec fn has_items_of<T: Key + Copy>(entry: BlockConflict<T>, run: Run, merged: Merge<T>) -> Bool {
  not has_repeat(entry.items) and every at, conflict in merged.conflicts {
    entry.items.has(conflict.item) == run.members.has(at)
  }
}

proof fn same_block<T: Key + Copy>(
  copies: Copies<T>,
  entry: BlockConflict<T>,
  run: Run,
  moves: [Move],
  merged: Merge<T>,
) {
  require copies.are_shown_by(merged), are_moves_of(moves, merged), run.is_right(moves)
  require is_entry_of(entry, run, merged), has_items_of(entry, run, merged)
  claim copies.is_right(entry, merged)

  same_pairs(copies, moves, merged)
  prove every at in 1..entry.items.size {
    copies.belong_together(
      merged.conflicts[run.members[at - 1]],
      merged.conflicts[run.members[at]],
      merged,
    )
  }

  prove copies.is_block(entry.items, merged)
  prove copies.is_whole(entry.items, merged)
  same_ends(
    entry.items,
    copies.ours,
    entry.ours,
    run.members.map(member => merged.conflicts[member].ours),
  )
  same_ends(
    entry.items,
    copies.theirs,
    entry.theirs,
    run.members.map(member => merged.conflicts[member].theirs),
  )
}

proof fn same_pairs<T: Key + Copy>(copies: Copies<T>, moves: [Move], merged: Merge<T>) {
  require copies.are_shown_by(merged), are_moves_of(moves, merged)
  claim not has_shared_index(moves)
  claim every first, a in merged.conflicts {
    every second, b in merged.conflicts {
      copies.belong_together(a, b, merged) == moves[second].comes_just_after(moves[first])
    }
  }
}

proof fn same_ends<T: Key + Copy>(items: [T], list: [T], whole: Place<T>?, places: [Place<T>?]) {
  require surrounds(whole, places), are_in_a_row(places), places.size == items.size
  require every at, item in items { is_place_of(item, list, places[at]) }
  claim is_place_around(items, list, whole)

  prove every at, place in places { is_later_by(at, places[0], place) } by {
    counts_from_first(places, at)
  }
}

spec fn are_in_a_row<T: Key + Copy>(places: [Place<T>?]) -> Bool {
  every at in 1..places.size { is_later_by(1, places[at - 1], places[at]) }
}

// Two items that were both dropped count as any distance apart.
spec fn is_later_by<T: Key + Copy>(distance: Int, first: Place<T>?, second: Place<T>?) -> Bool {
  earlier = first else return second is none
  second is some(later) and later.index == earlier.index + distance
}

// Each place is one later than the last, so by induction it's `at` later than the first.
proof fn counts_from_first<T: Key + Copy>(places: [Place<T>?], at: Int) {
  require are_in_a_row(places), 0 <= at < places.size
  claim is_later_by(at, places[0], places[at])
  decreases at

  if at > 0 { counts_from_first(places, at - 1) }
}
