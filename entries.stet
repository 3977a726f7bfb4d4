// Finds the conflicts that belong together. An entry is the conflicts of one kind and one mover
// whose items come one after another in both sides' lists, or in the mover's if the other dropped
// them.

import ./conflicts { ConflictKind }
import ./numbering { Source, has_repeat }

// What decides a conflict's entry. `index` is where the mover has its item. That's none only in a
// Merge that a caller built, and such a conflict is an entry by itself. `other_index` is where the
// other side has it, and is none if that side dropped it.
pub data ConflictKey { kind: ConflictKind, mover: Source, index: Size?, other_index: Size? }

// Which conflicts a BlockConflict shows. `members` has positions in the list of conflicts, in the
// mover's order, and `earliest` is the lowest.
pub data Entry { kind: ConflictKind, members: List<Size>, earliest: Size }

// As with an Outcome, this `where` has what generic code needs to look the members up.
pub data Entries { conflict_count: Size, list: List<Entry> }
  where list.all(entry => entry.members.all(member => member < conflict_count))

// Puts each conflict in one entry, and gives the entries in the order of their earliest members.
internal fn entries_of(keys: [ConflictKey]) -> Entries {
  claim result.conflict_count == keys.size
  claim are_entries(result.list, keys)
  claim every second in 0..result.list.size {
    every first in 0..second { result.list[first].earliest < result.list[second].earliest }
  }

  var lined_up = List<Size>.filled_by(keys.size, at => at)
  lined_up.sort_by(at => keys[at].rank())
  var list = cut_into_entries(lined_up, keys)
  list.sort_by_int(entry => entry.earliest)

  // allow(slow-guard): the `where` is tested just once for each call.
  Entries { conflict_count: keys.size, list }
}

// Sorting by this puts each conflict just after the one that it follows.
fn ConflictKey.rank(self) -> (Int, Int, Int) { (Int(@kind), Int(@mover), @index else -1) }

fn ConflictKey.follows(self, previous: ConflictKey) -> Bool {
  are_dropped = @other_index is none and previous.other_index is none
  @kind == previous.kind
    and @mover == previous.mover
    and is_next(previous.index, @index)
    and (are_dropped or is_next(previous.other_index, @other_index))
}

fn is_next(first: Size?, second: Size?) -> Bool {
  first is some(earlier) and second is some(later) and later == earlier + 1
}

fn cut_into_entries(lined_up: [Size], keys: [ConflictKey]) -> List<Entry> {
  proved require is_lined_up(lined_up, keys)
  claim are_entries(result, keys)

  var entries = List<Entry>(), start: Size = 0
  for at, member in lined_up {
    // The conflicts from `start` to here are in a row.
    invariant start <= at and (start == at or at < lined_up.size)
    invariant every later in start + 1..at + 1 {
      keys[lined_up[later]].comes_just_after(keys[lined_up[later - 1]])
    }

    invariant every later in start..at { keys[lined_up[later]].kind == keys[lined_up[at]].kind }

    // The entries are whole, and have just the conflicts before `start`.
    invariant every entry in entries { entry.is_right(keys) }
    invariant every earlier in 0..start {
      any entry in entries { entry.members.has(lined_up[earlier]) }
    }

    invariant every entry in entries {
      every later in start..lined_up.size { not entry.members.has(lined_up[later]) }
    }

    invariant are_apart(entries)

    if lined_up.get(at + 1) is some(next) and keys[next].follows(keys[member]) { continue }
    members = lined_up[start..at + 1]
    entries.push(Entry { kind: keys[member].kind, members, earliest: members.min() else never })
    start = at + 1
  }

  entries
}

// The claims above are written in terms of these definitions, which are never compiled.

pub spec fn are_entries(entries: [Entry], keys: [ConflictKey]) -> Bool {
  (every entry in entries { entry.is_right(keys) })
    and (every at in 0..keys.size {
      any entry in entries { entry.members.has(at) }
    })
    and are_apart(entries)
}

pub spec fn are_apart(entries: [Entry]) -> Bool {
  every second in 0..entries.size {
    every first in 0..second { not entries[first].overlaps(entries[second]) }
  }
}

pub spec fn Entry.overlaps(self, other: Entry) -> Bool {
  any member in @members { other.members.has(member) }
}

pub spec fn Entry.is_right(self, keys: [ConflictKey]) -> Bool {
  @members.has(@earliest)
    and not has_repeat(@members)
    and (every member in @members {
      @earliest <= member < keys.size and keys[member].kind == @kind
    })
    and (every at in 1..@members.size {
      keys[@members[at]].comes_just_after(keys[@members[at - 1]])
    })
    and (has_shared_index(keys) or every member in @members {
      every other, next in keys {
        if next.comes_just_after(keys[member]) { @members.has(other) }
      }
    })
}

// This can only be so of a Merge that a caller built.
pub spec fn has_shared_index(keys: [ConflictKey]) -> Bool {
  any second, key in keys {
    key.index is not none and any first in 0..second { keys[first].rank() == key.rank() }
  }
}

pub spec fn ConflictKey.comes_just_after(self, previous: ConflictKey) -> Bool {
  @kind == previous.kind
    and @mover == previous.mover
    and @index is some(index)
    and previous.index is some(earlier)
    and index - earlier == 1
    and if @other_index is some(other) {
      previous.other_index is some(other_earlier) and other - other_earlier == 1
    } else {
      previous.other_index is none
    }
}

spec fn is_lined_up(lined_up: [Size], keys: [ConflictKey]) -> Bool {
  not has_repeat(lined_up)
    and (every member in lined_up { member < keys.size })
    and (every at in 0..keys.size { lined_up.has(at) })
    and every second in 0..lined_up.size {
      every first in 0..second {
        keys[lined_up[first]].rank() <= keys[lined_up[second]].rank()
      }
    }
}
