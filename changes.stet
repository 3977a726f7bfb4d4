// Works out what each side did to each item, by comparing its list with the base.

part proofs/changes

import ./numbering { Id, Listing, Lists, Source, has_repeat }
import ./rising { is_rise, longest_rise }

// `unseen` is for an item that only the other side has.
pub type Change = kept | moved | added | dropped | unseen

// One side's list, and what that side did to each id.
pub data Side { list: Listing, changes: List<Change> }

pub type Sides { pub readonly base: Listing, pub readonly ours: Side, pub readonly theirs: Side }
  claim explains(@base, @ours) and explains(@base, @theirs)

// Whether this side chose the item's place.
internal fn Side.has_placed(self, id: Id) -> Bool {
  proved require id < @changes.size

  @changes[id] is :moved | :added
}

internal fn Side.moves(self) -> List<Id> {
  proved require @changes.size == @list.indexes.size
  claim not has_repeat(result)
  claim every id in result { id < @changes.size and @changes[id] == :moved }
  claim every id in @list.ids {
    if @changes[id] == :moved { result.has(id) }
  }

  @list.ids.filter(id => @changes[id] == :moved)
}

internal fn Sides.list(self, source: Source) -> read Listing {
  match source {
    :base => @base
    :ours => @ours.list
    :theirs => @theirs.list
  }
}

internal fn Sides.survives(self, id: Id) -> Bool {
  proved require id < @base.indexes.size

  in_ours = @ours.list.has(id)
  in_theirs = @theirs.list.has(id)
  if @base.has(id) { in_ours and in_theirs } else { in_ours or in_theirs }
}

internal fn Sides.is_unmoved(self, id: Id) -> Bool {
  proved require id < @base.indexes.size

  @ours.changes[id] == :kept and @theirs.changes[id] == :kept
}

// A list often has several explanations with equally few moves. After a swap of two neighbors, for
// instance, either could be the one that moved. This blames the items that the other side may have
// touched too, since blaming the rest is likelier to hide a conflict.
internal fn compare(take lists: Lists) -> Sides {
  claim result.base == old lists.base
  claim result.ours.list == old lists.ours and result.theirs.list == old lists.theirs
  claim has_fewest_moves(result.base, result.ours) and has_fewest_moves(result.base, result.theirs)
  claim if result.ours.list.ids == result.base.ids { result.ours.is_idle() }
  claim if result.theirs.list.ids == result.base.ids { result.theirs.is_idle() }

  Lists { base, ours, theirs } = take lists
  surely_kept_by_us = surely_kept(base, ours)
  surely_kept_by_them = surely_kept(base, theirs)
  our_side = explain(base, ours, surely_kept_by_them)
  their_side = explain(base, theirs, surely_kept_by_us)
  Sides { base, ours: our_side, theirs: their_side }
}

fn explain(base: Listing, take list: Listing, is_favored: [Bool]) -> Side {
  proved require list.indexes.size == base.indexes.size and is_favored.size == base.indexes.size
  claim result.list == old list and explains(base, result) and has_fewest_moves(base, result)
  claim if result.list.ids == base.ids { result.is_idle() }

  is_kept = most_kept(base, list, is_favored)
  changes = List.filled_by(is_kept.size, id => change(base.has(id), list.has(id), is_kept[id]))
  proof count_by_list(list, changes, changes.size)
  Side { list, changes }
}

table change(is_in_base: Bool, is_in_list: Bool, is_kept: Bool) -> Change {
  true  | true  | true  => :kept
  true  | true  | false => :moved
  true  | false | _     => :dropped
  false | true  | _     => :added
  false | false | _     => :unseen
}

// Marks as many ids as possible that are in the same order in both lists.
fn most_kept(base: Listing, list: Listing, is_favored: [Bool]) -> List<Bool> {
  require list.indexes.size == base.indexes.size and is_favored.size == base.indexes.size
  claim result.size == is_favored.size
  claim every id, is_kept in result {
    if is_kept { base.has(id) and list.has(id) }
  }

  claim every first in 0..result.size {
    every second in 0..result.size {
      if result[first] and result[second] {
        base.precedes(first, second) == list.precedes(first, second)
      }
    }
  }

  claim every other: List<Id> {
    if is_in_both(base, list, other) { other.size <= result.count(is_kept => is_kept) }
  }

  common = list.ids.filter(id => base.has(id))
  base_indexes = common.map(id => base.index(id))
  rise = longest_rise(base_indexes, common.map(id => is_favored[id]))
  proof filter_keeps_order(base, list, common)
  prove every other: List<Id> {
    if is_in_both(base, list, other) { other.size <= rise.size }
  } by {
    is_rise_of(base, list, common, base_indexes, other)
  }

  var is_kept = List.filled(is_favored.size, false)
  for done, index in rise {
    invariant is_kept.size == is_favored.size and is_kept.count(mark => mark) == done
    invariant every id, mark in is_kept {
      if mark {
        any at in 0..done { common[rise[at]] == id }
      }
    }

    is_kept[common[index]] = true
  }

  is_kept
}

// Marks the ids that are kept in every explanation with the fewest moves. With nothing favored, the
// rise is the one furthest to the right, and the rise that's least like it shares only those.
fn surely_kept(base: Listing, list: Listing) -> List<Bool> {
  proved require list.indexes.size == base.indexes.size
  claim result.size == base.indexes.size

  id_count = list.indexes.size
  rightmost = most_kept(base, list, List.filled(id_count, false))
  least_alike = most_kept(base, list, rightmost.map(is_kept => not is_kept))
  List.filled_by(id_count, id => rightmost[id] and least_alike[id])
}

// The claims above are written in terms of these definitions, which are never compiled.

pub spec fn Sides.agree_on_order(self, first: Int, second: Int) -> Bool {
  @ours.list.precedes(first, second) == @theirs.list.precedes(first, second)
}

// Whether the side's changes turn the base into its list.
pub spec fn explains(base: Listing, side: Side) -> Bool {
  count = base.indexes.size
  side.changes.size == count
    and side.list.indexes.size == count
    and (every id, made in side.changes {
      (made is :kept | :moved | :dropped) == (base.indexes[id] is not none)
        and (made is :kept | :moved | :added) == (side.list.indexes[id] is not none)
    })
    and every first in 0..count {
      every second in 0..count {
        if side.changes[first] == :kept and side.changes[second] == :kept {
          base.precedes(first, second) == side.list.precedes(first, second)
        }
      }
    }
}

pub spec fn Side.is_idle(self) -> Bool {
  every made in @changes { made is :kept | :unseen }
}

pub spec fn Side.kept_count(self) -> Int { @list.ids.count(id => @changes.get(id) == :kept) }

pub spec fn has_fewest_moves(base: Listing, side: Side) -> Bool {
  every other: List<Id> {
    if is_in_both(base, side.list, other) { other.size <= side.kept_count() }
  }
}

// Whether both lists have all these ids, in this order.
pub spec fn is_in_both(base: Listing, list: Listing, ids: [Id]) -> Bool {
  (every id in ids {
    id < base.indexes.size
      and id < list.indexes.size
      and base.indexes[id] is not none
      and list.indexes[id] is not none
  })
    and every second in 0..ids.size {
      every first in 0..second {
        base.precedes(ids[first], ids[second]) and list.precedes(ids[first], ids[second])
      }
    }
}
