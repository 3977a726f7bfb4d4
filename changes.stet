// Works out what each side did to each item, by comparing its list with the base.

import ./numbering { Id, Listing, Lists }
import ./rising { longest_rise }

// `unseen` is for an item that only the other side has.
pub type Change = kept | moved | added | dropped | unseen

// One side's list, and what that side did to each id.
pub data Side { list: Listing, changes: List<Change> }

pub data Sides { ours: Side, theirs: Side }

// Whether this side chose the item's place.
pub fn Side.has_placed(self, id: Id) -> Bool { @changes[id] is :moved | :added }

pub fn Side.moves(self) -> List<Id> { @list.ids.filter(id => @changes[id] == :moved) }

pub fn Sides.survives(self, id: Id) -> Bool {
  @ours.changes[id] != :dropped and @theirs.changes[id] != :dropped
}

pub fn Sides.is_unmoved(self, id: Id) -> Bool {
  @ours.changes[id] == :kept and @theirs.changes[id] == :kept
}

// A list often has several explanations with equally few moves. After a swap of two neighbors, for
// instance, either could be the one that moved. This blames the items that the other side may have
// touched too, since blaming the rest could hide a conflict.
pub fn compare(take lists: Lists) -> Sides {
  Lists { base, ours, theirs } = take lists
  surely_kept_by_us = surely_kept(base, ours)
  surely_kept_by_them = surely_kept(base, theirs)
  Sides {
    ours: explain(base, ours, surely_kept_by_them),
    theirs: explain(base, theirs, surely_kept_by_us),
  }
}

fn explain(base: Listing, take list: Listing, is_favored: [Bool]) -> Side {
  is_kept = most_kept(base, list, is_favored)
  changes = List.filled_by(is_kept.size, id => change(base.has(id), list.has(id), is_kept[id]))
  Side { list, changes }
}

table change(is_in_base: Bool, is_in_list: Bool, is_kept: Bool) -> Change {
  true  | true  | true  => :kept
  true  | true  | false => :moved
  true  | false | _     => :dropped
  false | true  | _     => :added
  false | false | _     => :unseen
}

// Marks as many ids as possible that are in the same order in both lists.
fn most_kept(base: Listing, list: Listing, is_favored: [Bool]) -> List<Bool> {
  common = list.ids.filter(id => base.has(id))
  rise = longest_rise(common.map(id => base.index(id)), common.map(id => is_favored[id]))
  var is_kept = List.filled(is_favored.size, false)
  for index in rise { is_kept[common[index]] = true }
  is_kept
}

// Marks the ids that are kept in every explanation with the fewest moves. With nothing favored, the
// rise is the one furthest to the right, and the rise that's least like it shares only those.
fn surely_kept(base: Listing, list: Listing) -> List<Bool> {
  id_count = list.indexes.size
  rightmost = most_kept(base, list, List.filled(id_count, false))
  least_alike = most_kept(base, list, rightmost.map(is_kept => not is_kept))
  List.filled_by(id_count, id => rightmost[id] and least_alike[id])
}
