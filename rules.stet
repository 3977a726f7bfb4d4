// The definitions that the claims on `merge` are written in. They're never compiled.

part of reorder

// An item survives if a side added it, or if neither dropped it.
pub spec fn survives<T: Key + Copy>(item: T, base: [T], ours: [T], theirs: [T]) -> Bool {
  if base.has(item) {
    ours.has(item) and theirs.has(item)
  } else {
    ours.has(item) or theirs.has(item)
  }
}

// The moves are of items that both lists have, the rest of those are in the base's order, and no
// more of them could be.
pub spec fn are_fewest_moves<T: Key + Copy>(base: [T], list: [T], moves: [T]) -> Bool {
  not has_repeat(moves)
    and (every item in moves { base.has(item) and list.has(item) })
    and (every a in list {
      every b in list {
        if precedes(base, a, b) and not moves.has(a) and not moves.has(b) { precedes(list, a, b) }
      }
    })
    and every kept: List<T> {
      if is_in_order(kept, base) and is_in_order(kept, list) {
        moves.size <= list.count(item => base.has(item)) - kept.size
      }
    }
}

// Whether the list has all of `part`, in that order.
pub spec fn is_in_order<T: Key + Copy>(part: [T], list: [T]) -> Bool {
  every second, item in part {
    list.has(item) and every first in 0..second { precedes(list, part[first], item) }
  }
}

pub spec fn keeps_unmoved_order<T: Key + Copy>(base: [T], merged: Merge<T>) -> Bool {
  every a in base {
    every b in base {
      if is_unmoved(a, base, merged) and is_unmoved(b, base, merged) {
        precedes(merged.order, a, b) == precedes(base, a, b)
      }
    }
  }
}

pub spec fn is_unmoved<T: Key + Copy>(item: T, base: [T], merged: Merge<T>) -> Bool {
  base.has(item)
    and merged.order.has(item)
    and not merged.our_moves.has(item)
    and not merged.their_moves.has(item)
}

// One side's list, the items whose place it chose, those that it lost to the other side's choice,
// and the merged order. A block is a stretch of chosen items, with no other survivor in it but lost
// ones.
pub spec data Proposal<T: Key + Copy> {
  list: List<T>,
  chosen: List<T>,
  lost: List<T>,
  order: List<T>,
}

// Ours and theirs. A side chose the place of each survivor that it moved or added, but ours wins if
// an item was sent to two places.
pub spec fn proposals<T: Key + Copy>(
  base: [T],
  ours: [T],
  theirs: [T],
  merged: Merge<T>,
) -> (Proposal<T>, Proposal<T>) {
  Merge { order, our_moves, their_moves, .. } = merged
  by_us = order.filter(item => our_moves.has(item) or (ours.has(item) and not base.has(item)))
  by_them = order.filter(item => {
    (their_moves.has(item) or (theirs.has(item) and not base.has(item)))
      and not is_reported(item, :two_places, merged)
  })

  lost = order.filter(item => is_reported(item, :two_places, merged))
  us = Proposal { list: ours, chosen: by_us, lost: [], order }
  (us, Proposal { list: theirs, chosen: by_them, lost, order })
}

pub spec fn Proposal.keeps_places(self, other: Proposal<T>, base: [T], merged: Merge<T>) -> Bool {
  every a in @list {
    every b in @list {
      if @stays(a, other, base, merged)
          and @stays(b, other, base, merged)
          and precedes(@list, a, b) {
        precedes(@order, a, b)
      }
    }
  }
}

pub spec fn Proposal.stays(self, item: T, other: Proposal<T>, base: [T], merged: Merge<T>) -> Bool {
  is_unmoved(item, base, merged)
    or (@chosen.has(item) and every left in @list {
      every right in @list { not @is_carried(left, item, right, other) }
    })
}

pub spec fn Proposal.goes_along(self, other: Proposal<T>) -> Bool {
  every left in @list {
    every item in @list {
      every right in @list {
        if @must_go_along(left, item, right, other) and precedes(@list, left, right) {
          is_between(@order, left, item, right)
        }
      }
    }
  }
}

// It needn't if either block is split at a disputed item. Nor need it if the other block was sent
// inside a block too, which can make a circle.
pub spec fn Proposal.must_go_along(self, left: T, item: T, right: T, other: Proposal<T>) -> Bool {
  @is_sent_between(left, item, right, other)
    and not @lost.has(left)
    and not @lost.has(right)
    and not @is_split_between(left, right, other)
    and not other.is_split_between(left, right, self)
    and not other.is_sent_inside(left, self)
    and not other.is_sent_inside(right, self)
}

pub spec fn Proposal.is_split_between(self, a: T, b: T, other: Proposal<T>) -> Bool {
  any item in @lost { is_between(@list, a, item, b) and @is_carrier(item, other) }
}

// A part of a block, which has a lost neighbor, counts only if it went there.
pub spec fn Proposal.is_sent_inside(self, item: T, other: Proposal<T>) -> Bool {
  any left in @list {
    any right in @list {
      @is_carried(left, item, right, other)
        or (@is_sent_between(left, item, right, other)
          and not @lost.has(left)
          and not @lost.has(right))
    }
  }
}

pub spec fn Proposal.keeps_blocks(self, other: Proposal<T>) -> Bool {
  every a in @list {
    every b in @list {
      if @are_side_by_side(a, b, other) {
        precedes(@order, a, b) and every item in @order {
          if is_between(@order, a, item, b) { @may_get_inside(a, item, b, other) }
        }
      }
    }
  }
}

// A block closes up around a lost item, unless that takes part of the block along with it.
pub spec fn Proposal.are_side_by_side(self, a: T, b: T, other: Proposal<T>) -> Bool {
  @chosen.has(a) and @chosen.has(b) and precedes(@list, a, b) and every item in @order {
    if is_between(@list, a, item, b) { @lost.has(item) and not @is_carrier(item, other) }
  }
}

pub spec fn Proposal.is_carrier(self, neighbor: T, other: Proposal<T>) -> Bool {
  any item in @list {
    any far_end in @list { @is_carried(neighbor, item, far_end, other) }
  }
}

// An item may get between a and b if the other side put it in one block with either, which both
// sides then sent to the same place. So may one that it put between two items of their block, and
// one that's carried by a block, part of which got between them.
pub spec fn Proposal.may_get_inside(self, a: T, item: T, b: T, other: Proposal<T>) -> Bool {
  other.are_in_one_block(a, item) or other.are_in_one_block(item, b) or any left in @order {
    any right in @order {
      @is_put_inside(a, left, item, right, other)
        or @is_carried_inside(a, left, item, right, b, other)
        or other.is_carried_inside(a, left, item, right, b, self)
        or @is_inside_host(left, item, b, right, other)
    }
  }
}

// If b is in a block of the other side's too, and went along with that one, then all that's in
// there ahead of b is inside that block, and it's for that block's rule to allow.
pub spec fn Proposal.is_inside_host(
  self,
  left: T,
  item: T,
  b: T,
  right: T,
  other: Proposal<T>,
) -> Bool {
  @is_carried(left, b, right, other)
    and other.are_in_one_block(left, b)
    and is_between(@order, left, item, b)
}

pub spec fn Proposal.is_put_inside(
  self,
  a: T,
  left: T,
  item: T,
  right: T,
  other: Proposal<T>,
) -> Bool {
  @are_in_one_block(a, left)
    and @are_in_one_block(a, right)
    and other.chosen.has(item)
    and is_between(other.list, left, item, right)
}

pub spec fn Proposal.is_carried_inside(
  self,
  a: T,
  left: T,
  item: T,
  right: T,
  b: T,
  other: Proposal<T>,
) -> Bool {
  @is_carried(left, item, right, other) and any host in @order {
    other.are_in_one_block(left, host) and is_between(@order, a, host, b)
  }
}

pub spec fn Proposal.is_carried(self, left: T, item: T, right: T, other: Proposal<T>) -> Bool {
  @is_sent_between(left, item, right, other) and is_between(@order, left, item, right)
}

// Whether these are the neighbors of the item's block, or of its part of the block, and the other
// side has them in one of its own blocks.
pub spec fn Proposal.is_sent_between(self, left: T, item: T, right: T, other: Proposal<T>) -> Bool {
  @chosen.has(item)
    and is_between(@list, left, item, right)
    and not @chosen.has(left)
    and not @chosen.has(right)
    and @has_chosen_between(left, right)
    and other.are_in_one_block(left, right)
}

pub spec fn Proposal.are_in_one_block(self, a: T, b: T) -> Bool {
  @chosen.has(a) and @chosen.has(b) and @has_chosen_between(a, b)
}

pub spec fn Proposal.has_chosen_between(self, a: T, b: T) -> Bool {
  every item in @order {
    if is_between(@list, a, item, b) { @chosen.has(item) or @lost.has(item) }
  }
}

// If both sides placed an item, and have it on different sides of a landmark, it's reported. A
// landmark is an item that neither side moved, or that both placed and that isn't reported itself.
// A nested item has gone along with its neighbors, so it's neither of the two.
pub spec fn reports_two_places<T: Key + Copy>(
  base: [T],
  ours: [T],
  theirs: [T],
  merged: Merge<T>,
) -> Bool {
  every item in ours {
    every other in ours {
      is_landmark = is_unmoved(other, base, merged)
        or (is_placed_by_both(other, base, ours, theirs, merged)
          and not is_reported(other, :two_places, merged)
          and not is_nested(other, base, ours, theirs, merged))
      is_disputed = is_landmark and precedes(ours, item, other) != precedes(theirs, item, other)
      if is_disputed and is_placed_by_both(item, base, ours, theirs, merged) {
        is_reported(item, :two_places, merged) or is_nested(item, base, ours, theirs, merged)
      }
    }
  }
}

// `two_places` and `moved_and_dropped` are reported for just these items.
pub spec fn reports_just_disputes<T: Key + Copy>(
  base: [T],
  ours: [T],
  theirs: [T],
  merged: Merge<T>,
) -> Bool {
  (every conflict in merged.conflicts { ours.has(conflict.item) or theirs.has(conflict.item) })
    and every item in ours + theirs {
      is_moved = merged.our_moves.has(item) or merged.their_moves.has(item)
      is_disputed = is_placed_by_both(item, base, ours, theirs, merged)
        and not is_agreed(item, base, ours, theirs, merged)
        and not is_nested(item, base, ours, theirs, merged)
      is_reported(item, :two_places, merged) == is_disputed
        and is_reported(item, :moved_and_dropped, merged)
          == (is_moved and not merged.order.has(item))
    }
}

// Whether both sides have the item between the same two unmoved items, and on the same side of
// everything else that both have there, and it isn't swept away from there.
pub spec fn is_agreed<T: Key + Copy>(
  item: T,
  base: [T],
  ours: [T],
  theirs: [T],
  merged: Merge<T>,
) -> Bool {
  has_one_gap(item, base, ours, theirs, merged)
    and not is_swept_away(item, base, ours, theirs, merged)
    and every other in ours {
      if has_one_gap(other, base, ours, theirs, merged) {
        precedes(ours, item, other) == precedes(theirs, item, other)
      }
    }
}

// Whether one side put the item between two that the other side moved together, and the other side
// doesn't have it between those two.
pub spec fn is_swept_away<T: Key + Copy>(
  item: T,
  base: [T],
  ours: [T],
  theirs: [T],
  merged: Merge<T>,
) -> Bool {
  us = version(base, ours, merged.our_moves, merged.order)
  them = version(base, theirs, merged.their_moves, merged.order)
  us.is_swept_away(item, them) or them.is_swept_away(item, us)
}

// Whether one side put the item between two that the other side moved together, and the other side
// has it in the same place between those two. If blocks were sent inside each other in a circle,
// that has to be so for both sides.
pub spec fn is_nested<T: Key + Copy>(
  item: T,
  base: [T],
  ours: [T],
  theirs: [T],
  merged: Merge<T>,
) -> Bool {
  us = version(base, ours, merged.our_moves, merged.order)
  them = version(base, theirs, merged.their_moves, merged.order)
  us.is_nested(item, them) or them.is_nested(item, us)
}

// One side's list, and the survivors in it that it didn't move or add.
pub spec data Version<T: Key + Copy> { list: List<T>, kept: List<T> }

pub spec fn version<T: Key + Copy>(base: [T], list: [T], moves: [T], order: [T]) -> Version<T> {
  Version { list, kept: list.filter(item => is_kept(item, base, moves, order)) }
}

pub spec fn Version.is_swept_away(self, item: T, other: Version<T>) -> Bool {
  any left in @list {
    any right in @list { @is_swept_by(left, item, right, other) }
  }
}

pub spec fn Version.is_swept_by(self, left: T, item: T, right: T, other: Version<T>) -> Bool {
  @is_sent_into(left, item, right, other) and not is_between(other.list, left, item, right)
}

pub spec fn Version.is_nested(self, item: T, other: Version<T>) -> Bool {
  any left in @list {
    any right in @list {
      @is_matched_by(left, item, right, other)
        and (not @is_in_circle(left, other) or other.is_matched(item, self))
    }
  }
}

pub spec fn Version.is_matched(self, item: T, other: Version<T>) -> Bool {
  any left in @list {
    any right in @list { @is_matched_by(left, item, right, other) }
  }
}

// Whether the other side has the item between these two as well, and on the same side of everything
// else that both have there.
pub spec fn Version.is_matched_by(self, left: T, item: T, right: T, other: Version<T>) -> Bool {
  @is_sent_into(left, item, right, other)
    and is_between(other.list, left, item, right)
    and every each in @list {
      if is_between(@list, left, each, right) and is_between(other.list, left, each, right) {
        precedes(@list, item, each) == precedes(other.list, item, each)
      }
    }
}

// Each block of a circle has another of them sent inside it. A block is named here by its left
// neighbor, which is an item of the block that it was sent inside.
pub spec fn Version.is_in_circle(self, left: T, other: Version<T>) -> Bool {
  any circle: List<T> { circle.has(left) and @is_circle(circle, other) }
}

pub spec fn Version.is_circle(self, circle: [T], other: Version<T>) -> Bool {
  every outer in circle {
    any inner in circle {
      @is_sent_after(outer, inner, other) or other.is_sent_after(outer, inner, self)
    }
  }
}

pub spec fn Version.is_sent_after(self, left: T, item: T, other: Version<T>) -> Bool {
  any right in @list { @is_sent_into(left, item, right, other) }
}

// Whether these are the item's neighbors, and the other side moved them together.
pub spec fn Version.is_sent_into(self, left: T, item: T, right: T, other: Version<T>) -> Bool {
  @kept.has(left)
    and @kept.has(right)
    and precedes(@list, left, item)
    and precedes(@list, item, right)
    and @keeps_nothing_between(left, right)
    and not other.kept.has(left)
    and not other.kept.has(right)
    and other.keeps_nothing_between(left, right)
}

pub spec fn Version.keeps_nothing_between(self, a: T, b: T) -> Bool {
  every item in @kept { not is_between(@list, a, item, b) }
}

pub spec fn has_one_gap<T: Key + Copy>(
  item: T,
  base: [T],
  ours: [T],
  theirs: [T],
  merged: Merge<T>,
) -> Bool {
  ours.has(item) and theirs.has(item) and every other in base {
    if is_unmoved(other, base, merged) {
      precedes(ours, item, other) == precedes(theirs, item, other)
    }
  }
}

// The items that are reported as crossed are just those that one side moved, and that aren't
// between their neighbors.
pub spec fn reports_crossed_moves<T: Key + Copy>(
  base: [T],
  ours: [T],
  theirs: [T],
  merged: Merge<T>,
) -> Bool {
  every item in ours + theirs {
    by_us = merged.our_moves.has(item)
    by_them = merged.their_moves.has(item)
    is_reported(item, :crossed, merged)
      == ((by_us and not by_them and is_crossed(item, base, ours, merged.our_moves, merged.order))
        or (by_them
          and not by_us
          and is_crossed(item, base, theirs, merged.their_moves, merged.order)))
  }
}

// An item's neighbors are the nearest survivors that its side kept, to its left and its right. This
// says whether the merged order has it on the wrong side of either.
pub spec fn is_crossed<T: Key + Copy>(
  item: T,
  base: [T],
  list: [T],
  moves: [T],
  order: [T],
) -> Bool {
  any neighbor in list {
    is_kept(neighbor, base, moves, order)
      and (every other in list {
        not (is_between(list, item, other, neighbor) and is_kept(other, base, moves, order))
      })
      and ((precedes(list, neighbor, item) and precedes(order, item, neighbor))
        or (precedes(list, item, neighbor) and precedes(order, neighbor, item)))
  }
}

pub spec fn is_kept<T: Key + Copy>(item: T, base: [T], moves: [T], order: [T]) -> Bool {
  base.has(item) and order.has(item) and not moves.has(item)
}

pub spec fn is_placed_by_both<T: Key + Copy>(
  item: T,
  base: [T],
  ours: [T],
  theirs: [T],
  merged: Merge<T>,
) -> Bool {
  if base.has(item) {
    merged.our_moves.has(item) and merged.their_moves.has(item)
  } else {
    ours.has(item) and theirs.has(item)
  }
}

pub spec fn is_reported<T: Key + Copy>(item: T, kind: ConflictKind, merged: Merge<T>) -> Bool {
  any conflict in merged.conflicts { conflict.item == item and conflict.kind == kind }
}

pub spec fn is_place_of<T: Key + Copy>(item: T, list: [T], place: Place<T>?) -> Bool {
  found = place else return not list.has(item)
  index = found.index
  index < list.size
    and list[index] == item
    and (if index == 0 { found.after is none } else { found.after == list[index - 1] })
    and (if index == list.size - 1 {
      found.before is none
    } else {
      found.before == list[index + 1]
    })
}

// Whether the list has both items, in this order.
pub spec fn precedes<T: Key + Copy>(list: [T], a: T, b: T) -> Bool {
  list.find(a) is some(first) and list.find(b) is some(second) and first < second
}

// Whether the list has the item between the other two, whichever of those comes first.
pub spec fn is_between<T: Key + Copy>(list: [T], a: T, item: T, b: T) -> Bool {
  (precedes(list, a, item) and precedes(list, item, b))
    or (precedes(list, b, item) and precedes(list, item, a))
}
