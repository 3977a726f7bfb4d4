// Why comparing gaps, and then indexes, finds just the items that have one place.

part of agreement

spec fn lists_same_gaps(sides: Sides, alike: [Id]) -> Bool {
  (every id in alike { has_one_gap(id, sides) })
    and (every id in 0..sides.base.indexes.size {
      if has_one_gap(id, sides) { alike.has(id) }
    })
    and every second in 0..alike.size {
      every first in 0..second { sides.ours.list.precedes(alike[first], alike[second]) }
    }
}

proof fn equal_gaps(sides: Sides, is_unmoved: [Bool], id: Id, our_gap: Gap, their_gap: Gap) {
  require is_unmoved.size == sides.base.indexes.size
  require every other, mark in is_unmoved { mark == sides.is_unmoved(other) }
  require sides.ours.list.holds(id), sides.theirs.list.holds(id)
  require is_gap_of(our_gap, id, sides.ours.list, is_unmoved, sides.ours.list)
  require is_gap_of(their_gap, id, sides.theirs.list, is_unmoved, sides.ours.list)
  claim (our_gap == their_gap) == has_one_gap(id, sides)

  // If the gaps differ, the two sides disagree about the landmark that starts the later one.
  if our_gap != their_gap {
    landmark = sides.ours.list.ids[max(our_gap, their_gap)]
    prove is_unmoved[landmark] and not sides.agree_on_order(id, landmark)
  }
}

proof fn in_order_has_one_position(sides: Sides, alike: [Id], their_indexes: [Size]) {
  require lists_same_gaps(sides, alike), their_indexes.size == alike.size
  require every index, id in alike { sides.theirs.list.indexes[id] == their_indexes[index] }
  claim every index, id in alike {
    has_one_position(id, sides)
      == (is_above_earlier(index, their_indexes) and is_below_later(index, their_indexes))
  }
}

pub proof fn equal_copies_are_agreed(sides: Sides, nesting: Nesting, placers: [Placer]) {
  require is_agreement(sides, nesting, placers), sides.ours.list.ids == sides.theirs.list.ids
  claim every id, placer in placers {
    placer == if sides.ours.list.holds(id) { :both } else { :nobody }
  }
}
