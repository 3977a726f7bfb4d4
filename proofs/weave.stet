// Why the slots put the items where they belong.

part of weave

proof fn equal_copies_are_settled(sides: Sides, placers: [Placer]) {
  require are_placers(sides, placers), sides.ours.list.ids == sides.theirs.list.ids
  claim every id, placer in placers {
    placer == if sides.ours.list.holds(id) { :both } else { :nobody }
  }

  prove every id in 0..placers.size { sides.ours.list.indexes[id] == sides.theirs.list.indexes[id] }
}

// There's only one way to put all of a list's ids in its order.
proof fn same_order(list: Listing, ids: [Id]) {
  require every id in list.ids { ids.has(id) }
  require every id in ids { list.holds(id) }
  require every second in 0..ids.size {
    every first in 0..second { list.precedes(ids[first], ids[second]) }
  }

  claim ids == list.ids

  same_members_sorted(ids, list.ids, (a, b) => list.precedes(a, b))
}
