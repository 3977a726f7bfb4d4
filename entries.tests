fn members(keys: [ConflictKey]) -> List<List<Size>> {
  entries_of(keys).list.map(entry => entry.members)
}

fn ours_at(index: Size?) -> ConflictKey {
  ConflictKey { kind: :crossed, mover: :ours, index, other_index: none }
}

test "an entry is in the mover's order, and ends at a gap" {
  expect members([]) == []
  expect members([ours_at(4), ours_at(3), ours_at(5), ours_at(7)]) == [[1, 0, 2], [3]]
}

test "the other side has an entry's items one after another too, or has none of them" {
  first = ConflictKey { ..ours_at(1), other_index: 5 }
  expect members([first, ConflictKey { ..ours_at(2), other_index: 6 }]) == [[0, 1]]
  other_index: Size? = each(some(4), some(7), none)
  expect members([first, ConflictKey { ..ours_at(2), other_index }]) == [[0], [1]]
  expect members([ours_at(0), first]) == [[0], [1]]
}

test "an entry has one kind and one mover" {
  expect members([ours_at(1), ConflictKey { ..ours_at(2), kind: :two_places }]) == [[0], [1]]
  expect members([ours_at(1), ConflictKey { ..ours_at(2), mover: :theirs }]) == [[0], [1]]
}

test "the other side's move to the same index doesn't part an entry" {
  expect members([ours_at(1), ConflictKey { ..ours_at(1), mover: :theirs }, ours_at(2)])
    == [[0, 2], [1]]
}

test "entries are ordered by their earliest members, which needn't be their first" {
  expect members([ours_at(8), ours_at(0), ours_at(7)]) == [[2, 0], [1]]
}

test "a conflict with no index is an entry by itself" {
  expect members([ours_at(none), ours_at(none), ours_at(0)]) == [[0], [1], [2]]
}
