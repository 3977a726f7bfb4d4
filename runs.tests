fn members(moves: [Move]) -> List<List<Size>> { runs_of(moves).list.map(run => run.members) }

fn ours_at(index: Size?) -> Move {
  Move { kind: :crossed, mover: :ours, index, other_index: none }
}

test "a run is in the mover's order, and ends at a gap" {
  expect members([]) == []
  expect members([ours_at(4), ours_at(3), ours_at(5), ours_at(7)]) == [[1, 0, 2], [3]]
}

test "the other side has a run's items one after another too, or has none of them" {
  first = Move { ..ours_at(1), other_index: 5 }
  expect members([first, Move { ..ours_at(2), other_index: 6 }]) == [[0, 1]]
  other_index: Size? = each(some(4), some(7), none)
  expect members([first, Move { ..ours_at(2), other_index }]) == [[0], [1]]
  expect members([ours_at(0), first]) == [[0], [1]]
}

test "a run has one kind and one mover" {
  expect members([ours_at(1), Move { ..ours_at(2), kind: :two_places }]) == [[0], [1]]
  expect members([ours_at(1), Move { ..ours_at(2), mover: :theirs }]) == [[0], [1]]
}

test "the other side's move to the same index doesn't part a run" {
  expect members([ours_at(1), Move { ..ours_at(1), mover: :theirs }, ours_at(2)]) == [[0, 2], [1]]
}

test "runs are ordered by their earliest members, which needn't be their first" {
  expect members([ours_at(8), ours_at(0), ours_at(7)]) == [[2, 0], [1]]
}

test "a move with no index is a run by itself" {
  expect members([ours_at(none), ours_at(none), ours_at(0)]) == [[0], [1], [2]]
}
