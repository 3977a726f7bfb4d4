test "an item has the same id in every list" {
  numbered = number([10, 20], [20, 30, 10], [40, 30])
  expect numbered.items == [10, 20, 30, 40]
  expect numbered.lists.ours.ids == [1, 2, 0]
  expect numbered.lists.theirs.ids == [3, 2]
  expect numbered.lists.theirs.indexes == [none, none, 1, 0]
}

test "a repeated item is refused, in whichever list it is" {
  expect number([1, 2, 1], [1], [1]) fails Duplicate { list: :base, first: 0, second: 2 }
  expect number([1], [1, 7, 7], [1]) fails Duplicate { list: :ours, first: 1, second: 2 }
  expect number([1], [1], [1, 1]) fails Duplicate { list: :theirs, first: 0, second: 1 }
}

test "the refusal says where to look" {
  duplicate = Duplicate { list: :ours, first: 1, second: 4 }
  expect "{duplicate}" == `the list "ours" has the same item at indexes 1 and 4`
}
