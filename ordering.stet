// Finds the values that are where sorting would put them.

// Marks each value that's above all those before it, and below all those after it.
internal fn in_order<T: Ordered + Plain>(values: [T]) -> List<Bool> {
  claim result.size == values.size
  claim every index, mark in result {
    mark == (is_above_earlier(index, values) and is_below_later(index, values))
  }

  var marks = List<Bool>(), highest: Size = 0
  for at, value in values {
    // This pass covers the first half of the claim.
    invariant marks.size == at
      and every index, mark in marks { mark == is_above_earlier(index, values) }
    invariant highest < max(at, 1) and every earlier in 0..at { values[earlier] <= values[highest] }

    marks.push(at == 0 or value > values[highest])
    if marks[at] { highest = at }
  }

  var lowest = values.size - 1
  for at, value in reverse values {
    // The marks from here on are final.
    invariant marks.size == values.size and every index, mark in marks {
      mark == (is_above_earlier(index, values) and (index < at or is_below_later(index, values)))
    }

    invariant min(at, values.size - 1) <= lowest < values.size
      and every later in at..values.size { values[later] >= values[lowest] }

    if at == lowest or value < values[lowest] { lowest = at } else { marks[at] = false }
  }

  marks
}

// The claims above are written in terms of these definitions, which are never compiled.

pub spec fn is_above_earlier<T: Ordered + Plain>(index: Int, values: [T]) -> Bool {
  0 <= index < values.size and every earlier in 0..index { values[earlier] < values[index] }
}

pub spec fn is_below_later<T: Ordered + Plain>(index: Int, values: [T]) -> Bool {
  0 <= index < values.size
    and every later in index + 1..values.size { values[index] < values[later] }
}
