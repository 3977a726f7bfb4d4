// Finds the nearest marked item on either side of each item of a list.

import ./numbering { Id, Listing }

// Gives the last marked id before each id that's in the list.
internal fn nearest_before(list: Listing, marks: [Bool]) -> List<Id?> {
  proved require marks.size == list.indexes.size

  var found = List<Id?>.filled(marks.size, none), nearest: Id? = none
  for id in list.ids {
    found[id] = nearest
    if marks[id] { nearest = id }
  }

  found
}

// Gives the first marked id after each id that's in the list.
internal fn nearest_after(list: Listing, marks: [Bool]) -> List<Id?> {
  proved require marks.size == list.indexes.size

  var found = List<Id?>.filled(marks.size, none), nearest: Id? = none
  for id in reverse list.ids {
    found[id] = nearest
    if marks[id] { nearest = id }
  }

  found
}
