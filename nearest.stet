// Finds the nearest marked item on either side of each item of a list.

import ./numbering { Id, Listing }

// Gives the last marked id before each id that's in the list.
internal fn nearest_before(list: Listing, marks: [Bool]) -> List<Id?> {
  proved require marks.size == list.indexes.size
  claim result.size == marks.size
  claim every id, found in result { is_last_mark(found, list.indexes[id] else 0, list, marks) }

  var found = List<Id?>.filled(marks.size, none), nearest: Id? = none
  for at, id in list.ids {
    invariant is_last_mark(nearest, at, list, marks)
    invariant found.size == marks.size and every other, place in list.indexes {
      if place is some(index) and index < at {
        is_last_mark(found[other], index, list, marks)
      } else {
        found[other] is none
      }
    }

    found[id] = nearest
    if marks[id] { nearest = id }
  }

  found
}

// Gives the first marked id after each id that's in the list.
internal fn nearest_after(list: Listing, marks: [Bool]) -> List<Id?> {
  proved require marks.size == list.indexes.size
  claim result.size == marks.size
  claim every id, found in result {
    is_first_mark(found, (list.indexes[id] else list.ids.size) + 1, list, marks)
  }

  var found = List<Id?>.filled(marks.size, none), nearest: Id? = none
  for at, id in reverse list.ids {
    invariant is_first_mark(nearest, at, list, marks)
    invariant found.size == marks.size and every other, place in list.indexes {
      if place is some(index) and index >= at {
        is_first_mark(found[other], index + 1, list, marks)
      } else {
        found[other] is none
      }
    }

    found[id] = nearest
    if marks[id] { nearest = id }
  }

  found
}

// The claims above are written in terms of these definitions, which are never compiled.

// Whether this is the last marked id of those that are before `end`.
pub spec fn is_last_mark(found: Id?, end: Int, list: Listing, marks: [Bool]) -> Bool {
  (if found is some(id) {
    marks.get(id) == true and list.indexes.get(id) is some(some(at)) and at < end
  })
    and every other, place in list.indexes {
      if place is some(index) and index < end and marks.get(other) == true {
        found is some(id) and not list.precedes(id, other)
      }
    }
}

// Whether this is the first marked id of those from `start` on.
pub spec fn is_first_mark(found: Id?, start: Int, list: Listing, marks: [Bool]) -> Bool {
  (if found is some(id) {
    marks.get(id) == true and list.indexes.get(id) is some(some(at)) and at >= start
  })
    and every other, place in list.indexes {
      if place is some(index) and index >= start and marks.get(other) == true {
        found is some(id) and not list.precedes(other, id)
      }
    }
}
