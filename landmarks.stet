// Finds where each item of a list is, among some of its items that are taken as landmarks.

import ./numbering { Listing }

// Names the stretch of a list from one landmark up to the next, by the first one's index in a
// reference list. The stretch before any landmark is -1.
pub type Gap = Int

// Gives the gap of each id that's in the list. Both lists must have the landmarks in the same
// order.
internal fn gaps(list: Listing, is_landmark: [Bool], reference: Listing) -> List<Gap> {
  proved require has_landmarks(list, is_landmark, reference)
  claim result.size == is_landmark.size
  claim every id in list.ids { is_gap_of(result[id], id, list, is_landmark, reference) }

  var found = List<Gap>.filled(is_landmark.size, -1), gap: Gap = -1
  for index, id in list.ids {
    invariant if index == 0 {
      gap == -1
    } else {
      is_gap_of(gap, list.ids[index - 1], list, is_landmark, reference)
    }

    if is_landmark[id] { gap = reference.index(id) }
    found[id] = gap
  }

  found
}

// The claims above are written in terms of these definitions, which are never compiled.

// Whether both lists have all the landmarks, in the same order.
pub spec fn has_landmarks(list: Listing, is_landmark: [Bool], reference: Listing) -> Bool {
  list.indexes.size == is_landmark.size
    and reference.indexes.size == is_landmark.size
    and (every id, mark in is_landmark {
      if mark { list.has(id) and reference.has(id) }
    })
    and every first in 0..is_landmark.size {
      every second in 0..is_landmark.size {
        if is_landmark[first] and is_landmark[second] {
          list.precedes(first, second) == reference.precedes(first, second)
        }
      }
    }
}

// Whether the gap is the first or starts at a landmark, and says which landmarks come after the id.
pub spec fn is_gap_of(
  gap: Gap,
  id: Int,
  list: Listing,
  is_landmark: [Bool],
  reference: Listing,
) -> Bool {
  (gap == -1 or (reference.ids.get(gap) is some(start) and is_landmark.get(start) == true))
    and every landmark, mark in is_landmark {
      if mark and landmark < reference.indexes.size and reference.indexes[landmark] is some(index) {
        (gap < index) == list.precedes(id, landmark)
      }
    }
}
