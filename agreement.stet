// Finds the items whose place the two sides agree on, and decides who places each of the others.

import ./changes { Sides }
import ./numbering { Id, Listing }

// Whose choice of place an item gets. If it's `both`, the item is called settled, and the merged
// list is built around it. If it's `nobody`, the item was dropped.
pub type Placer = both | ours | theirs | nobody

// Names the stretch of a list from one landmark up to the next, by the first one's index in our
// list. The stretch before any landmark is -1.
pub type Gap = Int

pub fn choose_placers(sides: Sides) -> List<Placer> {
  is_agreed = same_places(sides)
  List.filled_by(is_agreed.size, id => {
    placer(sides.survives(id), is_agreed[id], sides.ours.has_placed(id))
  })
}

table placer(survives: Bool, is_agreed: Bool, did_we_place_it: Bool) -> Placer {
  false | _     | _     => :nobody
  true  | true  | _     => :both
  true  | false | true  => :ours
  true  | false | false => :theirs
}

// An item has the same place in both lists if it's between the same two unmoved items, and on the
// same side of everything else that both lists have there. So it doesn't matter what just one side
// put next to it, or took away.
fn same_places(sides: Sides) -> List<Bool> {
  ours = sides.ours.list
  theirs = sides.theirs.list
  is_unmoved = List.filled_by(ours.indexes.size, id => sides.is_unmoved(id))
  our_gaps = gaps(ours, is_unmoved, ours)
  their_gaps = gaps(theirs, is_unmoved, ours)
  alike = ours.ids.filter(id => theirs.has(id) and our_gaps[id] == their_gaps[id])
  is_in_order = in_order(alike.map(id => theirs.index(id)))

  var is_agreed = is_unmoved
  for index, id in alike {
    if is_in_order[index] { is_agreed[id] = true }
  }

  is_agreed
}

// Gives the gap of each id that's in the list. Both sides must have the landmarks in the same
// order.
pub fn gaps(list: Listing, is_landmark: [Bool], ours: Listing) -> List<Gap> {
  var found = List<Gap>.filled(is_landmark.size, -1), gap: Gap = -1
  for id in list.ids {
    if is_landmark[id] { gap = ours.index(id) }
    found[id] = gap
  }

  found
}

// Marks each value that's above all those before it, and below all those after it.
fn in_order(values: [Size]) -> List<Bool> {
  var marks = List<Bool>(), highest = -1
  for value in values {
    marks.push(value > highest)
    highest = max(highest, value)
  }

  var lowest = Int.max_value()
  for index, value in reverse values {
    if value >= lowest { marks[index] = false }
    lowest = min(lowest, value)
  }

  marks
}
