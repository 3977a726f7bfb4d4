// Finds the splits that are part of a circle. A block leads to any that it, or a part of it, was
// sent inside, and a tangle is blocks that all lead to each other.

import ./blocks { whole_blocks_of }
import ./changes { Sides }
import ./components { components_of }
import ./nesting { Nesting, is_nesting }
import ./numbering { Id }

// Leaves out each of the splits that's in one tangle with an idle one. A split is in a tangle if
// both sides' blocks that have it are.
internal fn untangled(splits: [Id], idle: [Id], sides: Sides, nesting: Nesting) -> List<Id> {
  proved require is_nesting(nesting, sides)
  proved require every id in splits + idle { id < sides.base.indexes.size }
  claim result.size <= splits.size and every id in result { splits.has(id) }

  per_side = sides.base.indexes.size + 1
  ours = whole_blocks_of(sides.ours, sides.theirs)
  theirs = whole_blocks_of(sides.theirs, sides.ours).map(number => per_side + number)
  var leads = (splits + idle).map(id => (theirs[id], ours[id]))
  for id in 0..ours.size {
    if nesting.ours.hosts[id] is some(pair) { leads.push((ours[id], theirs[pair.left])) }
    if nesting.theirs.hosts[id] is some(pair) { leads.push((theirs[id], ours[pair.left])) }
  }

  tangles = components_of(2 * per_side, leads)
  closing = Set.of(idle.map(id => tangles[theirs[id]]))
  splits.filter(id => {
    tangle = tangles[theirs[id]]
    tangles[ours[id]] != tangle or not closing.has(tangle)
  })
}
