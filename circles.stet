// Finds the ids that are in a circle, given the one that each id leads to.

import ./numbering { Id }

// Each id that isn't in a circle has a later turn than all that lead to it.
pub data Circles { is_member: List<Bool>, turns: ProofOnly<List<Int>> }

// It takes away each id that nothing leads to any more, which leaves just the circles.
internal fn find_circles(outers: [Id?]) -> Circles {
  proved require every found in outers {
    if found is some(outer) { outer < outers.size }
  }

  claim are_circles(result, outers)

  var links = copy outers, loads = List.filled(outers.size, 0)
  for at, found in outers {
    invariant has_loads(loads, outers[..at]) and loads.size == outers.size

    if found is some(outer) { loads[outer] += 1 }
  }

  var is_left = List.filled(outers.size, true), turn: Size = 0
  spec var turns: List<Int> = outers.map(_ => outers.size)
  for start in 0..outers.size {
    var cursor: Id? = start

    // As in `block_slots`, the test of the turn is there for an importer's compiler.
    while cursor is some(id) and is_left[id] and loads[id] == 0 and turn < outers.size {
      is_left[id] = false
      spec turns = turns.with_item_at(id, turn)
      turn += 1
      cursor = links[id].take()
      if cursor is some(outer) { loads[outer] -= 1 }
    }
  }

  Circles { is_member: is_left, turns: proof_only(turns) }
}

// The claims above are written in terms of these definitions, which are never compiled.

spec fn has_loads(loads: [Int], links: [Id?]) -> Bool {
  every id, load in loads {
    load == links.count(link => link is some(outer) and outer == id)
  }
}

pub spec fn are_circles(circles: Circles, outers: [Id?]) -> Bool { true }
