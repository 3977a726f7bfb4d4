// Finds the ids that are in a circle, given the one that each id leads to.

import ./numbering { Id }

// An id that isn't in a circle has a later turn than all that lead to it.
pub data Circles { outers: List<Id?>, is_member: List<Bool>, turns: ProofOnly<List<Int>> }

// It takes away each id that nothing leads to any more, which leaves just the circles.
internal fn find_circles(take outers: List<Id?>) -> Circles {
  proved require every found in outers {
    if found is some(outer) { outer < outers.size }
  }

  claim result.outers == old outers and are_circles(result)

  var links = copy outers, loads = List<Size>.filled(outers.size, 0)
  for at, found in outers {
    invariant loads.size == outers.size and has_loads(loads, outers[..at])

    if found is some(outer) { loads[outer] += 1 }
  }

  var is_left = List.filled(outers.size, true), turn: Size = 0
  spec var turns: List<Int> = outers.map(_ => outers.size)
  for start in 0..outers.size {
    invariant loads.size == outers.size and has_loads(loads, links)
    invariant are_taken_in_turn(outers, links, is_left, turns, turn)
    invariant turn == is_left.count(mark => not mark)
    invariant every id in 0..start { loads[id] > 0 or not is_left[id] }

    // As in `chain_slots`, the test of the turn is there for an importer's compiler.
    var cursor: Id? = start
    while cursor is some(id) and is_left[id] and loads[id] == 0 and turn < outers.size {
      invariant turn == is_left.count(mark => not mark)
      invariant every other in 0..start + 1 {
        loads[other] > 0 or not is_left[other] or cursor == other
      }

      decreases outers.size - turn

      is_left[id] = false
      spec turns = turns.with_item_at(id, turn)
      turn += 1
      cursor = links[id]
      links[id] = none
      if cursor is some(outer) { loads[outer] -= 1 }
    }
  }

  Circles { outers, is_member: is_left, turns: proof_only(turns) }
}

// The claims above are written in terms of these definitions, which are never compiled.

spec fn leads_to(link: Id?, id: Int) -> Bool { link is some(outer) and outer == id }

spec fn has_loads(loads: [Size], links: [Id?]) -> Bool {
  every id, load in loads { load == links.count(link => leads_to(link, id)) }
}

spec fn are_taken_in_turn(
  outers: [Id?],
  links: [Id?],
  is_left: [Bool],
  turns: [Int],
  turn: Int,
) -> Bool {
  links.size == outers.size
    and is_left.size == outers.size
    and turns.size == outers.size
    and every id, found in outers {
      (if is_left[id] {
        links[id] == found and turns[id] == outers.size
      } else {
        links[id] is none and 0 <= turns[id] < turn
      })
        and if found is some(outer) {
          outer < outers.size and (is_left[outer] or (not is_left[id] and turns[id] < turns[outer]))
        }
    }
}

pub spec fn Circles.turn(self, id: Int) -> Int {
  turns: List<Int> = @turns
  turns.get(id) else 0
}

// Whether the members have the last turn, and each has a member that leads to it.
pub spec fn are_circles(circles: Circles) -> Bool {
  count = circles.outers.size
  circles.is_member.size == count and every id, found in circles.outers {
    0 <= circles.turn(id) <= count
      and circles.is_member[id] == (circles.turn(id) == count)
      and (if found is some(outer) {
        outer < count and (circles.is_member[outer] or circles.turn(id) < circles.turn(outer))
      })
      and if circles.is_member[id] { has_inner_member(id, circles) }
  }
}

pub spec fn has_inner_member(id: Int, circles: Circles) -> Bool {
  opaque

  any inner, found in circles.outers {
    circles.is_member.get(inner) == true and leads_to(found, id)
  }
}

// Each member has one of its own that leads to it, so no member is left over to lead nowhere.
pub proof fn member_leads_on(circles: Circles, id: Int) {
  require are_circles(circles), circles.is_member.get(id) == true
  claim circles.outers[id] is not none

  if circles.outers[id] is none {
    ids = range_list(0, circles.outers.size)
    inners = ids.map(each => inner_of(each, circles))
    prove every each, inner in inners {
      0 <= inner < ids.size
        and circles.is_member[inner] == circles.is_member[each]
        and if circles.is_member[each] {
          leads_to(circles.outers[inner], each)
        } else {
          inner == each
        }
    }

    pigeonhole_in_range(inners, inner => inner, 0, ids.size)
  }
}

spec fn inner_of(id: Int, circles: Circles) -> Int {
  if circles.is_member.get(id) != true { return id }
  range_list(0, circles.outers.size).find_where(inner => {
    circles.is_member.get(inner) == true and leads_to(circles.outers[inner], id)
  }) else 0
}
