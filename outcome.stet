// Does all of a merge that can be done on ids.

import ./agreement { Placer, is_agreement, choose_placers }
import ./changes { Sides, compare, has_fewest_moves }
import ./conflicts { Finding, find_conflicts, has_crossings, has_findings }
import ./nesting { Nesting, find_nesting }
import ./numbering { Id, Listing, Lists }
import ./weave { weave }
import ./woven { Woven, keeps_unmoved }

// `merge` is checked again for each importer's type of item, where claims can't excuse its guards.
// So this `where` has what it needs to look the ids up.
pub data Outcome {
  id_count: Size,
  sides: Sides,
  nesting: Nesting,
  placers: List<Placer>,
  order: Listing,
  findings: List<Finding>,
  our_moves: List<Id>,
  their_moves: List<Id>,
}
  where sides.ours.list.indexes.size == id_count
    and sides.theirs.list.indexes.size == id_count
    and order.ids.all(id => id < id_count)
    and findings.all(finding => finding.id < id_count)
    and our_moves.all(id => id < id_count)
    and their_moves.all(id => id < id_count)

internal fn decide(take lists: Lists) -> Outcome {
  proved require lists.base.indexes.size < 1 << 32
  claim result.id_count == old lists.base.indexes.size
  claim result.sides.base == old lists.base
  claim result.sides.ours.list == old lists.ours and result.sides.theirs.list == old lists.theirs
  claim is_right(result)

  id_count = lists.base.indexes.size
  sides = compare(lists)
  nesting = find_nesting(sides)
  placers = choose_placers(sides, nesting)
  order = weave(sides, nesting, placers)
  findings = find_conflicts(sides, nesting, placers, order)
  our_moves = sides.ours.moves()
  their_moves = sides.theirs.moves()

  // allow(slow-guard): the `where` is tested just once for each merge.
  Outcome { id_count, sides, nesting, placers, order, findings, our_moves, their_moves }
}

// The claims above are written in terms of this definition, which is never compiled.

pub spec fn is_right(outcome: Outcome) -> Bool {
  Outcome { id_count, sides, nesting, placers, order, findings, our_moves, their_moves } = outcome
  (base, ours, theirs) = (sides.base.ids, sides.ours.list.ids, sides.theirs.list.ids)
  order.indexes.size == id_count
    and has_fewest_moves(sides.base, sides.ours)
    and has_fewest_moves(sides.base, sides.theirs)
    and our_moves == sides.ours.moves()
    and their_moves == sides.theirs.moves()
    and is_agreement(sides, nesting, placers)
    and (every id in 0..id_count { order.holds(id) == sides.survives(id) })
    and keeps_unmoved(sides, order.ids)
    and Woven { sides, nesting, placers, order }.is_right()
    and (if theirs == base or theirs == ours { order.ids == ours and findings.is_empty() })
    and (if ours == base { order.ids == theirs and findings.is_empty() })
    and has_findings(sides, nesting, placers, findings)
    and has_crossings(sides, order, findings)
    and (every found in findings {
      sides.ours.list.holds(found.id) or sides.theirs.list.holds(found.id)
    })
    and every second in 0..findings.size {
      every first in 0..second { findings[first].id < findings[second].id }
    }
}
