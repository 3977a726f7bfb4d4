// Finds the moves that the merged list couldn't honor.

import ./agreement { Placer }
import ./changes { Side, Sides }
import ./numbering { Id }

pub type ConflictKind =
  // Both sides moved or added the item, to different places. It's at ours.
  | two_places
  // One side moved the item, and the other dropped it. It's left out.
  | moved_and_dropped

pub data Finding { id: Id, kind: ConflictKind }

// Lists at most one conflict for each item, in the order of their ids.
pub fn find_conflicts(sides: Sides, placers: [Placer]) -> List<Finding> {
  var findings = List<Finding>()
  for id, placer in placers {
    if conflict_over(id, sides, placer) is some(kind) { findings.push(Finding { id, kind }) }
  }

  findings
}

fn conflict_over(id: Id, sides: Sides, placer: Placer) -> ConflictKind? {
  by_us = sides.ours.has_placed(id)
  by_them = sides.theirs.has_placed(id)
  if placer == :nobody {
    if by_us or by_them { :moved_and_dropped } else { none }
  } else {
    if by_us and by_them and placer != :both { :two_places } else { none }
  }
}
