// Finds the moves that the merged list couldn't honor.

import ./agreement { Placer, are_placers }
import ./changes { Side, Sides }
import ./numbering { Id }

pub type ConflictKind =
  // Both sides moved or added the item, to different places. It's at ours.
  | two_places
  // One side moved the item, and the other dropped it. It's left out.
  | moved_and_dropped
  // One side moved the item between two others, and the other side's moves took one of those across
  // it.
  | crossed

pub data Finding { id: Id, kind: ConflictKind }

// Lists at most one conflict for each item, in the order of their ids.
pub fn find_conflicts(sides: Sides, placers: [Placer], order: [Id]) -> List<Finding> {
  proved require are_placers(sides, placers)
  claim every finding in result { finding.id < placers.size }
  claim has_findings(sides, placers, result)
  claim if is_one_sided(sides, order) { result.is_empty() }

  var merged_indexes = List<Size?>.filled(placers.size, none)
  for index, id in order {
    invariant every other, found in merged_indexes {
      if found is some(at) { at < index and order[at] == other }
    }

    merged_indexes[id] = index
  }

  var is_crossed = List.filled(placers.size, false)
  mark_crossed(edit is_crossed, sides.ours, merged_indexes)
  mark_crossed(edit is_crossed, sides.theirs, merged_indexes)

  var findings = List<Finding>()
  for id, placer in placers {
    by_both = sides.ours.has_placed(id) and sides.theirs.has_placed(id)
    by_either = sides.ours.has_placed(id) or sides.theirs.has_placed(id)
    if conflict(placer, by_both, by_either, is_crossed[id]) is some(kind) {
      findings.push(Finding { id, kind })
    }
  }

  findings
}

table conflict(placer: Placer, by_both: Bool, by_either: Bool, is_crossed: Bool) -> ConflictKind? {
  :nobody | _    | true | _    => :moved_and_dropped
  :both   | true | _    | _    => none
  _       | true | _    | _    => :two_places
  _       | _    | _    | true => :crossed
  _       | _    | _    | _    => none
}

// A side ties each item that it moved to the nearest survivors that it kept, to the left and the
// right. This marks the moved items that the merged list doesn't have between those two.
fn mark_crossed(edit is_crossed: List<Bool>, side: Side, merged_indexes: [Size?]) {
  claim if is_honored(side, merged_indexes) { is_crossed == old is_crossed }

  var left = -1
  for at, id in side.list.ids {
    invariant if is_honored(side, merged_indexes) {
      is_crossed == old is_crossed and (side.is_idle() or left < at)
    }

    index = merged_indexes[id] else continue
    if side.changes[id] == :kept { left = index }
    if side.changes[id] == :moved and index < left { is_crossed[id] = true }
  }

  var right = Int.max_value()
  for at, id in reverse side.list.ids {
    invariant if is_honored(side, merged_indexes) {
      is_crossed == old is_crossed and (side.is_idle() or right >= at)
    }

    index = merged_indexes[id] else continue
    if side.changes[id] == :kept { right = index }
    if side.changes[id] == :moved and index > right { is_crossed[id] = true }
  }
}

// The claims above are written in terms of these definitions, which are never compiled.

// Whether there's a finding for each item that both sides placed and that isn't settled, and for
// each one that was placed and dropped.
pub spec fn has_findings(sides: Sides, placers: [Placer], findings: [Finding]) -> Bool {
  placers.size <= sides.base.indexes.size and every id, placer in placers {
    by_us = sides.ours.changes[id] is :moved | :added
    by_them = sides.theirs.changes[id] is :moved | :added
    if placer == :nobody {
      if by_us or by_them {
        any found in findings { found.id == id and found.kind == :moved_and_dropped }
      }
    } else if by_us and by_them and placer != :both {
      any found in findings { found.id == id and found.kind == :two_places }
    }
  }
}

pub spec fn is_one_sided(sides: Sides, order: [Id]) -> Bool {
  (sides.theirs.is_idle() and order == sides.ours.list.ids)
    or (sides.ours.is_idle() and order == sides.theirs.list.ids)
}

// Whether the side changed nothing, or the merged list is its own.
spec fn is_honored(side: Side, merged_indexes: [Size?]) -> Bool {
  side.is_idle() or every id, found in merged_indexes {
    if found is some(index) { side.list.ids.get(index) == id }
  }
}
