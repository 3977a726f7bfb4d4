// Why comparing gaps finds just the items that go along, and leaves the others in their homes.

part of spots

spec fn Placing.has_gaps(self, homes: [Gap], stretches: [Gap]) -> Bool {
  has_landmarks(@chosen, @is_unmoved, @remaining)
    and homes.size == @is_unmoved.size
    and stretches.size == @is_unmoved.size
    and (every id, gap in homes {
      if @chosen.holds(id) { is_gap_of(gap, id, @chosen, @is_unmoved, @remaining) }
    })
    and every id, gap in stretches {
      if @remaining.holds(id) { is_gap_of(gap, id, @remaining, @is_unmoved, @remaining) }
    }
}

proof fn carried_by_gaps(
  placing: Placing,
  homes: [Gap],
  stretches: [Gap],
  left: Id,
  id: Id,
  right: Id,
) {
  require placing.has_gaps(homes, stretches), placing.are_neighbors(left, id, right)
  require not placing.remaining.holds(id)
  claim placing.is_carried(left, id, right)
    == (not placing.is_unmoved[left]
      and not placing.is_unmoved[right]
      and stretches[left] == stretches[right]
      and stretches[left] != homes[id])

  // If two gaps differ, the unmoved item that starts the later one tells them apart.
  Placing { chosen, remaining, is_unmoved } = placing
  if not is_unmoved[left] and not is_unmoved[right] {
    if stretches[left] != stretches[right] {
      cut = remaining.ids[max(stretches[left], stretches[right])]
      prove is_unmoved[cut] and remaining.is_between(left, cut, right)
    } else if stretches[left] != homes[id] {
      cut = remaining.ids[max(stretches[left], homes[id])]
      prove is_unmoved[cut] and remaining.precedes(cut, left) != chosen.precedes(cut, id)
    }
  }
}
