// What's known partway through ranking the chains.

part of slots

spec fn are_slots_so_far(
  slots: [Slot],
  heads: [Slot],
  layout: Layout,
  is_done: [Bool],
  rank: Int,
) -> Bool {
  is_done.size == slots.size and every id, slot in slots {
    if is_done[id] and heads.get(layout.chain(id)) is some(head) {
      slot.gap == head.gap
        and slot.lean == head.lean
        and slot.yields == head.yields
        and slot.rank < rank
        and every other, later in slots {
          if is_done[other]
              and (layout.chain(id) < layout.chain(other) or layout.precedes(id, other)) {
            slot.rank < later.rank
          }
        }
    }
  }
}

// Whether the ids that are done are those before this step of this chain.
spec fn has_reached(is_done: [Bool], layout: Layout, chain: Int, step: Int) -> Bool {
  is_done.size == layout.chains.size and every id, mark in is_done {
    mark
      == (0 <= layout.chain(id) < chain or (layout.chain(id) == chain and layout.step(id) < step))
  }
}
