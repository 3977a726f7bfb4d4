// Why the slots put the items where they belong.

part of weave

// Whether each chain's ids have the spot of its first piece, and the ranks go up along each chain,
// and from one to the next.
spec fn are_slots(slots: [Slot], spots: [Spot], layout: Layout) -> Bool {
  every id, slot in slots {
    if spots.get(layout.chain(id)) is some(spot) {
      slot.0 == spot.gap
        and slot.1 == spot.lean
        and slot.2 == spot.yields
        and every other, later in slots {
          if layout.chain(id) < layout.chain(other) or layout.precedes(id, other) {
            slot.3 < later.3
          }
        }
    }
  }
}

spec fn are_slots_so_far(
  slots: [Slot],
  spots: [Spot],
  layout: Layout,
  is_done: [Bool],
  rank: Int,
) -> Bool {
  is_done.size == slots.size and every id, slot in slots {
    if is_done[id] and spots.get(layout.chain(id)) is some(spot) {
      slot.0 == spot.gap
        and slot.1 == spot.lean
        and slot.2 == spot.yields
        and slot.3 < rank
        and every other, later in slots {
          if is_done[other]
              and (layout.chain(id) < layout.chain(other) or layout.precedes(id, other)) {
            slot.3 < later.3
          }
        }
    }
  }
}

// Whether the ids that are done are those before this step of this chain.
spec fn has_reached(is_done: [Bool], layout: Layout, chain: Int, step: Int) -> Bool {
  is_done.size == layout.chains.size and every id, mark in is_done {
    mark
      == (0 <= layout.chain(id) < chain or (layout.chain(id) == chain and layout.step(id) < step))
  }
}

// There's only one way to put all of a list's ids in its order.
proof fn same_order(list: Listing, ids: [Id]) {
  require every id in list.ids { ids.has(id) }
  require every id in ids { list.holds(id) }
  require every second in 0..ids.size {
    every first in 0..second { list.precedes(ids[first], ids[second]) }
  }

  claim ids == list.ids

  same_members_sorted(ids, list.ids, (a, b) => list.precedes(a, b))
}

// Each of the three rules holds for each side.
proof fn plan_is_right(plan: Plan) {
  require is_plan(plan)
  claim plan.woven().is_right()

  plan_keeps_places(plan, :ours)
  plan_keeps_places(plan, :theirs)
  plan_goes_along(plan, :ours)
  plan_goes_along(plan, :theirs)
  plan_keeps_blocks(plan, :ours)
  plan_keeps_blocks(plan, :theirs)
}
