// Why the slots put the items where they belong.

part of weave

// There's only one way to put all of a list's ids in its order.
proof fn same_order(list: Listing, ids: [Id]) {
  require every id in list.ids { ids.has(id) }
  require every id in ids { list.holds(id) }
  require every second in 0..ids.size {
    every first in 0..second { list.precedes(ids[first], ids[second]) }
  }

  claim ids == list.ids

  same_members_sorted(ids, list.ids, (a, b) => list.precedes(a, b))
}

// Each of the three rules holds for each side.
proof fn plan_is_right(plan: Plan) {
  require is_plan(plan)
  claim plan.woven().is_right()

  plan_keeps_places(plan, :ours)
  plan_keeps_places(plan, :theirs)  // The same holds for their side.
  plan_goes_along(plan, :ours)
  plan_goes_along(plan, :theirs)  // The same holds for their side.
  plan_keeps_blocks(plan, :ours)
  plan_keeps_blocks(plan, :theirs)  // The same holds for their side.
}
