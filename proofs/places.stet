// Why sorting by slots puts each side's items where that side has them.

part of weave

// The blocks, and the chains that they make.
spec data Plan {
  their_view: List<Placer>,
  blocks: List<Block>,
  seats: List<Seat?>,
  is_rider: List<Bool>,
  layout: Layout,
}

spec fn Plan.block(self, id: Int) -> Int { block_of(id, @seats) }

spec fn Plan.rides(self, id: Int) -> Bool { @is_rider.get(@block(id)) == true }

// The gap and the lean of the id's chain.
spec fn Plan.gap(self, id: Int) -> Int { @blocks.get(@layout.chain(id))?.gap else 0 }

spec fn Plan.lean(self, id: Int) -> Int { @blocks.get(@layout.chain(id))?.lean else 0 }

spec fn Plan.goes_first(self, a: Int, b: Int) -> Bool {
  if @gap(a) != @gap(b) { return @gap(a) < @gap(b) }
  if @lean(a) != @lean(b) { return @lean(a) < @lean(b) }
  @layout.chain(a) < @layout.chain(b) or @layout.precedes(a, b)
}

spec fn is_plan(woven: Woven, plan: Plan) -> Bool {
  Plan { their_view, blocks, seats, is_rider, layout } = plan
  are_placers(woven.sides, woven.placers)
    and is_their_view(their_view, woven.sides, woven.placers)
    and are_blocks(woven.sides, woven.placers, their_view, blocks)
    and seats.size == woven.placers.size
    and is_rider.size == blocks.size
    and are_seats(blocks, seats)
    and holds_blocks(seats, layout)
    and seats_riders(blocks, seats, is_rider, layout)
    and nests_blocks(blocks, seats, is_rider, layout)
    and has_chains(woven.placers, plan)
}

// Whether the chains have just the items that one side places, each at a step of its own, and each
// block that isn't a rider starts and ends one.
spec fn has_chains(placers: [Placer], plan: Plan) -> Bool {
  every id, placer in placers {
    chain = plan.layout.chain(id)
    if placer is :ours | :theirs {
      0 <= plan.block(id) < plan.blocks.size
        and 0 <= chain < plan.blocks.size
        and -3 <= plan.lean(id)
        and not plan.layout.precedes(id, plan.blocks[chain].first())
        and not plan.layout.precedes(plan.blocks[chain].last(), id)
        and (plan.rides(id) or chain == plan.block(id))
        and every other in 0..placers.size {
          if plan.layout.chain(other) == chain and other != id {
            plan.layout.step(other) != plan.layout.step(id)
          }
        }
    } else {
      plan.block(id) == -1 and chain == -1
    }
  }
}

// Whether the order has the settled items as we do, and the chains in their gaps.
spec fn follows_plan(woven: Woven, plan: Plan) -> Bool {
  Woven { sides, placers, order, .. } = woven
  order.indexes.size == placers.size and every a, placer in placers {
    order.holds(a) == (placer != :nobody) and every b, other in placers {
      if placer == :both and other == :both {
        order.precedes(a, b) == sides.ours.list.precedes(a, b)
      } else if placer is :ours | :theirs and other == :both {
        sides.ours.list.indexes.get(b) is some(some(index))
          and order.precedes(a, b) == (plan.gap(a) < index)
      } else if placer is :ours | :theirs and other is :ours | :theirs {
        order.precedes(a, b) == plan.goes_first(a, b)
      }
    }
  }
}

proof fn chains_make_plan(woven: Woven, plan: Plan, next: [Id?]) {
  require are_placers(woven.sides, woven.placers)
  require is_their_view(plan.their_view, woven.sides, woven.placers)
  require are_blocks(woven.sides, woven.placers, plan.their_view, plan.blocks)
  require plan.seats.size == woven.placers.size, are_seats(plan.blocks, plan.seats)
  require next.size == plan.seats.size, are_chains(plan.blocks, next, plan.is_rider, plan.layout)
  require holds_blocks(plan.seats, plan.layout)
  claim has_chains(woven.placers, plan)
}

proof fn slots_follow_plan(woven: Woven, plan: Plan, slots: [Slot]) {
  require are_placers(woven.sides, woven.placers), has_chains(woven.placers, plan)
  require slots.size == woven.placers.size, woven.order.indexes.size == slots.size
  require are_slots(slots, plan.blocks, plan.layout)
  require every id, placer in woven.placers {
    woven.order.holds(id) == (placer != :nobody)
      and if placer == :both {
        woven.sides.ours.list.indexes[id] is some(index)
          and slots[id].0 == index
          and slots[id].1 == Int.min_value()
      }
  }

  require every second in 0..woven.order.ids.size {
    every first in 0..second {
      slots[woven.order.ids[first]] <= slots[woven.order.ids[second]]
    }
  }

  claim follows_plan(woven, plan)
}

// An id's block is one of its own side's, and all of that block is in one gap.
proof fn is_in_its_block(woven: Woven, plan: Plan, own: Placer, id: Int) {
  require is_plan(woven, plan), own is :ours | :theirs, woven.placers.get(id) == own
  claim fills(plan.blocks[plan.block(id)], woven, plan, own, id)

  block = plan.blocks[plan.block(id)]
  list = woven.list(own)
  prove block.owner(woven.placers) == own
  prove is_whole(block, list, own, view_of(own, woven.placers, plan.their_view))
  prove every other in 0..woven.placers.size {
    (plan.block(other) == plan.block(id)) == block.ids.has(other)
  }
}

// Whether the id's block has just the survivors between its neighbors, and the gap and the lean
// that go with those.
spec fn fills(block: Block, woven: Woven, plan: Plan, own: Placer, id: Int) -> Bool {
  sides = woven.sides
  placers = view_of(own, woven.placers, plan.their_view)
  side = side_of(own, sides)
  list = side.list
  list.holds(id)
    and (if block.left is some(left) {
      is_outsider(left, own, placers) and list.precedes(left, id)
    })
    and (if block.right is some(right) {
      is_outsider(right, own, placers) and list.precedes(id, right)
    })
    and block.lean == pull_of(block.right, side, placers) - pull_of(block.left, side, placers)
    and (block.gap == -1
      or (sides.ours.list.ids.get(block.gap) is some(start) and placers.get(start) == :both))
    and every other, placer in placers {
      is_inside = placer != :nobody
        and list.holds(other)
        and (if block.left is some(left) { list.precedes(left, other) })
        and (if block.right is some(right) { list.precedes(other, right) })
      is_inside == (plan.block(other) == plan.block(id))
        and (if is_inside {
          placer == own and plan.layout.precedes(id, other) == list.precedes(id, other)
        })
        and if placer == :both {
          sides.ours.list.indexes.get(other) is some(some(index))
            and list.holds(other)
            and (block.gap < index) == list.precedes(id, other)
        }
    }
}

proof fn rider_is_carried(woven: Woven, plan: Plan, own: Placer, id: Int) {
  require is_plan(woven, plan), follows_plan(woven, plan)
  require own is :ours | :theirs, woven.placers.get(id) == own, plan.rides(id)
  claim plan.blocks[plan.block(id)].left is some(left)
    and plan.blocks[plan.block(id)].right is some(right)
    and woven.is_carried(own, left, id, right)

  is_in_its_block(woven, plan, own, id)
  left = plan.blocks[plan.block(id)].left else 0
  right = plan.blocks[plan.block(id)].right else 0
  prove plan.layout.is_between(left, id, right) and plan.block(left) == plan.block(right)
  prove woven.placers.get(left) == opposite(own)
  is_in_its_block(woven, plan, opposite(own), right)
  prove woven.order.is_between(left, id, right)
  prove woven.has_chosen_between(opposite(own), left, right)
}

// Two blocks of one side in one gap have a loose tie toward each other, so the first leans no
// further to the end than the second.
proof fn blocks_keep_order(woven: Woven, plan: Plan, own: Placer, a: Int, b: Int) {
  require is_plan(woven, plan), own is :ours | :theirs
  require woven.placers.get(a) == own, woven.placers.get(b) == own
  require not plan.rides(a), not plan.rides(b), woven.list(own).precedes(a, b)
  claim plan.goes_first(a, b)

  is_in_its_block(woven, plan, own, a)
  is_in_its_block(woven, plan, own, b)
  if plan.block(a) != plan.block(b) {
    (one, other) = (plan.blocks[plan.block(a)], plan.blocks[plan.block(b)])
    prove one.owner(woven.placers) == own and other.owner(woven.placers) == own
    prove plan.block(a) < plan.block(b)
    prove one.gap <= other.gap
    prove if one.gap == other.gap { one.lean <= 0 <= other.lean }
  }
}

proof fn pair_keeps_order(woven: Woven, plan: Plan, own: Placer, a: Int, b: Int) {
  require is_plan(woven, plan), follows_plan(woven, plan), own is :ours | :theirs
  require woven.placers.get(a) == :both or (woven.placers.get(a) == own and not plan.rides(a))
  require woven.placers.get(b) == :both or (woven.placers.get(b) == own and not plan.rides(b))
  require woven.list(own).precedes(a, b)
  claim woven.order.precedes(a, b)

  if woven.placers[a] == own { is_in_its_block(woven, plan, own, a) }
  if woven.placers[b] == own { is_in_its_block(woven, plan, own, b) }
  if woven.placers[a] == own and woven.placers[b] == own {
    blocks_keep_order(woven, plan, own, a, b)
  }
}

proof fn plan_keeps_places(woven: Woven, plan: Plan, own: Placer) {
  require is_plan(woven, plan), follows_plan(woven, plan), own is :ours | :theirs
  claim woven.keeps_places(own)

  prove every id, placer in woven.placers {
    if woven.stays(own, id) { placer == :both or (placer == own and not plan.rides(id)) }
  } by {
    if placer == own and plan.rides(id) { rider_is_carried(woven, plan, own, id) }
  }

  prove every a in 0..woven.placers.size {
    every b in 0..woven.placers.size {
      if woven.stays(own, a) and woven.stays(own, b) and woven.list(own).precedes(a, b) {
        woven.order.precedes(a, b)
      }
    }
  } by {
    pair_keeps_order(woven, plan, own, a, b)
  }
}
