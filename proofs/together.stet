// Why nothing gets between two items that a side put side by side, but what NOTES.md allows.

part of weave

// Whether the order has the id between a and b, which this side put side by side.
spec fn intrudes(woven: Woven, plan: Plan, own: Placer, a: Int, id: Int, b: Int) -> Bool {
  is_plan(woven, plan)
    and follows_plan(woven, plan)
    and own is :ours | :theirs
    and woven.are_side_by_side(own, a, b)
    and woven.order.precedes(a, id)
    and woven.order.precedes(id, b)
}

// The pair is in one block, or else one is settled, and then the other's block can't be a rider.
proof fn pair_is_in_order(woven: Woven, plan: Plan, own: Placer, a: Int, b: Int) {
  require is_plan(woven, plan), follows_plan(woven, plan), own is :ours | :theirs
  require woven.are_side_by_side(own, a, b)
  claim woven.order.precedes(a, b)
  claim if woven.placers[a] == own and woven.placers[b] == own {
    plan.block(a) == plan.block(b) and plan.layout.precedes(a, b)
  }

  claim if woven.placers[a] == own and woven.placers[b] == :both {
    block = plan.blocks[plan.block(a)]
    not plan.rides(a) and block.right == b and block.last() == a
  }

  claim if woven.placers[a] == :both and woven.placers[b] == own {
    block = plan.blocks[plan.block(b)]
    not plan.rides(b) and block.left == a and block.first() == b
  }

  if woven.placers[a] == own { is_in_its_block(woven, plan, own, a) }
  if woven.placers[b] == own { is_in_its_block(woven, plan, own, b) }
  if woven.placers[a] == :both or woven.placers[b] == :both {
    pair_keeps_order(woven, plan, own, a, b)
  }
}

// Only a rider gets inside a block that has no settled item there.
proof fn inside_a_block(woven: Woven, plan: Plan, own: Placer, a: Int, id: Int, b: Int) {
  require intrudes(woven, plan, own, a, id, b)
  require woven.placers[a] == own and woven.placers[b] == own
  claim woven.may_get_inside(own, a, id, b)

  pair_is_in_order(woven, plan, own, a, b)
  is_in_its_block(woven, plan, own, b)
  prove woven.placers[id] is :ours | :theirs
  prove plan.layout.precedes(a, id) and plan.layout.precedes(id, b)
  prove is_inside(a, id, b, plan.seats, plan.layout)
  rider_is_carried(woven, plan, woven.placers[id], id)
  left = plan.blocks[plan.block(id)].left else 0
  right = plan.blocks[plan.block(id)].right else 0
  if plan.block(left) == plan.block(a) {
    prove woven.is_put_inside(own, a, left, id, right)
  } else {
    prove is_inside(a, left, b, plan.seats, plan.layout)
    prove is_inside(a, right, b, plan.seats, plan.layout)
    prove woven.is_carried_inside(own, a, left, id, right, b)
  }
}

// Next to a settled item, what gets inside is one of the other side's blocks, with all its riders.
proof fn intruder_is_a_chain(woven: Woven, plan: Plan, own: Placer, a: Int, id: Int, b: Int) {
  require intrudes(woven, plan, own, a, id, b)
  require woven.placers[a] == :both or woven.placers[b] == :both
  claim plan.rides(id) or woven.placers[id] == opposite(own)
  claim woven.placers[id] is :ours | :theirs
  claim plan.layout.chain(id) != plan.layout.chain(a)
    and plan.layout.chain(id) != plan.layout.chain(b)

  pair_is_in_order(woven, plan, own, a, b)
  if woven.placers[id] == :both or (woven.placers[id] == own and not plan.rides(id)) {
    if woven.placers[id] == own { is_in_its_block(woven, plan, own, id) }
    if woven.list(own).precedes(id, a) { pair_keeps_order(woven, plan, own, id, a) }
    if woven.list(own).precedes(b, id) { pair_keeps_order(woven, plan, own, b, id) }
  }
}

proof fn rider_beside_settled(woven: Woven, plan: Plan, own: Placer, a: Int, id: Int, b: Int) {
  require intrudes(woven, plan, own, a, id, b), plan.rides(id)
  require woven.placers[a] == :both or woven.placers[b] == :both
  claim woven.may_get_inside(own, a, id, b)

  intruder_is_a_chain(woven, plan, own, a, id, b)
  rider_is_carried(woven, plan, woven.placers[id], id)
  left = plan.blocks[plan.block(id)].left else 0
  right = plan.blocks[plan.block(id)].right else 0
  prove plan.layout.is_between(left, id, right)
  prove woven.order.is_between(a, left, b) and woven.order.is_between(a, right, b)
  prove woven.is_carried_inside(own, a, left, id, right, b)
}

// A block that's joined to the start of its gap leans there. Only one that's joined there too can
// go before it, unless it's joined at both ends.
proof fn block_after_settled(woven: Woven, plan: Plan, own: Placer, a: Int, id: Int, b: Int) {
  require intrudes(woven, plan, own, a, id, b), not plan.rides(id)
  require woven.placers[a] == :both and woven.placers[b] == own
  claim woven.may_get_inside(own, a, id, b)

  pair_is_in_order(woven, plan, own, a, b)
  intruder_is_a_chain(woven, plan, own, a, id, b)
  is_in_its_block(woven, plan, own, b)
  is_in_its_block(woven, plan, opposite(own), id)
  (block, intruder) = (plan.blocks[plan.block(b)], plan.blocks[plan.block(id)])
  prove intruder.gap == block.gap and intruder.lean <= block.lean
  if block.right is some(end) and woven.has_chosen(own, end) {
    prove woven.is_put_inside(own, a, a, id, end)
  } else {
    prove intruder.left == a
    prove woven.are_in_one_block(opposite(own), a, id)
  }
}

// The same holds at the end of a gap.
proof fn block_before_settled(woven: Woven, plan: Plan, own: Placer, a: Int, id: Int, b: Int) {
  require intrudes(woven, plan, own, a, id, b), not plan.rides(id)
  require woven.placers[a] == own and woven.placers[b] == :both
  claim woven.may_get_inside(own, a, id, b)

  pair_is_in_order(woven, plan, own, a, b)
  intruder_is_a_chain(woven, plan, own, a, id, b)
  is_in_its_block(woven, plan, own, a)
  is_in_its_block(woven, plan, opposite(own), id)
  (block, intruder) = (plan.blocks[plan.block(a)], plan.blocks[plan.block(id)])
  prove intruder.gap == block.gap and intruder.lean >= block.lean
  if block.left is some(start) and woven.has_chosen(own, start) {
    prove woven.is_put_inside(own, a, start, id, b)
  } else {
    prove intruder.right == b
    prove woven.are_in_one_block(opposite(own), id, b)
  }
}

proof fn intruder_is_allowed(woven: Woven, plan: Plan, own: Placer, a: Int, id: Int, b: Int) {
  require intrudes(woven, plan, own, a, id, b)
  claim woven.may_get_inside(own, a, id, b)

  if woven.placers[a] == own and woven.placers[b] == own {
    inside_a_block(woven, plan, own, a, id, b)
  } else if plan.rides(id) {
    rider_beside_settled(woven, plan, own, a, id, b)
  } else if woven.placers[b] == own {
    block_after_settled(woven, plan, own, a, id, b)
  } else if woven.placers[a] == own {
    block_before_settled(woven, plan, own, a, id, b)
  } else {
    intruder_is_a_chain(woven, plan, own, a, id, b)
    is_in_its_block(woven, plan, opposite(own), id)
    prove woven.is_put_inside(own, a, a, id, b)
  }
}

proof fn plan_keeps_blocks(woven: Woven, plan: Plan, own: Placer) {
  require is_plan(woven, plan), follows_plan(woven, plan), own is :ours | :theirs
  claim woven.keeps_blocks(own)

  prove every a in 0..woven.placers.size {
    every b in 0..woven.placers.size {
      if woven.are_side_by_side(own, a, b) { woven.order.precedes(a, b) }
    }
  } by {
    pair_is_in_order(woven, plan, own, a, b)
  }

  prove every a in 0..woven.placers.size {
    every b in 0..woven.placers.size {
      every id in 0..woven.placers.size {
        if woven.are_side_by_side(own, a, b)
            and woven.order.precedes(a, id)
            and woven.order.precedes(id, b) {
          woven.may_get_inside(own, a, id, b)
        }
      }
    }
  } by {
    intruder_is_allowed(woven, plan, own, a, id, b)
  }
}
