// Why just the riders, and the items that they're bound to, leave their side's order.

part of weave

spec fn Plan.woven(self) -> Woven {
  Woven {
    sides: @context.sides,
    nesting: @context.nesting,
    placers: @context.placers,
    order: @order,
  }
}

proof fn has_same_choices(plan: Plan) {
  require is_plan(plan)
  claim plan.context.is_valid()
  claim every id in 0..plan.seats.size {
    plan.woven().has_chosen(:ours, id) == plan.context.has_chosen(:ours, id)
      and plan.woven().has_chosen(:theirs, id) == plan.context.has_chosen(:theirs, id)
  }
}

proof fn stretch_is_one_block(plan: Plan, own: Placer, a: Int, b: Int) {
  require is_plan(plan), own is :ours | :theirs
  claim plan.woven().has_chosen_between(own, a, b) == keeps_nothing_between(
    a,
    b,
    side_of(own, plan.context.sides),
    side_of(opposite(own), plan.context.sides),
  )

  prove every id in 0..plan.seats.size {
    if plan.list(own).holds(id) {
      plan.context.is_anchor(own, id)
        == (plan.order.holds(id)
          and not plan.woven().has_chosen(own, id)
          and not plan.woven().has_lost(own, id))
    }
  } by {
    has_its_role(plan.context, own, id)
  }
}

proof fn bound_is_carried(plan: Plan, own: Placer, id: Int, pair: Neighbors) {
  require is_plan(plan),
    own is :ours | :theirs,
    plan.is_bound(own, id),
    plan.context.hosts(own, id) == pair
  claim plan.woven().is_carried(own, pair.left, id, pair.right)
  claim plan.woven().are_in_one_block(opposite(own), pair.left, plan.stop(own, id))
  claim plan.woven().are_in_one_block(opposite(own), pair.right, plan.stop(own, id))

  stop = plan.stop(own, id)
  has_same_choices(plan)
  bound_has_a_stop(plan, own, id, pair)
  hosts_are_chosen(plan.context, own, id, pair)
  stop_is_in_host(plan.context, own, id, pair, stop)
  bound_lands_between(plan, own, id, pair)
  stretch_is_one_block(plan, own, pair.left, pair.right)
  stretch_is_one_block(plan, opposite(own), pair.left, pair.right)
}

// The two that a rider goes along with.
spec fn Plan.carriers(self, own: Placer, id: Int) -> (Int, Int) {
  if @is_bound(own, id) and @context.hosts(own, id) is some(pair) { return (pair.left, pair.right) }
  piece = @pieces.get(@piece(id)) else return (-1, -1)
  (piece.left else -1, piece.right else -1)
}

proof fn rider_is_carried(plan: Plan, own: Placer, id: Int) {
  require is_plan(plan), own is :ours | :theirs, plan.placer(id) == own, plan.went_along(id)
  claim plan.woven().is_carried(own, plan.carriers(own, id).0, id, plan.carriers(own, id).1)
  claim plan.woven().are_in_one_block(opposite(own), plan.carriers(own, id).0, plan.ahead(id))
  claim plan.woven().are_in_one_block(opposite(own), plan.carriers(own, id).1, plan.ahead(id))

  if plan.is_bound(own, id) and plan.context.hosts(own, id) is some(pair) {
    bound_is_carried(plan, own, id, pair)
  } else {
    (left, right) = plan.carriers(own, id)
    has_same_choices(plan)
    rider_lands_after(plan, id)
    sits_in_its_piece(plan, own, id)
    has_its_ride(plan.context, plan.pieces, plan.seats, plan.rides, own, id)
    prove not is_beside_shared(plan.pieces[plan.piece(id)], plan.context, own)
    free_lands_between(plan, own, id, left, right)
    block_is_one_stretch(plan.context, opposite(own), left, right)
    stretch_is_one_block(plan, opposite(own), left, right)
    prove plan.woven().has_chosen_between(own, left, right)
  }
}

proof fn splits_are_carriers(plan: Plan) {
  require is_plan(plan)
  claim every split, seen in plan.context.their_view {
    if seen != :nobody and plan.woven().has_lost(:theirs, split) {
      plan.woven().is_carrier(:theirs, split)
    }
  }

  prove every split in 0..plan.seats.size {
    every id in 0..plan.seats.size {
      if plan.goes_with(id, split) { plan.woven().is_carrier(:theirs, split) }
    }
  } by {
    neighbor_is_carrier(plan, id, split)
  }
}

proof fn neighbor_is_carrier(plan: Plan, id: Int, neighbor: Int) {
  require is_plan(plan), plan.goes_with(id, neighbor)
  claim plan.woven().is_carrier(:theirs, neighbor)

  has_its_ride(plan.context, plan.pieces, plan.seats, plan.rides, :theirs, id)
  rider_is_carried(plan, :theirs, id)
  (left, right) = plan.carriers(:theirs, id)
  prove plan.woven().is_carried(:theirs, right, id, left)
}

proof fn staying_is_grounded(plan: Plan, own: Placer, id: Int) {
  require is_plan(plan), own is :ours | :theirs, plan.woven().stays(own, id)
  claim plan.is_grounded(own, id)

  has_its_role(plan.context, own, id)
  if plan.placer(id) == own and plan.went_along(id) { rider_is_carried(plan, own, id) }
  if plan.placer(id) == opposite(own) and plan.context.hosts(own, id) is some(pair) {
    bound_is_carried(plan, own, id, pair)
  }
}

proof fn plan_keeps_places(plan: Plan, own: Placer) {
  require is_plan(plan), own is :ours | :theirs
  claim plan.woven().keeps_places(own)

  woven = plan.woven()
  prove every a in 0..woven.placers.size {
    every b in 0..woven.placers.size {
      if woven.stays(own, a) and woven.stays(own, b) and woven.list(own).precedes(a, b) {
        woven.order.precedes(a, b)
      }
    }
  } by {
    staying_is_grounded(plan, own, a)
    staying_is_grounded(plan, own, b)
    pair_keeps_order(plan, own, a, b)
  }
}

// A piece that was sent between two anchors has them as its hosts.
proof fn sent_has_hosts(plan: Plan, own: Placer, left: Int, id: Int, right: Int) {
  require is_plan(plan), own is :ours | :theirs, plan.woven().must_go_along(own, left, id, right)
  require plan.list(own).precedes(left, right)
  claim plan.context.hosts(own, id) is some(pair) and pair.left == left and pair.right == right
  claim plan.context.are_together(opposite(own), left, right)

  (context, other) = (plan.context, opposite(own))
  has_same_choices(plan)
  splits_are_carriers(plan)
  has_its_role(context, other, left)
  has_its_role(context, other, right)
  stretch_is_one_block(plan, own, left, right)
  stretch_is_one_block(plan, other, left, right)
  prove context.is_anchor(own, left) and context.is_anchor(own, right)
  prove is_sent_into(left, id, right, side_of(own, context.sides), side_of(other, context.sides))
}

// A member of a circle was sent inside another block.
proof fn sent_goes(plan: Plan, own: Placer, id: Int, pair: Neighbors) {
  require is_plan(plan), own is :ours | :theirs, plan.context.hosts(own, id) == pair
  require plan.context.are_together(opposite(own), pair.left, pair.right)
  require not plan.woven().is_sent_inside(opposite(own), pair.left)
  claim plan.context.goes(own, id)

  context = plan.context
  has_same_choices(plan)
  hosts_are_chosen(context, own, id, pair)
  if own == :theirs and context.nesting.circles.is_member[pair.left] {
    member_leads_on(context.nesting.circles, pair.left)
    prove context.hosts(:theirs, pair.left) is none
    if context.hosts(:ours, pair.left) is some(outer) {
      hosts_are_chosen(context, :ours, pair.left, outer)
      stretch_is_one_block(plan, :ours, outer.left, outer.right)
      stretch_is_one_block(plan, :theirs, outer.left, outer.right)
      prove plan.woven().is_sent_between(:ours, outer.left, pair.left, outer.right)
    }
  }
}

// A piece that shares nothing has its hosts as its neighbors, unless its block is split.
proof fn free_has_its_hosts(plan: Plan, own: Placer, id: Int, pair: Neighbors) {
  require is_plan(plan), own is :ours | :theirs, plan.placer(id) == own
  require plan.context.hosts(own, id) == pair,
    not plan.woven().is_split_between(own, pair.left, pair.right)
  require plan.context.are_together(opposite(own), pair.left, pair.right)
  require not is_beside_shared(plan.pieces[plan.piece(id)], plan.context, own)
  claim plan.ahead(id) == plan.context.first(opposite(own), pair.left, pair.right)

  (context, piece) = (plan.context, plan.pieces[plan.piece(id)])
  sits_in_its_piece(plan, own, id)
  hosts_are_chosen(context, own, id, pair)
  has_its_role(context, own, pair.left)
  has_its_role(context, own, pair.right)
  splits_are_carriers(plan)
  prove every each in 0..plan.seats.size {
    if plan.list(own).is_between(pair.left, each, pair.right) {
      context.stance(own).view[each] == :nobody or context.has_chosen(own, each)
    }
  }

  prove piece.left == pair.left and piece.right == pair.right
  prove own == :ours or not context.pins.holds(pair.left, piece.ids, pair.right)
  has_its_ride(context, plan.pieces, plan.seats, plan.rides, own, id)
}

proof fn sent_lands_between(plan: Plan, own: Placer, left: Int, id: Int, right: Int) {
  require is_plan(plan), own is :ours | :theirs, plan.woven().must_go_along(own, left, id, right)
  require plan.list(own).precedes(left, right)
  claim plan.order.is_between(left, id, right)

  has_same_choices(plan)
  sent_has_hosts(plan, own, left, id, right)
  pair = plan.context.hosts(own, id) else return
  sent_goes(plan, own, id, pair)
  if plan.is_bound(own, id) {
    bound_lands_between(plan, own, id, pair)
  } else {
    free_has_its_hosts(plan, own, id, pair)
    ahead = plan.ahead(id)
    has_its_role(plan.context, opposite(own), ahead)
    if plan.piece(ahead) == plan.piece(id) { piece_keeps_order(plan, own, id, ahead) }
    if plan.placer(ahead) == opposite(own) and plan.went_along(ahead) {
      rider_is_carried(plan, opposite(own), ahead)
    }

    free_lands_between(plan, own, id, left, right)
  }
}

proof fn plan_goes_along(plan: Plan, own: Placer) {
  require is_plan(plan), own is :ours | :theirs
  claim plan.woven().goes_along(own)

  woven = plan.woven()
  prove every left in 0..woven.placers.size {
    every id in 0..woven.placers.size {
      every right in 0..woven.placers.size {
        if woven.must_go_along(own, left, id, right) and woven.list(own).precedes(left, right) {
          woven.order.is_between(left, id, right)
        }
      }
    }
  } by {
    sent_lands_between(plan, own, left, id, right)
  }
}
