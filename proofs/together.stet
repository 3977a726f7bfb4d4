// Why nothing gets between two items that a side put side by side, but what NOTES.md allows.

part of weave

// Whether the order has the id between a and b, which this side put side by side.
spec fn intrudes(plan: Plan, own: Placer, a: Int, id: Int, b: Int) -> Bool {
  is_plan(plan)
    and own is :ours | :theirs
    and are_adjacent(plan.context, own, a, b)
    and plan.order.precedes(a, id)
    and plan.order.precedes(id, b)
}

spec fn are_adjacent(context: Context, own: Placer, a: Int, b: Int) -> Bool {
  context.has_chosen(own, a)
    and context.has_chosen(own, b)
    and context.list(own).precedes(a, b)
    and every id, seen in context.stance(own).view {
      seen == :nobody or not context.list(own).is_between(a, id, b)
    }
}

proof fn pair_is_in_order(plan: Plan, own: Placer, a: Int, b: Int) {
  require is_plan(plan), own is :ours | :theirs, plan.woven().are_side_by_side(own, a, b)
  claim are_adjacent(plan.context, own, a, b) and plan.order.precedes(a, b)

  has_same_choices(plan)
  splits_are_carriers(plan)
  prove are_adjacent(plan.context, own, a, b)
  block_keeps_order(plan, own, a, b)
}

// The pair is in one piece, or else one of them is shared, and is the other's neighbor.
proof fn pair_is_in_pieces(plan: Plan, own: Placer, a: Int, b: Int) {
  require is_plan(plan), own is :ours | :theirs, are_adjacent(plan.context, own, a, b)
  claim if plan.placer(a) == own and plan.placer(b) == own { plan.piece(a) == plan.piece(b) }
  claim if plan.placer(a) == own and plan.placer(b) != own { plan.pieces[plan.piece(a)].right == b }
  claim if plan.placer(a) != own and plan.placer(b) == own { plan.pieces[plan.piece(b)].left == a }

  prove plan.context.is_valid()

  has_its_role(plan.context, own, a)
  has_its_role(plan.context, own, b)
  if plan.placer(a) == own { sits_in_its_piece(plan, own, a) }
  if plan.placer(b) == own { sits_in_its_piece(plan, own, b) }
}

proof fn rider_is_allowed(plan: Plan, own: Placer, a: Int, id: Int, b: Int) {
  require intrudes(plan, own, a, id, b), plan.rides_from(id, a)
  claim plan.woven().may_get_inside(own, a, id, b)

  (woven, owner) = (plan.woven(), plan.placer(id))
  rider_lands_after(plan, id)
  rider_is_carried(plan, owner, id)
  (left, right) = plan.carriers(owner, id)
  if plan.ahead(id) != a {
    prove woven.is_carried_inside(owner, a, left, id, right, b)
  } else if owner != own {
    prove woven.is_put_inside(own, a, left, id, right)
  } else {
    own_rider_comes_next(plan, own, a, id, b)
  }
}

// The only piece of a side's that lands after an item of its own is the next one.
proof fn own_rider_comes_next(plan: Plan, own: Placer, a: Int, id: Int, b: Int) {
  require is_plan(plan), own is :ours | :theirs, are_adjacent(plan.context, own, a, b)
  require plan.placer(id) == own, plan.ahead(id) == a
  claim not plan.order.precedes(id, b)

  sits_in_its_piece(plan, own, id)
  has_its_role(plan.context, own, b)
  has_its_ride(plan.context, plan.pieces, plan.seats, plan.rides, own, id)
  if plan.context.hosts(own, id) is some(pair) { hosts_are_chosen(plan.context, own, id, pair) }
  prove plan.pieces[plan.piece(id)].left == a
  prove plan.piece(b) == plan.piece(id)
  piece_keeps_order(plan, own, id, b)
}

// Whether the id is a piece's, and all three are where their sides put them.
spec fn stays_between(plan: Plan, own: Placer, a: Int, id: Int, b: Int) -> Bool {
  intrudes(plan, own, a, id, b)
    and plan.is_grounded(own, a)
    and plan.is_grounded(own, b)
    and not plan.went_along(id)
}

proof fn intruder_is_the_other_sides(plan: Plan, own: Placer, a: Int, id: Int, b: Int) {
  require stays_between(plan, own, a, id, b)
  claim plan.placer(id) == opposite(own)

  prove plan.context.is_valid()

  if plan.is_grounded(own, id) {
    if plan.placer(id) == own { sits_in_its_piece(plan, own, id) }
    if plan.list(own).precedes(id, a) { pair_keeps_order(plan, own, id, a) }
    if plan.list(own).precedes(b, id) { pair_keeps_order(plan, own, b, id) }
  }
}

// A piece that's joined to the start of its gap leans there. Only one that's joined there too can
// go before it, unless it's joined at both ends.
proof fn piece_after_agreed(plan: Plan, own: Placer, a: Int, id: Int, b: Int) {
  require stays_between(plan, own, a, id, b), plan.placer(a) == :both, plan.placer(b) == own
  claim plan.woven().may_get_inside(own, a, id, b)

  (woven, other) = (plan.woven(), opposite(own))
  has_same_choices(plan)
  pair_is_in_pieces(plan, own, a, b)
  intruder_is_the_other_sides(plan, own, a, id, b)
  sits_in_its_piece(plan, own, b)
  sits_in_its_piece(plan, other, id)
  (piece, intruder) = (plan.pieces[plan.piece(b)], plan.pieces[plan.piece(id)])
  prove plan.list(:ours).indexes[a] == piece.gap
  prove intruder.gap == piece.gap and intruder.lean <= piece.lean
  if piece.right is some(end) and plan.placer(end) == :both and plan.context.has_chosen(own, end) {
    prove plan.list(other).is_between(a, id, end)
    prove woven.are_in_one_block(own, a, end)
    prove woven.is_put_inside(own, a, a, id, end)
  } else {
    nested_is_shared(plan.context.sides, plan.context.nesting)
    prove piece.lean <= -2
    prove intruder.left is some(start)
      and plan.placer(start) == :both
      and plan.context.has_chosen(other, start)
    prove intruder.left == a
    prove woven.are_in_one_block(other, a, id)
  }
}

// The same holds at the end of a gap.
proof fn piece_before_agreed(plan: Plan, own: Placer, a: Int, id: Int, b: Int) {
  require stays_between(plan, own, a, id, b), plan.placer(a) == own, plan.placer(b) == :both
  claim plan.woven().may_get_inside(own, a, id, b)

  (woven, other) = (plan.woven(), opposite(own))
  has_same_choices(plan)
  pair_is_in_pieces(plan, own, a, b)
  intruder_is_the_other_sides(plan, own, a, id, b)
  sits_in_its_piece(plan, own, a)
  sits_in_its_piece(plan, other, id)
  (piece, intruder) = (plan.pieces[plan.piece(a)], plan.pieces[plan.piece(id)])
  intruder_leans_later(plan, own, a, id, b)
  if piece.left is some(start)
      and plan.placer(start) == :both
      and plan.context.has_chosen(own, start) {
    prove plan.list(other).is_between(start, id, b)
    prove woven.are_in_one_block(own, a, start) and woven.are_in_one_block(own, a, b)
    prove woven.is_put_inside(own, a, start, id, b)
  } else {
    nested_is_shared(plan.context.sides, plan.context.nesting)
    prove piece.lean >= 2
    prove intruder.right is some(end)
      and plan.placer(end) == :both
      and plan.context.has_chosen(other, end)
    prove intruder.right == b by {
      if intruder.right is some(end) {
        prove plan.list(other).precedes(id, b) and plan.list(own).precedes(a, end)
        prove not plan.list(other).precedes(b, end) and not plan.list(own).precedes(end, b)
        prove plan.context.sides.agree_on_order(b, end)
          and plan.context.sides.agree_on_order(end, b)
      }
    }

    prove woven.are_in_one_block(other, id, b)
  }
}

proof fn intruder_leans_later(plan: Plan, own: Placer, a: Int, id: Int, b: Int) {
  require stays_between(plan, own, a, id, b), plan.placer(a) == own, plan.placer(b) == :both
  require plan.placer(id) == opposite(own)

  spec (piece, intruder) = (plan.pieces[plan.piece(a)], plan.pieces[plan.piece(id)])
  claim intruder.gap == piece.gap and intruder.lean >= piece.lean

  prove plan.goes_first(a, id)
  prove plan.gap(a) == piece.gap and plan.lean(a) == piece.lean
  prove plan.gap(id) == intruder.gap and plan.lean(id) == intruder.lean
  prove plan.list(:ours).indexes[b] is some(end) and intruder.gap < end
  sits_in_its_piece(plan, own, a)
  sits_in_its_piece(plan, opposite(own), id)
}

proof fn piece_between_agreed(plan: Plan, own: Placer, a: Int, id: Int, b: Int) {
  require stays_between(plan, own, a, id, b), plan.placer(a) == :both, plan.placer(b) == :both
  claim plan.woven().may_get_inside(own, a, id, b)

  has_same_choices(plan)
  intruder_is_the_other_sides(plan, own, a, id, b)
  sits_in_its_piece(plan, opposite(own), id)
  prove plan.woven().is_put_inside(own, a, a, id, b)
}

proof fn intruder_is_inside_host(
  plan: Plan,
  own: Placer,
  a: Int,
  id: Int,
  b: Int,
  pair: Neighbors,
) {
  require intrudes(plan, own, a, id, b), plan.placer(b) != own
  require plan.is_bound(own, a), plan.context.hosts(own, a) == pair
  require plan.is_bound(own, b), plan.context.hosts(own, b) == pair
  claim plan.woven().may_get_inside(own, a, id, b)

  bound_is_carried(plan, own, a, pair)
  bound_is_carried(plan, own, b, pair)
  if plan.order.precedes(pair.left, a) {
    prove plan.woven().is_inside_host(own, pair.left, id, b, pair.right)
  } else {
    prove plan.woven().is_inside_host(own, pair.right, id, b, pair.left)
  }
}

// The cases go by how the pair is held together: in one piece, bound to hosts, or beside an agreed
// item.
proof fn intruder_is_allowed(plan: Plan, own: Placer, a: Int, id: Int, b: Int) {
  require intrudes(plan, own, a, id, b)
  claim plan.woven().may_get_inside(own, a, id, b)

  pair_is_in_pieces(plan, own, a, b)
  if plan.placer(a) == own and plan.placer(b) == own {
    intruder_is_a_rider(plan, own, a, id, b)
    rider_is_allowed(plan, own, a, id, b)  // Any rider may get in.
    return
  }

  if plan.placer(a) == own and plan.piece(a) == plan.piece(b) { piece_keeps_order(plan, own, a, b) }
  pair_has_one_fate(plan, own, a, b)
  if plan.context.goes(own, a) and plan.context.hosts(own, a) is some(pair) {
    if plan.placer(b) == own {
      bound_has_a_stop(plan, own, b, pair)
      has_its_ride(plan.context, plan.pieces, plan.seats, plan.rides, own, b)
      only_riders_come_first(plan, id, b)
      rider_is_allowed(plan, own, a, id, b)  // So the intruder is a rider here too.
    } else {
      intruder_is_inside_host(plan, own, a, id, b, pair)
    }
  } else if plan.went_along(id) {
    rider_lands_after(plan, id)
    if plan.order.precedes(plan.ahead(id), a) { only_riders_come_first(plan, a, id) }
    rider_is_allowed(plan, own, a, id, b)
  } else if plan.placer(b) == own {
    piece_after_agreed(plan, own, a, id, b)
  } else if plan.placer(a) == own {
    piece_before_agreed(plan, own, a, id, b)
  } else {
    piece_between_agreed(plan, own, a, id, b)
  }
}

// Only a rider gets inside a piece.
proof fn intruder_is_a_rider(plan: Plan, own: Placer, a: Int, id: Int, b: Int) {
  require intrudes(plan, own, a, id, b), plan.placer(a) == own, plan.piece(a) == plan.piece(b)
  claim plan.rides_from(id, a)

  if plan.piece(id) == plan.piece(a) {
    piece_keeps_order(plan, own, a, id)
    piece_keeps_order(plan, own, id, b)
    prove plan.context.is_valid()
  }

  only_riders_are_tied_in(plan, a, id, b)
}

proof fn plan_keeps_blocks(plan: Plan, own: Placer) {
  require is_plan(plan), own is :ours | :theirs
  claim plan.woven().keeps_blocks(own)

  woven = plan.woven()
  prove every a in 0..woven.placers.size {
    every b in 0..woven.placers.size {
      if woven.are_side_by_side(own, a, b) { woven.order.precedes(a, b) }
    }
  } by {
    pair_is_in_order(plan, own, a, b)
  }

  prove every a in 0..woven.placers.size {
    every b in 0..woven.placers.size {
      every id in 0..woven.placers.size {
        if woven.are_side_by_side(own, a, b)
            and woven.order.precedes(a, id)
            and woven.order.precedes(id, b) {
          woven.may_get_inside(own, a, id, b)
        }
      }
    }
  } by {
    intruder_is_allowed(plan, own, a, id, b)
  }
}
