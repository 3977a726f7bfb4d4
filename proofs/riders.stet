// Why a block is in order though its pieces ride on different items, and why a rider ends up
// between its neighbors.

part of weave

// Whether the id goes to its hosts with the rest of its block, because that shares an item.
spec fn Plan.is_bound(self, own: Placer, id: Int) -> Bool {
  @context.goes(own, id)
    and (@context.shares(own, id)
      or (@placer(id) == own
        and @pieces.get(@piece(id)) is some(piece)
        and is_beside_shared(piece, @context, own)))
}

// The item of the other side's block that a bound id is, or lands after.
spec fn Plan.stop(self, own: Placer, id: Int) -> Int {
  if @placer(id) == own { @ahead(id) } else { id }
}

proof fn bound_has_a_stop(plan: Plan, own: Placer, id: Int, pair: Neighbors) {
  require is_plan(plan),
    own is :ours | :theirs,
    plan.is_bound(own, id),
    plan.context.hosts(own, id) == pair
  claim plan.context.is_valid() and plan.context.is_stop(own, pair, plan.stop(own, id))
  claim plan.went_along(id) or plan.placer(id) != own
  claim plan.stop(own, id) == plan.context.first(opposite(own), pair.left, pair.right)
    or (plan.context.shares(own, plan.stop(own, id))
      and not plan.list(own).precedes(id, plan.stop(own, id)))

  if plan.placer(id) == own {
    sits_in_its_piece(plan, own, id)
    has_its_ride(plan.context, plan.pieces, plan.seats, plan.rides, own, id)
    stop_is_in_host(plan.context, own, id, pair, plan.ahead(id))
    has_its_role(plan.context, opposite(own), plan.ahead(id))
    prove has_had_its_turn(plan.piece(id), plan.seats, plan.rides, plan.is_spliced)
  }
}

// Whether the id is where its side put it.
spec fn Plan.is_grounded(self, own: Placer, id: Int) -> Bool {
  @placer(id) == :both or (@placer(id) == own and not @went_along(id))
}

// Two ids of a block that aren't in one piece are both bound, or both grounded.
proof fn block_has_one_fate(plan: Plan, own: Placer, a: Int, b: Int) {
  require is_plan(plan), own is :ours | :theirs, plan.context.are_together(own, a, b)
  require a != b, plan.placer(a) != own or plan.piece(a) != plan.piece(b)
  claim if plan.context.goes(own, a) { plan.is_bound(own, a) } else { plan.is_grounded(own, a) }
  claim if plan.placer(a) == own and plan.list(own).precedes(b, a) {
    plan.pieces[plan.piece(a)].left is some(left)
      and plan.context.shares(own, left)
      and not plan.list(own).precedes(left, b)
  }

  prove plan.context.is_valid()

  has_its_role(plan.context, own, a)
  has_its_role(plan.context, own, b)
  if plan.placer(a) == own {
    sits_in_its_piece(plan, own, a)
    prove is_beside_shared(plan.pieces[plan.piece(a)], plan.context, own)
    has_its_ride(plan.context, plan.pieces, plan.seats, plan.rides, own, a)
  }
}

// Whether the two are in one block, or are sure to be where their side put them.
spec fn Plan.are_linked(self, own: Placer, a: Int, b: Int) -> Bool {
  @list(own).precedes(a, b)
    and (@context.are_together(own, a, b) or (@is_grounded(own, a) and @is_grounded(own, b)))
}

// If their block is split between two stops, a visitor has pinned both.
proof fn stops_are_linked(plan: Plan, own: Placer, id: Int, pair: Neighbors, a: Int, b: Int) {
  require is_plan(plan), own is :ours | :theirs
  require plan.context.hosts(own, id) == pair, plan.context.goes(own, id)
  require plan.context.is_stop(own, pair, a), plan.context.is_stop(own, pair, b)
  require plan.list(opposite(own)).precedes(a, b)
  claim plan.are_linked(opposite(own), a, b)

  context = plan.context
  hosts_are_chosen(context, own, id, pair)
  stop_is_in_host(context, own, id, pair, a)
  stop_is_in_host(context, own, id, pair, b)
  if not context.are_together(opposite(own), a, b) {
    prove own == :ours and not context.are_together(:theirs, pair.left, pair.right)
    prove every split in 0..context.placers.size {
      if context.list(:theirs).is_between(a, split, b)
          and context.their_view[split] != :nobody
          and not context.has_chosen(:theirs, split) {
        plan.is_grounded(:theirs, a) and plan.is_grounded(:theirs, b)
      }
    } by {
      split_stop_is_grounded(plan, id, pair, a, split)
      split_stop_is_grounded(plan, id, pair, b, split)  // So is the other stop.
    }
  }
}

proof fn split_stop_is_grounded(plan: Plan, id: Int, pair: Neighbors, stop: Int, split: Int) {
  require is_plan(plan), plan.context.hosts(:ours, id) == pair, plan.context.goes(:ours, id)
  require plan.context.pins.has_visitor.get(pair.left) == true,
    plan.context.is_stop(:ours, pair, stop)
  require plan.list(:theirs).is_between(pair.left, split, pair.right)
  require plan.context.their_view.get(split) != :nobody, not plan.context.has_chosen(:theirs, split)
  claim plan.is_grounded(:theirs, stop)

  context = plan.context
  prove context.is_valid()
  hosts_are_chosen(context, :ours, id, pair)
  stop_is_in_host(context, :ours, id, pair, stop)
  split_has_no_hosts(context, id, pair, stop, split)
  has_its_role(context, :theirs, stop)
  if plan.placer(stop) == :theirs {
    has_its_role(context, :ours, stop)
    prove context.pins.is_pinned.get(stop) == true
    sits_in_its_piece(plan, :theirs, stop)
    has_its_ride(context, plan.pieces, plan.seats, plan.rides, :theirs, stop)
    piece = plan.pieces[plan.piece(stop)]
    if piece.left is some(left) and piece.right is some(right) {
      prove context.list(:theirs).is_between(pair.left, left, pair.right)
        or context.list(:theirs).is_between(pair.left, right, pair.right)
      prove context.pins.holds(left, piece.ids, right)
    }
  }
}

proof fn split_has_no_hosts(context: Context, id: Int, pair: Neighbors, stop: Int, split: Int) {
  require context.is_valid(), context.hosts(:ours, id) == pair
  require context.pins.has_visitor.get(pair.left) == true
  require context.are_in_one_stretch(:theirs, pair.left, stop)
  require context.list(:theirs).is_between(pair.left, split, pair.right)
  require context.their_view.get(split) != :nobody, not context.has_chosen(:theirs, split)
  claim context.hosts(:theirs, stop) is none

  hosts_are_chosen(context, :ours, id, pair)
  stretch_has_one_pair(context, :theirs, pair.left, split)
}

// Whether b comes after a, and after all the riders that follow it.
spec fn Plan.is_beyond(self, a: Int, b: Int) -> Bool {
  opaque

  any id in 0..@seats.size { @ends_riders(a, id, b) }
}

spec fn Plan.ends_riders(self, a: Int, id: Int, b: Int) -> Bool {
  @order.precedes(a, id) and (id == b or @order.precedes(id, b)) and not @rides_from(id, a)
}

// What's beyond an id is beyond its riders too.
proof fn is_beyond_its_riders(plan: Plan, rider: Int, beyond: Int, b: Int) {
  require is_laid_out(plan), plan.went_along(rider), plan.is_beyond(plan.ahead(rider), beyond)
  require beyond == b or plan.order.precedes(beyond, b)
  claim plan.order.precedes(rider, b) and plan.is_beyond(rider, b)

  rider_lands_after(plan, rider)
  prove every id in 0..plan.seats.size {
    if plan.ends_riders(plan.ahead(rider), id, beyond) { plan.ends_riders(rider, id, b) }
  } by {
    if plan.order.precedes(id, rider) { only_riders_come_first(plan, id, rider) }
  }
}

// A bound block is in order because its stops are, and those are in a higher block.
proof fn block_keeps_order(plan: Plan, own: Placer, a: Int, b: Int) {
  require is_plan(plan), own is :ours | :theirs, plan.are_linked(own, a, b)
  claim plan.order.precedes(a, b)
  claim if plan.context.is_free(own, a) { plan.is_beyond(a, b) }
  decreases max(plan.context.placers.size + 1 - plan.context.height(own, a), 0)

  context = plan.context
  if plan.placer(a) == own and plan.piece(a) == plan.piece(b) {
    piece_keeps_order(plan, own, a, b)
    if plan.went_along(a) { rider_lands_after(plan, a) }
  } else if not context.are_together(own, a, b) or not context.goes(own, a) {
    if context.are_together(own, a, b) { pair_has_one_fate(plan, own, a, b) }
    pair_keeps_order(plan, own, a, b)
  } else if context.hosts(own, a) is some(pair) {
    pair_has_stops(plan, own, pair, a, b)
    (start, end) = (plan.stop(own, a), plan.stop(own, b))
    if a != end {
      block_keeps_order(plan, opposite(own), start, end)
      if plan.placer(a) == own { is_beyond_its_riders(plan, a, end, b) }
    }
  }
}

proof fn pair_has_one_fate(plan: Plan, own: Placer, a: Int, b: Int) {
  require is_plan(plan), own is :ours | :theirs, plan.context.are_together(own, a, b)
  require plan.list(own).precedes(a, b), plan.placer(a) != own or plan.piece(a) != plan.piece(b)
  claim plan.context.hosts(own, a) == plan.context.hosts(own, b)
  claim if plan.context.goes(own, a) {
    plan.is_bound(own, a) and plan.is_bound(own, b)
  } else {
    plan.is_grounded(own, a) and plan.is_grounded(own, b)
  }

  claim if plan.placer(b) == own {
    plan.pieces[plan.piece(b)].left is some(left)
      and plan.context.shares(own, left)
      and not plan.list(own).precedes(left, a)
  }

  block_is_one_stretch(plan.context, own, a, b)
  block_has_one_fate(plan, own, a, b)
  if plan.placer(b) == own and plan.piece(a) == plan.piece(b) { piece_keeps_order(plan, own, b, a) }
  block_has_one_fate(plan, own, b, a)
}

proof fn pair_has_stops(plan: Plan, own: Placer, pair: Neighbors, a: Int, b: Int) {
  require is_plan(plan), own is :ours | :theirs, plan.context.are_together(own, a, b)
  require plan.list(own).precedes(a, b), plan.placer(a) != own or plan.piece(a) != plan.piece(b)
  require plan.context.goes(own, a), plan.context.hosts(own, a) == pair
  claim plan.placer(a) != own or plan.went_along(a)
  claim plan.placer(plan.stop(own, b)) != own
  claim plan.stop(own, b) == b or plan.order.precedes(plan.stop(own, b), b)
  claim a == plan.stop(own, b)
    or plan.are_linked(opposite(own), plan.stop(own, a), plan.stop(own, b))
  claim plan.context.is_free(opposite(own), plan.stop(own, a))
  claim plan.context.height(own, a)
    < plan.context.height(opposite(own), plan.stop(own, a))
    <= plan.context.placers.size + 1

  context = plan.context
  (start, end) = (plan.stop(own, a), plan.stop(own, b))
  pair_has_one_fate(plan, own, a, b)
  bound_has_a_stop(plan, own, a, pair)
  bound_has_a_stop(plan, own, b, pair)
  stop_is_in_host(context, own, a, pair, start)
  stop_is_in_host(context, own, a, pair, end)
  hosts_are_chosen(context, own, a, pair)
  if plan.placer(b) == own {
    has_its_ride(context, plan.pieces, plan.seats, plan.rides, own, b)
    rider_lands_after(plan, b)
  }

  prove context.shares(own, end) and not plan.list(own).precedes(end, a)
  if a != end {
    has_its_role(context, own, end)
    has_its_role(context, own, start)
    if context.shares(own, start) { shared_keep_order(context, own, pair, start, end) }
    stops_are_linked(plan, own, a, pair, start, end)
  }
}

proof fn stops_keep_order(plan: Plan, own: Placer, id: Int, pair: Neighbors, a: Int, b: Int) {
  require is_plan(plan), own is :ours | :theirs
  require plan.context.hosts(own, id) == pair, plan.context.goes(own, id)
  require plan.context.is_stop(own, pair, a), plan.context.is_stop(own, pair, b)
  require plan.list(opposite(own)).precedes(a, b)
  claim plan.order.precedes(a, b) and plan.is_beyond(a, b)

  stop_is_in_host(plan.context, own, id, pair, a)
  stops_are_linked(plan, own, id, pair, a, b)
  block_keeps_order(plan, opposite(own), a, b)
}

proof fn bound_lands_between(plan: Plan, own: Placer, id: Int, pair: Neighbors) {
  require is_plan(plan),
    own is :ours | :theirs,
    plan.is_bound(own, id),
    plan.context.hosts(own, id) == pair
  claim plan.order.is_between(pair.left, id, pair.right)

  context = plan.context
  bound_has_a_stop(plan, own, id, pair)
  hosts_are_chosen(context, own, id, pair)
  first = context.first(opposite(own), pair.left, pair.right)
  (stop, second) = (plan.stop(own, id), if first == pair.left { pair.right } else { pair.left })
  stop_is_in_host(context, own, id, pair, stop)
  prove stop != second
  if stop != first { stops_keep_order(plan, own, id, pair, first, stop) }
  stops_keep_order(plan, own, id, pair, stop, second)
  if plan.placer(id) == own {
    rider_lands_after(plan, id)
    is_beyond_its_riders(plan, id, second, second)
  }
}

proof fn free_lands_between(plan: Plan, own: Placer, id: Int, left: Int, right: Int) {
  require is_plan(plan), own is :ours | :theirs, plan.went_along(id), left != right
  require plan.context.are_together(opposite(own), left, right)
  require not plan.context.has_chosen(own, left), not plan.context.has_chosen(own, right)
  require plan.ahead(id) == plan.context.first(opposite(own), left, right)
  claim plan.order.is_between(left, id, right)

  (context, first) = (plan.context, plan.ahead(id))
  second = if first == left { right } else { left }
  has_its_role(context, opposite(own), first)
  has_its_role(context, opposite(own), second)
  block_keeps_order(plan, opposite(own), first, second)
  rider_lands_after(plan, id)
  is_beyond_its_riders(plan, id, second, second)
}
