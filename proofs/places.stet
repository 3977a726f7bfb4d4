// Why sorting by slots puts each piece where its side has it, or just after what it rides on.

part of weave

// The pieces, the chains that they make, and the order that comes of those.
spec data Plan {
  context: Context,
  pieces: List<Piece>,
  seats: List<Seat?>,
  rides: List<Ride?>,
  yielded: Set<Destination>,
  heads: List<Slot>,
  is_spliced: List<Bool>,
  layout: Layout,
  order: Listing,
}

spec fn plan_of(
  context: Context,
  arrangement: Arrangement,
  yielded: Set<Destination>,
  heads: [Slot],
  order: Listing,
) -> Plan {
  Arrangement { pieces, seats, rides, chains, .. } = arrangement
  Plan {
    context,
    pieces,
    seats,
    rides,
    yielded,
    heads,
    is_spliced: chains.is_spliced,
    layout: chains.layout,
    order,
  }
}

spec fn Plan.placer(self, id: Int) -> Placer { @context.placer(id) }

spec fn Plan.list(self, own: Placer) -> Listing { @context.list(own) }

spec fn Plan.piece(self, id: Int) -> Int { piece_of(id, @seats) }

spec fn Plan.ahead(self, id: Int) -> Int { ahead_of(@piece(id), @rides) }

// Whether the id's piece was spliced into a chain, or lands after an agreed item.
spec fn Plan.went_along(self, id: Int) -> Bool {
  @is_spliced.get(@piece(id)) == true or @placer(@ahead(id)) == :both
}

// These three are from the head of the id's chain.
spec fn Plan.gap(self, id: Int) -> Int { @heads.get(@layout.chain(id))?.gap else 0 }

spec fn Plan.lean(self, id: Int) -> Int { @heads.get(@layout.chain(id))?.lean else 0 }

spec fn Plan.yields(self, id: Int) -> Bool { @heads.get(@layout.chain(id))?.yields else false }

spec fn Plan.goes_first(self, a: Int, b: Int) -> Bool {
  if @gap(a) != @gap(b) { return @gap(a) < @gap(b) }
  if @lean(a) != @lean(b) { return @lean(a) < @lean(b) }
  if @yields(a) != @yields(b) { return @yields(b) }
  @layout.chain(a) < @layout.chain(b) or @layout.precedes(a, b)
}

spec fn is_plan(plan: Plan) -> Bool {
  are_rides(plan.context, plan.pieces, plan.seats, plan.rides)
    and is_laid_out(plan)
    and has_no_idle_split(plan)
}

spec fn has_no_idle_split(plan: Plan) -> Bool {
  opaque

  Context { sides, nesting, placers, their_view, .. } = plan.context
  every split, seen in their_view {
    if seen != :nobody and is_disputed(split, sides, nesting, placers) {
      any id in 0..placers.size { plan.goes_with(id, split) }
    }
  }
}

// Whether the id's piece is theirs, and went along with its neighbors, of which this is one.
spec fn Plan.goes_with(self, id: Int, neighbor: Int) -> Bool {
  @placer(id) == :theirs
    and @went_along(id)
    and not is_bound(@piece(id), @rides)
    and @pieces.get(@piece(id)) is some(piece)
    and piece.is_beside(neighbor)
}

spec fn is_laid_out(plan: Plan) -> Bool {
  Plan { context, pieces, seats, rides, is_spliced, layout, .. } = plan
  are_placers(context.sides, context.placers)
    and seats.size == context.placers.size
    and layout.chains.size == seats.size
    and is_spliced.size == pieces.size
    and rides.size == pieces.size
    and holds_pieces(seats, layout)
    and seats_riders(seats, rides, is_spliced, layout)
    and nests_pieces(seats, rides, is_spliced, layout)
    and (every index in 0..rides.size { has_had_its_turn(index, seats, rides, is_spliced) })
    and has_chains(plan)
    and has_heads(plan)
    and follows_plan(plan)
}

// Whether the chains have just the items that one side places, each at a step of its own, and each
// piece that wasn't spliced in starts one.
spec fn has_chains(plan: Plan) -> Bool {
  every id, placer in plan.context.placers {
    chain = plan.layout.chain(id)
    if placer is :ours | :theirs {
      0 <= plan.piece(id) < plan.pieces.size
        and 0 <= chain < plan.pieces.size
        and (plan.is_spliced.get(plan.piece(id)) == true or chain == plan.piece(id))
        and every other in 0..plan.context.placers.size {
          if plan.layout.chain(other) == chain and other != id {
            plan.layout.step(other) != plan.layout.step(id)
          }
        }
    } else {
      plan.piece(id) == -1 and chain == -1
    }
  }
}

spec fn has_heads(plan: Plan) -> Bool {
  are_heads(plan.heads, plan.context, plan.pieces, plan.rides, plan.yielded)
}

// Whether the order has the agreed items as we do, and the chains in their gaps.
spec fn follows_plan(plan: Plan) -> Bool {
  (placers, ours, order) = (plan.context.placers, plan.list(:ours), plan.order)
  order.indexes.size == placers.size and every a, placer in placers {
    order.holds(a) == (placer != :nobody) and every b, other in placers {
      if placer == :both and other == :both {
        order.precedes(a, b) == ours.precedes(a, b)
      } else if placer is :ours | :theirs and other == :both {
        ours.indexes.get(b) is some(some(index)) and order.precedes(a, b) == (plan.gap(a) < index)
      } else if placer is :ours | :theirs and other is :ours | :theirs {
        order.precedes(a, b) == plan.goes_first(a, b)
      }
    }
  }
}

proof fn chains_make_plan(plan: Plan, next: [Id?]) {
  require are_placers(plan.context.sides, plan.context.placers)
  require are_pieces(plan.context.sides, plan.context.placers, plan.context.their_view, plan.pieces)
  require is_view_of(plan.context.their_view, plan.context.placers)
  require plan.seats.size == plan.context.placers.size, are_seats(plan.pieces, plan.seats)
  require next.size == plan.seats.size, are_chains(plan.pieces, next, plan.is_spliced, plan.layout)
  require holds_pieces(plan.seats, plan.layout)
  claim has_chains(plan)
}

proof fn slots_follow_plan(plan: Plan, slots: [Slot]) {
  require are_placers(plan.context.sides, plan.context.placers), has_chains(plan), has_heads(plan)
  require slots.size == plan.context.placers.size, plan.order.indexes.size == slots.size
  require are_slots(slots, plan.heads, plan.layout)
  require every id, placer in plan.context.placers {
    plan.order.holds(id) == (placer != :nobody)
      and if placer == :both {
        plan.list(:ours).indexes[id] is some(index)
          and slots[id].gap == index
          and slots[id].lean == Int.min_value()
      }
  }

  require every a in 0..slots.size {
    every b in 0..slots.size {
      if plan.order.holds(a) and plan.order.holds(b) and slots[a] < slots[b] {
        plan.order.precedes(a, b)
      }
    }
  }

  claim follows_plan(plan)
}

proof fn sits_in_its_piece(plan: Plan, own: Placer, id: Int) {
  require is_plan(plan), own is :ours | :theirs, plan.placer(id) == own
  claim plan.context.is_valid()
    and fills(plan.pieces[plan.piece(id)], plan.context, plan.seats, own, id)

  is_in_its_piece(plan.context, plan.pieces, plan.seats, plan.rides, own, id)
}

proof fn piece_keeps_order(plan: Plan, own: Placer, a: Int, b: Int) {
  require is_plan(plan),
    own is :ours | :theirs,
    plan.placer(a) == own,
    plan.piece(a) == plan.piece(b)
  claim plan.placer(b) == own and plan.order.precedes(a, b) == plan.list(own).precedes(a, b)

  unfold are_rides(plan.context, plan.pieces, plan.seats, plan.rides)
  piece = plan.pieces[plan.piece(a)]
  prove piece.owner(plan.context.placers) == own
  prove is_whole(piece, plan.list(own), own, plan.context.stance(own).view)
  prove plan.layout.precedes(a, b) == plan.list(own).precedes(a, b)
}

// Two pieces of one side in one gap have a loose tie toward each other, so the first leans no
// further to the end than the second.
proof fn pieces_keep_order(plan: Plan, own: Placer, a: Int, b: Int) {
  require is_plan(plan), own is :ours | :theirs, plan.placer(a) == own, plan.placer(b) == own
  require not plan.went_along(a), not plan.went_along(b), plan.list(own).precedes(a, b)
  require plan.piece(a) != plan.piece(b)
  claim plan.goes_first(a, b)

  sits_in_its_piece(plan, own, a)
  sits_in_its_piece(plan, own, b)
  (one, other) = (plan.pieces[plan.piece(a)], plan.pieces[plan.piece(b)])
  pieces_are_listed_in_order(plan.context, plan.pieces, plan.seats, plan.rides, own, a, b)
  prove one.gap <= other.gap
  prove if one.gap == other.gap { one.lean <= 0 <= other.lean }
}

proof fn pair_keeps_order(plan: Plan, own: Placer, a: Int, b: Int) {
  require is_plan(plan), own is :ours | :theirs, plan.list(own).precedes(a, b)
  require plan.placer(a) == :both or (plan.placer(a) == own and not plan.went_along(a))
  require plan.placer(b) == :both or (plan.placer(b) == own and not plan.went_along(b))
  claim plan.order.precedes(a, b)

  if plan.placer(a) == own { sits_in_its_piece(plan, own, a) }
  if plan.placer(b) == own { sits_in_its_piece(plan, own, b) }
  if plan.placer(a) == own and plan.placer(b) == own {
    if plan.piece(a) == plan.piece(b) {
      piece_keeps_order(plan, own, a, b)
    } else {
      pieces_keep_order(plan, own, a, b)
    }
  }
}

// Whether the id is a rider that lands just after `start`, or after something later.
spec fn Plan.rides_from(self, id: Int, start: Int) -> Bool {
  @went_along(id) and (@ahead(id) == start or @order.precedes(start, @ahead(id)))
}

proof fn rider_lands_after(plan: Plan, id: Int) {
  require is_laid_out(plan), plan.went_along(id)
  claim plan.placer(id) is :ours | :theirs and plan.order.precedes(plan.ahead(id), id)
}

proof fn only_riders_come_first(plan: Plan, id: Int, b: Int) {
  require is_laid_out(plan), plan.went_along(b)
  require plan.order.precedes(plan.ahead(b), id), plan.order.precedes(id, b)
  claim plan.rides_from(id, plan.ahead(b))

  a = plan.ahead(b)
  if plan.is_spliced[plan.piece(b)] { only_riders_are_tied_in(plan, a, id, b) }
}

proof fn only_riders_are_tied_in(plan: Plan, a: Int, id: Int, b: Int) {
  require is_laid_out(plan), plan.order.precedes(a, id), plan.order.precedes(id, b)
  require plan.layout.chain(a) >= 0, plan.layout.chain(a) == plan.layout.chain(b)
  require is_tied(a, id, b, plan.seats, plan.rides, plan.is_spliced)
  claim plan.rides_from(id, a)
}
