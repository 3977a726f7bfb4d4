// Carries what's known of the choices' ids over to the caller's items.

part of reorder

spec fn are_picks<T: Key + Copy>(picks: [Pick], choices: [Choice<T>], items: [T]) -> Bool {
  picks.size == choices.size and every index, pick in picks {
    Choice { item, list } = choices[index]
    pick.list == list
      and if pick.id is some(id) { items.get(id) == item } else { not items.has(item) }
  }
}

spec fn Request.is_numbered_as(self, items: [T], plain: Outcome, picks: [Pick]) -> Bool {
  is_numbered(items, plain.sides, @base, @ours, @theirs)
    and has_changes(items, plain.sides, @base, @ours, @theirs, @plain)
    and spells_outcome(items, plain, @plain)
    and has_indexes(items, plain.order, @plain.order)
    and has_reports(items, plain.findings, @plain)
    and (every id in 0..items.size { plain.order.holds(id) == plain.sides.survives(id) })
    and are_picks(picks, @choices, items)
}

// `settle` needs this before it can fail.
proof fn same_faults<T: Key + Copy>(
  request: Request<T>,
  items: [T],
  plain: Outcome,
  picks: [Pick],
) {
  require is_numbered(items, plain.sides, request.base, request.ours, request.theirs)
  require outcome.is_right(plain), spells_outcome(items, plain, request.plain)
  require are_picks(picks, request.choices, items)
  claim request.is_numbered_as(items, plain, picks)
  claim every index in 0..picks.size {
    request.fault_at(index) == choosing.fault_at(index, plain, picks)
  }

  same_changes(items, plain.sides, request.base, request.ours, request.theirs, request.plain)
  same_indexes(items, plain.order, request.plain.order)
  same_reports(items, plain.findings, request.plain)
}

// This is the rest of what `settle` needs, and the lemmas below are its steps.
proof fn same_settling<T: Key + Copy>(
  request: Request<T>,
  items: [T],
  plain: Outcome,
  picks: [Pick],
  own_fates: [Fate],
  fates: [Fate],
  applied: Outcome,
  settled: Merge<T>,
) {
  spec remaining = what_remains(plain.order, fates)

  require request.is_numbered_as(items, plain, picks), outcome.is_right(plain)
  require request.has_no_fault_before(request.choices.size), are_fates(own_fates, plain, picks)
  require are_loosened(fates, own_fates, plain), can_be_met(fates, plain.sides)
  require is_put_back(applied.order, remaining, plain.sides, fates)
  require applied.sides == plain.sides, has_unsettled_findings(applied, plain, fates)
  require spells_outcome(items, applied, settled)

  claim request.has_right_items(settled.order) and request.keeps_what_remains(settled.order)
  claim request.places_afresh(settled.order) and request.keeps_chosen_orders(settled.order)
  claim request.follows_one_list(settled.order) and request.reports_the_rest(settled)

  (ids, order) = (applied.order, settled.order)
  same_fates(request, items, plain, picks, own_fates, fates)
  same_new_order(request, items, plain, picks, fates, remaining, ids, order)
  same_unsettled(request, items, plain, picks, fates, applied, settled)
  prove every source: Source {
    if request.chooses_only(source) { request.is_all_of(source, order) }
  } by {
    same_one_list(request, items, plain, picks, own_fates, fates, remaining, ids, order, source)
  }
}

// Whether these are the fates that the choices would have, each by itself.
spec fn Request.has_own_fates(self, items: [T], fates: [Fate]) -> Bool {
  fates.size == items.size and every id, item in items {
    @has_choice(item) == (fates[id] != :no_choice) and every choice in @choices {
      if choice.item == item { fates[id] == @fate_of(choice, @would_stay_put(choice)) }
    }
  }
}

spec fn Request.has_fates(self, items: [T], fates: [Fate]) -> Bool {
  fates.size == items.size and every id, item in items {
    @has_choice(item) == (fates[id] != :no_choice) and every choice in @choices {
      if choice.item == item { fates[id] == @fate_of(choice, @stays_put(choice)) }
    }
  }
}

spec fn Request.fate_of(self, choice: Choice<T>, stays_put: Bool) -> Fate {
  if not @list(choice.list).has(choice.item) { return :left_out }
  if stays_put { :stays_put(choice.list) } else { :afresh(@meant_by(choice)) }
}

proof fn same_own_fates<T: Key + Copy>(
  request: Request<T>,
  items: [T],
  plain: Outcome,
  picks: [Pick],
  fates: [Fate],
) {
  require request.is_numbered_as(items, plain, picks), are_fates(fates, plain, picks)
  claim request.has_own_fates(items, fates)
  claim every choice in request.choices { items.has(choice.item) }
}

proof fn same_fates<T: Key + Copy>(
  request: Request<T>,
  items: [T],
  plain: Outcome,
  picks: [Pick],
  own_fates: [Fate],
  fates: [Fate],
) {
  require request.is_numbered_as(items, plain, picks), are_fates(own_fates, plain, picks)
  require are_loosened(fates, own_fates, plain)
  claim request.has_fates(items, fates)
  claim every choice in request.choices { items.has(choice.item) }

  same_own_fates(request, items, plain, picks, own_fates)
  same_spans(request, items, plain.sides.ours, :ours, plain.order, own_fates)
  same_spans(request, items, plain.sides.theirs, :theirs, plain.order, own_fates)
}

proof fn same_spans<T: Key + Copy>(
  request: Request<T>,
  items: [T],
  side: Side,
  source: Source,
  order: Listing,
  fates: [Fate],
) {
  require request.has_own_fates(items, fates), side.changes.size == items.size
  require every choice in request.choices { items.has(choice.item) }
  require stands_for(side.list, items, request.list(source))
  require has_indexes(items, side.list, request.list(source))
  require has_indexes(items, order, request.plain.order)
  require every id, item in items {
    if side.list.holds(id) {
      request.has_placed(source, item) == (side.changes[id] != :kept)
    }
  }

  require every choice in request.choices {
    if request.would_stay_put(choice) { request.list(choice.list).has(choice.item) }
  }

  claim every id, item in items {
    request.has_broken_span(Choice { item, list: source })
      == has_broken_span(id, side, order, fates)
  }

  prove every id in 0..items.size {
    every other in 0..items.size {
      request.is_in_span(items[other], items[id], source) == is_in_span(other, id, side, order)
    }
  }
}

spec fn Request.has_remainder(self, items: [T], remaining: Listing) -> Bool {
  every id, item in items { @remains(item) == remaining.holds(id) }
}

proof fn same_remainder<T: Key + Copy>(
  request: Request<T>,
  items: [T],
  plain: Outcome,
  picks: [Pick],
  fates: [Fate],
  remaining: Listing,
) {
  require request.is_numbered_as(items, plain, picks), request.has_fates(items, fates)
  require is_remainder(remaining, plain.order, fates)
  claim request.has_remainder(items, remaining)
}

proof fn same_new_order<T: Key + Copy>(
  request: Request<T>,
  items: [T],
  plain: Outcome,
  picks: [Pick],
  fates: [Fate],
  remaining: Listing,
  ids: Listing,
  order: [T],
) {
  require request.is_numbered_as(items, plain, picks), request.has_fates(items, fates)
  require every choice in request.choices { items.has(choice.item) }
  require can_be_met(fates, plain.sides), is_remainder(remaining, plain.order, fates)
  require is_put_back(ids, remaining, plain.sides, fates), stands_for(ids, items, order)
  claim request.has_right_items(order)
  claim request.keeps_what_remains(order)
  claim request.places_afresh(order)
  claim request.keeps_chosen_orders(order)

  same_indexes(items, ids, order)
  same_remainder(request, items, plain, picks, fates, remaining)
  same_kept_order(request, items, plain.order, remaining, ids, order)
  prove every id, mark in unmoved_marks(plain.sides) {
    mark == is_unmoved(items[id], request.base, request.plain) and if mark { remaining.holds(id) }
  }

  prove every id, fate in fates {
    if fate is :afresh(source) {
      request.is_placed(items[id], request.list(source), order)
        and request.goes_along(items[id], request.list(source))
          == placing_of(source, remaining, plain.sides).goes_along(id)
    }
  } by {
    if fate is :afresh(source) {
      placing = placing_of(source, remaining, plain.sides)
      list = request.list(source)
      prove stands_for(placing.chosen, items, list)
          and has_indexes(items, placing.chosen, list) by {
        cases source
      }

      same_placing(request, items, plain.order, placing, list, ids, order, id)
    }
  }

  same_chosen_orders(request, items, plain, picks, fates, remaining, ids, order)
}

proof fn same_chosen_orders<T: Key + Copy>(
  request: Request<T>,
  items: [T],
  plain: Outcome,
  picks: [Pick],
  fates: [Fate],
  remaining: Listing,
  ids: Listing,
  order: [T],
) {
  require request.is_numbered_as(items, plain, picks), request.has_fates(items, fates)
  require every choice in request.choices { items.has(choice.item) }
  require is_put_back(ids, remaining, plain.sides, fates), has_indexes(items, ids, order)
  require every id, fate in fates {
    if fate is :afresh(source) {
      request.goes_along(items[id], request.list(source))
        == placing_of(source, remaining, plain.sides).goes_along(id)
    }
  }

  claim request.keeps_chosen_orders(order)

  prove every first in request.choices {
    every second in request.choices {
      if request.must_precede(first, second) {
        items.find(first.item) is some(a)
          and items.find(second.item) is some(b)
          and must_precede(a, b, plain.sides, fates)
      }
    }
  }
}

proof fn same_kept_order<T: Key + Copy>(
  request: Request<T>,
  items: [T],
  plain: Listing,
  remaining: Listing,
  ids: Listing,
  order: [T],
) {
  require stands_for(plain, items, request.plain.order), remaining.indexes.size == items.size
  require has_indexes(items, plain, request.plain.order), has_indexes(items, ids, order)
  require request.has_remainder(items, remaining),
    keeps_order(plain, remaining),
    keeps_order(ids, remaining)
  claim request.keeps_what_remains(order)
}

proof fn same_placing<T: Key + Copy>(
  request: Request<T>,
  items: [T],
  plain: Listing,
  placing: Placing,
  list: [T],
  ids: Listing,
  order: [T],
  id: Id,
) {
  require id < items.size,
    placing.is_unmoved.size == items.size,
    placing.remaining.indexes.size == items.size
  require stands_for(placing.chosen, items, list), every item in request.base { items.has(item) }
  require has_indexes(items, plain, request.plain.order),
    has_indexes(items, placing.chosen, list),
    has_indexes(items, ids, order)
  require request.has_remainder(items, placing.remaining), keeps_order(plain, placing.remaining)
  require every other, mark in placing.is_unmoved {
    mark == is_unmoved(items[other], request.base, request.plain)
      and if mark { placing.remaining.holds(other) }
  }

  require placing.is_placed(id, ids)
  claim request.is_placed(items[id], list, order)
  claim request.goes_along(items[id], list) == placing.goes_along(id)

  prove every left in 0..items.size {
    every right in 0..items.size {
      request.are_neighbors(items[left], items[id], items[right], list)
        == placing.are_neighbors(left, id, right)
    }
  }

  prove every left in 0..items.size {
    every right in 0..items.size {
      request.is_carried(items[left], items[id], items[right], list)
        == placing.is_carried(left, id, right)
    }
  }

  // This is the first half of the claim, which is slow to prove without it.
  prove every left in list {
    every right in list {
      if request.is_carried(left, items[id], right, list) {
        is_between(order, left, items[id], right)
      }
    }
  }
}

proof fn same_unsettled<T: Key + Copy>(
  request: Request<T>,
  items: [T],
  plain: Outcome,
  picks: [Pick],
  fates: [Fate],
  applied: Outcome,
  settled: Merge<T>,
) {
  require request.is_numbered_as(items, plain, picks), request.has_fates(items, fates)
  require applied.sides == plain.sides, has_unsettled_findings(applied, plain, fates)
  require spells_outcome(items, applied, settled)
  claim request.reports_the_rest(settled)

  Request { base, ours, theirs, .. } = request
  same_indexes(items, applied.order, settled.order)
  same_reports(items, applied.findings, settled)
  same_crossed(
    items, plain.sides.ours, applied.order, base, ours, request.plain.our_moves, settled.order,
  )
  same_crossed(
    items, plain.sides.theirs, applied.order, base, theirs, request.plain.their_moves,
    settled.order,
  )
}
