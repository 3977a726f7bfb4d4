// Why choosing one list for every conflict, move and addition gives that list.

part of reorder

// Whether these are the fates of a choice of this list for all that either side moved or added.
spec fn are_all_for(source: Source, fates: [Fate], plain: Outcome) -> Bool {
  sides = plain.sides
  fates.size == sides.base.indexes.size
    and fates.size == plain.order.indexes.size
    and every id, found in fates {
      if sides.ours.has_placed(id) or sides.theirs.has_placed(id) {
        found == choosing.fate(plain, id, source, is_found(id, :two_places, plain.findings))
      } else {
        found == :no_choice
      }
    }
}

proof fn same_one_list<T: Key + Copy>(
  request: Request<T>,
  items: [T],
  plain: Outcome,
  picks: [Pick],
  own_fates: [Fate],
  fates: [Fate],
  remaining: Listing,
  ids: Listing,
  order: [T],
  source: Source,
) {
  require request.is_numbered_as(items, plain, picks), outcome.is_right(plain)
  require request.has_no_fault_before(request.choices.size), request.chooses_only(source)
  require are_fates(own_fates, plain, picks), are_loosened(fates, own_fates, plain)
  require is_remainder(remaining, plain.order, fates)
  require is_put_back(ids, remaining, plain.sides, fates), stands_for(ids, items, order)
  claim request.is_all_of(source, order)

  same_choices_for_all(request, items, plain, picks, own_fates, source)
  has_just_its_items(source, plain, own_fates, fates, remaining, ids)
  if source == :base {
    base_is_restored(plain, own_fates, fates, remaining, ids)
  } else {
    remainder_is_in_order(source, plain, own_fates, fates, remaining)
  }

  prove keeps_order(plain.sides.list(source), ids)
  same_indexes(items, ids, order)
  prove stands_for(plain.sides.list(source), items, request.list(source))
    and has_indexes(items, plain.sides.list(source), request.list(source))
}

proof fn same_choices_for_all<T: Key + Copy>(
  request: Request<T>,
  items: [T],
  plain: Outcome,
  picks: [Pick],
  fates: [Fate],
  source: Source,
) {
  require request.is_numbered_as(items, plain, picks), outcome.is_right(plain)
  require request.has_no_fault_before(request.choices.size), request.chooses_only(source)
  require are_fates(fates, plain, picks)
  claim are_all_for(source, fates, plain)

  prove every id, item in items {
    request.has_choice(item)
      == (plain.sides.ours.has_placed(id) or plain.sides.theirs.has_placed(id))
  }
}

proof fn has_just_its_items(
  source: Source,
  plain: Outcome,
  own_fates: [Fate],
  fates: [Fate],
  remaining: Listing,
  order: Listing,
) {
  require outcome.is_right(plain), are_all_for(source, own_fates, plain)
  require are_loosened(fates, own_fates, plain), is_remainder(remaining, plain.order, fates)
  require is_put_back(order, remaining, plain.sides, fates)
  claim every id in 0..fates.size {
    order.holds(id)
      == (plain.sides.list(source).holds(id)
        and (plain.order.holds(id) or is_found(id, :moved_and_dropped, plain.findings)))
  }
}

// Only the unmoved items remain, and all the others go back.
proof fn base_is_restored(
  plain: Outcome,
  own_fates: [Fate],
  fates: [Fate],
  remaining: Listing,
  order: Listing,
) {
  require every id in 0..plain.sides.base.indexes.size {
    plain.order.holds(id) == plain.sides.survives(id)
  }

  require keeps_unmoved(plain.sides, plain.order.ids), are_all_for(:base, own_fates, plain)
  require are_loosened(fates, own_fates, plain), is_remainder(remaining, plain.order, fates)
  require is_put_back(order, remaining, plain.sides, fates)
  claim keeps_order(plain.sides.base, order)

  sides = plain.sides
  prove every id, mark in unmoved_marks(sides) { remaining.holds(id) == mark }
  prove every id, fate in fates {
    if fate is :afresh(source) { not placing_of(source, remaining, sides).goes_along(id) }
  }

  prove every id, fate in fates {
    every other, mark in unmoved_marks(sides) {
      if mark and fate is :afresh(_) { order.precedes(other, id) == sides.base.precedes(other, id) }
    }
  }

  prove every a, one in fates {
    every b, other in fates {
      if one is :afresh(_) and other is :afresh(_) and sides.base.precedes(a, b) {
        must_precede(a, b, sides, fates) and order.precedes(a, b)
      }
    }
  }
}

proof fn remainder_is_in_order(
  source: Source,
  plain: Outcome,
  own_fates: [Fate],
  fates: [Fate],
  remaining: Listing,
) {
  require outcome.is_right(plain), are_all_for(source, own_fates, plain), source != :base
  require are_loosened(fates, own_fates, plain), is_remainder(remaining, plain.order, fates)
  claim is_all_from(source, remaining, plain.sides, fates)

  Outcome { sides, nesting, placers, order, .. } = plain
  woven = Woven { sides, nesting, placers, order }
  own: Placer = if source == :ours { :ours } else { :theirs }
  prove woven.keeps_places(own)
  prove every id in 0..fates.size {
    if remaining.holds(id) { woven.stays(own, id) and woven.list(own).holds(id) }
  } by {
    rider_is_taken_out(source, own, plain, woven, own_fates, fates, id)
  }
}

// A rider's neighbors are in its span, and their own choices take them out.
proof fn rider_is_taken_out(
  source: Source,
  own: Placer,
  plain: Outcome,
  woven: Woven,
  own_fates: [Fate],
  fates: [Fate],
  id: Int,
) {
  require (source == :ours and own == :ours) or (source == :theirs and own == :theirs)
  require identical(woven, Woven {
    sides: plain.sides,
    nesting: plain.nesting,
    placers: plain.placers,
    order: plain.order,
  })

  require is_agreement(plain.sides, plain.nesting, plain.placers)
  require has_findings(plain.sides, plain.nesting, plain.placers, plain.findings)
  require every each in 0..plain.sides.base.indexes.size {
    plain.order.holds(each) == plain.sides.survives(each)
  }

  require are_all_for(source, own_fates, plain), are_loosened(fates, own_fates, plain)
  require plain.order.holds(id), fates[id] is :no_choice | :stays_put(_)
  claim woven.stays(own, id) and woven.list(own).holds(id)

  if fates[id] == :no_choice { return }
  side = if own == :ours { plain.sides.ours } else { plain.sides.theirs }
  nested_is_shared(plain.sides, plain.nesting)
  prove woven.has_chosen(own, id) and not has_broken_span(id, side, plain.order, own_fates)
  prove every left in 0..fates.size {
    every right in 0..fates.size { not woven.is_sent_between(own, left, id, right) }
  } by {
    if woven.is_sent_between(own, left, id, right) { prove is_in_span(left, id, side, plain.order) }
  }
}
