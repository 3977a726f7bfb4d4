// Applies a caller's choices to the outcome of a plain merge.

part proofs/settling

import ./changes { Sides }
import ./choices { Fate, can_be_met }
import ./conflicts { find_conflicts, is_crossed, is_found }
import ./landmarks { has_landmarks }
import ./numbering { Id, Listing, Source, keeps_order, sorted_by_slot }
import ./outcome { Outcome, is_right }
import ./precedence { Queues, is_within }
import ./spots { Landing, Placing, Spot, landings_of }

// An item's spot, whether it's the remaining item that ends that spot, and otherwise its turn
// there.
type Slot = (Spot, Bool, Size)

internal fn apply_fates(take plain: Outcome, fates: [Fate]) -> Outcome {
  proved require is_right(plain) and can_be_met(fates, plain.sides)
  claim identical(result, Outcome { ..old plain, order: result.order, findings: result.findings })
  claim is_put_back(result.order, what_remains(old plain.order, fates), result.sides, fates)
  claim has_unsettled_findings(result, old plain, fates)
  claim if fates.all(fate => fate == :no_choice) {
    result.order == old plain.order and result.findings == old plain.findings
  }

  order = put_back(what_remains(plain.order, fates), plain.sides, fates)
  prove if fates.all(fate => fate == :no_choice) { order == plain.order } by {
    equal_listings(order, plain.order)
  }

  // Only `crossed` depends on the order, so the other conflicts are found as they were.
  findings = find_conflicts(plain.sides, plain.nesting, plain.placers, order)
    .filter(finding => fates[finding.id] == :no_choice)
  prove if fates.all(fate => fate == :no_choice) { findings == plain.findings } by {
    prove every found in findings { is_found(found.id, found.kind, plain.findings) } by {
      cases found.kind
    }

    prove every found in plain.findings { is_found(found.id, found.kind, findings) } by {
      cases found.kind
    }

    same_members_sorted(findings, plain.findings, (a, b) => a.id < b.id)
  }

  // allow(slow-guard): the `where` is tested just once for each call.
  Outcome { ..plain, order, findings }
}

internal fn what_remains(order: Listing, fates: [Fate]) -> Listing {
  proved require fates.size == order.indexes.size
  claim is_remainder(result, order, fates)

  order.only(fates.map(fate => fate is :no_choice | :stays_put(_)))
}

// Adds the items that are placed afresh.
fn put_back(remaining: Listing, sides: Sides, fates: [Fate]) -> Listing {
  proved require can_put_back(remaining, sides, fates)
  claim is_put_back(result, remaining, sides, fates)

  slots = slots_of(remaining, sides, fates)
  is_wanted = List.filled_by(fates.size, id => remaining.has(id) or fates[id] is :afresh(_))
  order = sorted_by_slot(is_wanted, slots)
  prove every id, fate in fates {
    is_wanted[id] == (remaining.holds(id) or fate is :afresh(_))
      and order.holds(id) == is_wanted[id]
  }

  prove keeps_order(order, remaining)
  prove every id, fate in fates {
    every other in 0..fates.size {
      if fate is :afresh(_) and remaining.indexes[other] is some(index) {
        order.precedes(other, id) == (index < slots[id].0)
      }
    }
  }

  order
}

// Only the slots of the items that remain or are placed afresh mean anything.
fn slots_of(remaining: Listing, sides: Sides, fates: [Fate]) -> List<Slot> {
  proved require can_put_back(remaining, sides, fates)
  claim result.size == fates.size
  claim every id, slot in result {
    if remaining.indexes[id] is some(index) { slot.0 == index and slot.1 }
  }

  claim every id, slot in result {
    if fates[id] is :afresh(source) {
      placing_of(source, remaining, sides).is_spot_of(id, slot.0) and not slot.1
    }
  }

  claim every a in 0..fates.size {
    every b in 0..fates.size {
      if must_stay_ahead(a, b, remaining, sides, fates) { result[a] < result[b] }
    }
  }

  claim every id, slot in result {
    if fates[id] is :afresh(source) and is_all_from(source, remaining, sides, fates) {
      placing_of(source, remaining, sides).is_as_chosen(id, slot.0)
        and not placing_of(source, remaining, sides).goes_along(id)
    }
  }

  landings = chosen_landings(remaining, sides, fates)
  goes_along = landings.map(landing => landing.goes_along)
  queues = queues_of(sides, fates)
  spots = queues.advanced(landings.map(landing => landing.spot), goes_along)
  spec own_spots = landings.map(landing => landing.spot)
  proof stay_at_home(spots, own_spots, goes_along, queues, remaining, sides, fates)

  prove every source: Source {
    if is_all_from(source, remaining, sides, fates) { is_within(own_spots, spots) }
  } by {
    spots_are_in_order(source, own_spots, goes_along, queues, remaining, sides, fates)
  }

  turns = queues.in_turn(spots)
  List.filled_by(fates.size, id => match turns.indexes[id] {
    some(turn) => (spots[id], false, turn)
    none => (remaining.indexes[id] else 0, true, 0)
  })
}

// Only the landings of the items that are placed afresh mean anything.
fn chosen_landings(remaining: Listing, sides: Sides, fates: [Fate]) -> List<Landing> {
  proved require can_put_back(remaining, sides, fates)
  claim result.size == fates.size
  claim every id, landing in result {
    if fates[id] is :afresh(source) {
      placing = placing_of(source, remaining, sides)
      placing.is_landing_of(id, landing)
        and if placing.agrees() {
          not landing.goes_along and placing.is_as_chosen(id, landing.spot)
        }
    }
  }

  is_unmoved = List.filled_by(fates.size, id => sides.is_unmoved(id))
  prove is_unmoved == unmoved_marks(sides)
  by_us = landings_of(sides.ours.list, remaining, is_unmoved)
  by_them = landings_of(sides.theirs.list, remaining, is_unmoved)
  by_base = landings_of(sides.base, remaining, is_unmoved)
  List.filled_by(fates.size, id => match fates[id] {
    :afresh(:ours) => by_us[id]
    :afresh(:theirs) => by_them[id]
    :afresh(:base) | :no_choice | :stays_put(_) | :left_out => by_base[id]
  })
}

fn queues_of(sides: Sides, fates: [Fate]) -> Queues {
  proved require can_be_met(fates, sides)
  claim are_queues(result, sides, fates)

  Queues {
    ours: sides.ours.list.only(fates.map(fate => fate == :afresh(:ours))),
    theirs: sides.theirs.list.only(fates.map(fate => fate == :afresh(:theirs))),
    back: sides.base.only(List.filled_by(fates.size, id => goes_back(id, fates[id], sides))),
  }
}

fn goes_back(id: Id, fate: Fate, sides: Sides) -> Bool {
  proved require id < sides.base.indexes.size

  match fate {
    :afresh(:base) => true
    :afresh(:ours) => not sides.ours.has_placed(id)
    :afresh(:theirs) => not sides.theirs.has_placed(id)
    :no_choice | :stays_put(_) | :left_out => false
  }
}

// The claims above are written in terms of these definitions, which are never compiled.

pub spec fn is_remainder(remaining: Listing, order: Listing, fates: [Fate]) -> Bool {
  remaining.indexes.size == fates.size
    and (every id, fate in fates {
      remaining.holds(id) == (order.holds(id) and fate is :no_choice | :stays_put(_))
    })
    and keeps_order(order, remaining)
}

spec fn can_put_back(remaining: Listing, sides: Sides, fates: [Fate]) -> Bool {
  can_be_met(fates, sides)
    and has_landmarks(sides.base, unmoved_marks(sides), remaining)
    and every id, fate in fates { not (remaining.holds(id) and fate is :afresh(_)) }
}

pub spec fn is_put_back(order: Listing, remaining: Listing, sides: Sides, fates: [Fate]) -> Bool {
  order.indexes.size == fates.size
    and (every id, fate in fates {
      order.holds(id) == (remaining.holds(id) or fate is :afresh(_))
    })
    and keeps_order(order, remaining)
    and (every id, fate in fates {
      if fate is :afresh(source) { placing_of(source, remaining, sides).is_placed(id, order) }
    })
    and every a in 0..fates.size {
      every b in 0..fates.size {
        if must_stay_ahead(a, b, remaining, sides, fates) { order.precedes(a, b) }
      }
    }
    and every source: Source {
      if is_all_from(source, remaining, sides, fates) { keeps_order(sides.list(source), order) }
    }
}

// Whether what remains is in this list's order, and no item is placed afresh from another.
pub spec fn is_all_from(source: Source, remaining: Listing, sides: Sides, fates: [Fate]) -> Bool {
  placing_of(source, remaining, sides).agrees() and every fate in fates {
    if fate is :afresh(other) { other == source }
  }
}

// Whether the first must precede the second, and neither goes along with its neighbors.
pub spec fn must_stay_ahead(
  a: Int,
  b: Int,
  remaining: Listing,
  sides: Sides,
  fates: [Fate],
) -> Bool {
  must_precede(a, b, sides, fates)
    and fates[a] is :afresh(one)
    and fates[b] is :afresh(other)
    and not placing_of(one, remaining, sides).goes_along(a)
    and not placing_of(other, remaining, sides).goes_along(b)
}

pub spec fn must_precede(a: Int, b: Int, sides: Sides, fates: [Fate]) -> Bool {
  fates.get(a) is some(:afresh(one))
    and fates.get(b) is some(:afresh(other))
    and ((one == other and sides.list(one).precedes(a, b))
      or (sides.base.precedes(a, b)
        and goes_back(a, fates[a], sides)
        and goes_back(b, fates[b], sides)))
}

spec fn are_queues(queues: Queues, sides: Sides, fates: [Fate]) -> Bool {
  queues.are_valid(fates.size)
    and (every id, fate in fates { queues.holds(id) == (fate is :afresh(_)) })
    and every a in 0..fates.size {
      every b in 0..fates.size {
        queues.must_precede(a, b) == must_precede(a, b, sides, fates)
      }
    }
}

pub spec fn placing_of(source: Source, remaining: Listing, sides: Sides) -> Placing {
  Placing { chosen: sides.list(source), remaining, is_unmoved: unmoved_marks(sides) }
}

pub spec fn unmoved_marks(sides: Sides) -> List<Bool> {
  range_list(0, sides.base.indexes.size)
    .map(id => sides.ours.changes.get(id) == :kept and sides.theirs.changes.get(id) == :kept)
}

// An item with no choice keeps its finding, except that `crossed` goes by the new order.
pub spec fn has_unsettled_findings(outcome: Outcome, plain: Outcome, fates: [Fate]) -> Bool {
  Outcome { sides, order, findings, .. } = outcome
  (every id, fate in fates {
    is_open = fate == :no_choice
    by_both = sides.ours.changes.get(id) == :moved and sides.theirs.changes.get(id) == :moved
    is_found(id, :two_places, findings) == (is_open and is_found(id, :two_places, plain.findings))
      and is_found(id, :moved_and_dropped, findings)
        == (is_open and is_found(id, :moved_and_dropped, plain.findings))
      and is_found(id, :crossed, findings)
        == (is_open
          and not by_both
          and (is_crossed(id, sides.ours, order) or is_crossed(id, sides.theirs, order)))
  })
    and (every found in findings {
      sides.ours.list.holds(found.id) or sides.theirs.list.holds(found.id)
    })
    and every second in 0..findings.size {
      every first in 0..second { findings[first].id < findings[second].id }
    }
}

proof fn equal_listings(one: Listing, other: Listing) {
  require one.indexes.size == other.indexes.size, keeps_order(one, other)
  require every id in 0..one.indexes.size { one.holds(id) == other.holds(id) }
  claim one == other

  same_members_sorted(one.ids, other.ids, (a, b) => one.precedes(a, b))
}
