// Finds the items that can't stay put, because a choice takes away what they were put beside.

import ./changes { Side }
import ./choices { Fate, can_be_met }
import ./conflicts { is_kept }
import ./nearest { nearest_after, nearest_before }
import ./numbering { Listing }
import ./outcome { Outcome }

// An item that would stay put is placed afresh instead, if these fates take any item of its span
// out of the plain order. That doesn't spread to other spans.
internal fn loosen(fates: [Fate], plain: Outcome) -> List<Fate> {
  proved require can_be_met(fates, plain.sides) and plain.order.indexes.size == fates.size
  claim are_loosened(result, fates, plain) and can_be_met(result, plain.sides)

  if not fates.any(fate => fate is :stays_put(_)) { return fates }
  ours = broken_spans(plain.sides.ours, plain.order, fates)
  theirs = broken_spans(plain.sides.theirs, plain.order, fates)
  List.filled_by(fates.size, id => match fates[id] {
    :stays_put(:ours) if ours[id] => :afresh(:ours)
    :stays_put(:theirs) if theirs[id] => :afresh(:theirs)
    else => fates[id]
  })
}

// Marks the ids whose spans lose another item. A span runs from the nearest survivor that the side
// kept on the left, to the nearest on the right, and includes both.
fn broken_spans(side: Side, order: Listing, fates: [Fate]) -> List<Bool> {
  proved require side.changes.size == fates.size and side.list.indexes.size == fates.size
  proved require order.indexes.size == fates.size
  claim result.size == fates.size
  claim every id, mark in result { mark == has_broken_span(id, side, order, fates) }

  is_out = List.filled_by(fates.size, id => order.has(id) and fates[id] is :left_out | :afresh(_))
  stops = List.filled_by(fates.size, id => {
    is_out[id] or (side.changes[id] == :kept and order.has(id))
  })

  lefts = nearest_before(side.list, stops)
  rights = nearest_after(side.list, stops)
  List.filled_by(fates.size, id => {
    (lefts[id] is some(left) and is_out[left]) or (rights[id] is some(right) and is_out[right])
  })
}

// The claims above are written in terms of these definitions, which are never compiled.

pub spec fn are_loosened(loosened: [Fate], fates: [Fate], plain: Outcome) -> Bool {
  loosened.size == fates.size and every id, fate in fates {
    loosened[id] == match fate {
      :stays_put(:ours) if has_broken_span(id, plain.sides.ours, plain.order, fates) =>
        :afresh(:ours)
      :stays_put(:theirs) if has_broken_span(id, plain.sides.theirs, plain.order, fates) =>
        :afresh(:theirs)
      else => fate
    }
  }
}

pub spec fn has_broken_span(id: Int, side: Side, order: Listing, fates: [Fate]) -> Bool {
  any other, fate in fates {
    order.holds(other) and fate is :left_out | :afresh(_) and is_in_span(other, id, side, order)
  }
}

pub spec fn is_in_span(other: Int, id: Int, side: Side, order: Listing) -> Bool {
  (side.list.precedes(other, id) or side.list.precedes(id, other))
    and every end in 0..side.changes.size {
      not (side.list.is_between(id, end, other) and is_kept(end, side, order))
    }
}
