// Holds what's known of both sides' blocks, before any of them is sent anywhere.

part proofs/context

import ./agreement { Placer, is_agreement }
import ./blocks { Stance }
import ./changes { Sides }
import ./landmarks { Gap }
import ./nesting { Guests, Nesting, agrees_between, nested_is_shared }
import ./numbering { Listing }
import ./pieces { side_of, view_of }
import ./pins { Pins, are_pins }
import ./sweeping { Neighbors, is_anchor, is_sent_into, keeps_nothing_between, same_hosts }

// `their_view` says where their blocks are split. It has the placers that those are found by, in
// which a disputed item is `nobody`'s if the block closes up around it, and `ours` if it's a split.
pub data Context {
  sides: read Sides,
  nesting: read Nesting,
  placers: [Placer],
  pins: Pins,
  our_blocks: List<Gap?>,
  their_view: List<Placer>,
}

// Claims are written in terms of these definitions, which are never compiled. In them, `own` says
// which side they're about.

pub spec fn guests_of(owner: Placer, nesting: Nesting) -> Guests {
  if owner == :ours { nesting.ours } else { nesting.theirs }
}

pub spec fn stance_of(own: Placer, sides: Sides, nesting: Nesting, view: [Placer]) -> Stance {
  Stance { side: side_of(own, sides), own, view, is_nested: guests_of(own, nesting).is_nested }
}

pub spec fn is_disputed(id: Int, sides: Sides, nesting: Nesting, placers: [Placer]) -> Bool {
  placers.get(id) == :ours
    and sides.theirs.changes.get(id) is some(:moved | :added)
    and nesting.theirs.is_nested.get(id) != true
}

// Whether the view leaves out only disputed items, and all of those that have hosts and are
// enclosed by a visitor's.
pub spec fn is_their_view(
  view: [Placer],
  sides: Sides,
  nesting: Nesting,
  placers: [Placer],
  pins: Pins,
) -> Bool {
  view.size == placers.size and every id, seen in view {
    if is_disputed(id, sides, nesting, placers) {
      seen == :nobody or (seen == :ours and may_split(id, nesting, pins))
    } else {
      seen == placers[id]
    }
  }
}

pub spec fn may_split(id: Int, nesting: Nesting, pins: Pins) -> Bool {
  pins.is_enclosed.get(id) != true or nesting.theirs.hosts.get(id) is not some(some(_))
}

pub spec fn opposite(own: Placer) -> Placer {
  if own == :ours { :theirs } else { :ours }
}

// This much doesn't depend on where their blocks are split.
pub spec fn Context.is_prepared(self) -> Bool {
  is_agreement(@sides, @nesting, @placers) and are_pins(@pins, @sides, @nesting, @placers)
}

pub spec fn Context.is_valid(self) -> Bool {
  @is_prepared() and is_their_view(@their_view, @sides, @nesting, @placers, @pins)
}

pub spec fn Context.list(self, own: Placer) -> Listing { side_of(own, @sides).list }

pub spec fn Context.stance(self, own: Placer) -> Stance {
  stance_of(own, @sides, @nesting, view_of(own, @placers, @their_view))
}

pub spec fn Context.has_our_blocks(self) -> Bool { @stance(:ours).has_blocks(@our_blocks) }

pub spec fn Context.hosts(self, own: Placer, id: Int) -> Neighbors? {
  guests_of(own, @nesting).hosts.get(id) else none
}

// Whether the id has hosts, and would be bound to them if it shared its block.
pub spec fn Context.goes(self, own: Placer, id: Int) -> Bool {
  @hosts(own, id) is some(pair)
    and if own == :ours {
      @stance(:theirs).are_together(pair.left, pair.right)
        or @pins.has_visitor.get(pair.left) == true
    } else {
      @nesting.circles.is_member.get(pair.left) != true
    }
}

pub spec fn Context.first(self, own: Placer, a: Int, b: Int) -> Int {
  if @list(own).precedes(a, b) { a } else { b }
}
