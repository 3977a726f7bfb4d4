// Gives each survivor a slot, which says where it comes in the merged order.

part proofs/slots

import ./agreement { Placer }
import ./arrangement { Arrangement }
import ./carrying { Ride }
import ./chains { Chains, Layout, ahead_of, are_apart, are_chains }
import ./context { Context }
import ./landmarks { Gap }
import ./numbering { Id, Listing }
import ./pieces { Piece }
import ./yielding { Destination }

// Slots are compared by these fields, from first to last.
pub data Slot {
  // The gap between agreed items that the item's chain goes in.
  gap: Gap,
  // A chain that's tied more tightly to the start of the gap has a lower lean.
  lean: Int,
  // Whether the chain is one of ours that follows those of theirs with the same gap and lean.
  yields: Bool = false,
  // This counts along each chain, and through ours before theirs.
  rank: Size = 0,
}

Slot is Ordered

// This is tighter than any tie.
pub const riding_lean = -4

// Gives each piece's head, which is the slot that it has if it starts a chain, but with no rank
// yet.
internal fn heads_of(
  context: Context,
  arrangement: Arrangement,
  yielded: Set<Destination>,
) -> List<Slot> {
  proved require arrangement.is_right(context)
  claim are_heads(result, context, arrangement.pieces, arrangement.rides, yielded)

  Arrangement { pieces, rides, .. } = arrangement
  (ours, placers) = (context.sides.ours.list, context.placers)
  List.filled_by(pieces.size, index => {
    piece = pieces[index]

    // An agreed item is in no chain, so a piece that lands just after one goes first in that gap.
    if rides[index]?.ahead is some(ahead) and placers[ahead] == :both {
      return Slot { gap: ours.index(ahead), lean: riding_lean }
    }

    yields = placers[piece.ids[0]] == :ours and yielded.has((piece.gap, piece.lean))
    Slot { gap: piece.gap, lean: piece.lean, yields }
  })
}

// Only the slots of the pieces' items mean anything. All of a chain's are its first piece's head,
// each with a rank of its own.
internal fn chain_slots(pieces: [Piece], heads: [Slot], chains: Chains) -> List<Slot> {
  proved require are_apart(pieces, chains.next.size)
  proved require are_chains(pieces, chains.next, chains.is_spliced, chains.layout)
  proved require heads.size == pieces.size
  claim result.size == chains.next.size
  claim are_slots(result, heads, chains.layout)

  var slots = List<Slot>.filled(chains.next.size, Slot { gap: 0, lean: 0 }), rank: Size = 0
  spec layout: Layout = chains.layout
  spec var is_done = layout.chains.map(_ => false)
  for index, piece in pieces {
    invariant slots.size == chains.next.size and has_reached(is_done, layout, index, 0)

    // The chains before this one have their final slots.
    invariant are_slots_so_far(slots, heads, layout, is_done, rank)
    invariant rank == is_done.count(mark => mark)

    if chains.is_spliced[index] { continue }
    var cursor: Id? = piece.ids[0]

    // The ranks are proved never to run out. Testing for that lets an importer's compiler see that
    // the loop ends, without the proof.
    while cursor is some(id) and rank < slots.size {
      invariant if cursor is some(at) {
        layout.chain(at) == index and has_reached(is_done, layout, index, layout.step(at))
      } else {
        has_reached(is_done, layout, index + 1, 0)
      }

      // Each pass gives the next rank to an id that had none.
      invariant are_slots_so_far(slots, heads, layout, is_done, rank)
      invariant rank == is_done.count(mark => mark)
      decreases slots.size - rank

      slots[id] = Slot { ..heads[index], rank }
      spec is_done = is_done.with_item_at(id, true)
      rank += 1
      cursor = chains.next[id]
    }
  }

  slots
}

// An agreed item starts its gap.
internal fn with_agreed(take slots: List<Slot>, ours: Listing, placers: [Placer]) -> List<Slot> {
  proved require slots.size == placers.size and ours.indexes.size == placers.size
  claim result.size == placers.size
  claim every id, slot in result {
    if placers[id] == :both and ours.indexes[id] is some(index) {
      slot.gap == index and slot.lean == Int.min_value()
    } else {
      slot == (old slots)[id]
    }
  }

  for id, found in ours.indexes {
    if placers[id] == :both and found is some(index) {
      slots[id] = Slot { gap: index, lean: Int.min_value() }
    }
  }

  slots
}

// The claims above are written in terms of these definitions, which are never compiled.

pub spec fn are_heads(
  heads: [Slot],
  context: Context,
  pieces: [Piece],
  rides: [Ride?],
  yielded: Set<Destination>,
) -> Bool {
  heads.size == pieces.size and every index, head in heads {
    ahead = ahead_of(index, rides)
    if context.placer(ahead) == :both {
      context.list(:ours).indexes.get(ahead) is some(some(start))
        and head.gap == start
        and head.lean == riding_lean
    } else {
      head.gap == pieces[index].gap
        and head.lean == pieces[index].lean
        and head.lean > riding_lean
        and head.yields
          == (context.placer(pieces[index].first()) == :ours and yielded.has((head.gap, head.lean)))
    }
  }
}

// Whether each chain's ids have its first piece's head, and the ranks go up along each chain,
// and from one to the next.
pub spec fn are_slots(slots: [Slot], heads: [Slot], layout: Layout) -> Bool {
  every id, slot in slots {
    if heads.get(layout.chain(id)) is some(head) {
      slot.gap == head.gap
        and slot.lean == head.lean
        and slot.yields == head.yields
        and every other, later in slots {
          if layout.chain(id) < layout.chain(other) or layout.precedes(id, other) {
            slot.rank < later.rank
          }
        }
    }
  }
}
