// Decides where their blocks are split. A disputed item goes to our place, so their block loses it.
// The block closes up around it, unless the part beside it goes along with it. Then it's a split.
//
// Whether a part goes along depends on the other splits, so they're found by trying:
// 1. `find_pins` marks where a block has to hold together, for an item that's nested in it.
// 2. `possible_splits` lists each disputed item that has a part beside it which could go along.
// 3. `arrange` cuts the blocks at those, finds the riders, and links them. A part can't go along
//    with a block that it carries, and only linking shows which those are.
// 4. A split is idle if no part went along with it. If any are, they close, and step 3 is repeated.
//    If that goes on for long, `untangled` closes many at once.

part proofs/splitting

import ./agreement { Placer, is_agreement }
import ./arrangement { Arrangement, arrange }
import ./blocks { blocks_of, whole_blocks_of }
import ./chains { are_apart }
import ./changes { Sides }
import ./components { components_of }
import ./context { Context, is_disputed, may_split }
import ./nesting { Nesting, is_nesting }
import ./numbering { Id }
import ./pieces { Piece, is_whole, pieces_of }
import ./pins { find_pins }
import ./sweeping { same_hosts }

// Closing a split can make a new circle, which leaves another idle, and so on. Following that one
// step at a time could take quadratic time, so after this many rounds a whole tangle closes at
// once. Any circle is inside one tangle, so the round after that is the last.
const stepwise_rounds = 4

// Gives the context with the splits that stand, and the arrangement that they lead to.
internal fn split_and_arrange(
  sides: Sides,
  nesting: Nesting,
  placers: [Placer],
) -> (Context, Arrangement) {
  proved require is_agreement(sides, nesting, placers) and placers.size < 1 << 32
  claim result.0.sides == sides and identical(result.0.nesting, nesting)
  claim result.0.placers == placers
  claim result.1.is_right(result.0)
  claim every id, seen in result.0.their_view {
    if seen != :nobody and is_disputed(id, sides, nesting, placers) {
      result.1.carries_a_part(id, placers)
    }
  }

  pins = find_pins(sides, nesting, placers)
  our_blocks = blocks_of(sides.ours, :ours, placers, nesting.ours.is_nested)

  // Each round replaces the view before it's read.
  var context = Context { sides, nesting, placers, pins, our_blocks, their_view: [] }
  var splits = possible_splits(context), rounds = 0
  loop {
    invariant every id in splits { id < placers.size and may_split(id, nesting, context.pins) }
    decreases splits.size

    context.their_view = view_with(splits, context)
    attempt = arrange(context)
    is_carrier = carriers(attempt, placers)
    kept = splits.filter(id => is_carrier[id])
    if kept.size == splits.size { return (context, attempt) }
    if rounds < stepwise_rounds {
      splits = kept
      rounds += 1
    } else {
      splits = untangled(kept, splits.filter(id => not is_carrier[id]), context)
    }
  }
}

// Lists the disputed items that a part of their block would go along with, if no circle stopped it.
fn possible_splits(context: Context) -> List<Id> {
  proved require context.is_prepared() and context.has_our_blocks()
  claim every id in result {
    is_disputed(id, context.sides, context.nesting, context.placers)
      and may_split(id, context.nesting, context.pins)
  }

  Context { sides, placers, pins, our_blocks, .. } = context
  disputed = List.filled_by(placers.size, id => is_in_dispute(id, context))
  if not disputed.has(true) { return [] }
  var splits = List<Id>()
  for piece in pieces_of(sides.theirs, :theirs, placers, sides.ours.list) {
    left = piece.left else continue
    right = piece.right else continue

    // A piece that's beside another item of their block has to stay with that one.
    if [left, right].any(id => sides.theirs.has_placed(id) and not disputed[id]) { continue }
    if our_blocks[left] is none or our_blocks[left] != our_blocks[right] { continue }
    if pins.hold(left, piece.ids, right) { continue }
    proof enclosed_piece_is_free(context, piece, left, right)
    if disputed[left] { splits.push(left) }
    if disputed[right] { splits.push(right) }
  }

  splits
}

// Gives their view, if their blocks are split at just these items and close up around the rest.
fn view_with(splits: [Id], context: Context) -> List<Placer> {
  proved require context.is_prepared() and every id in splits { id < context.placers.size }
  claim result.size == context.placers.size
  claim every id, seen in result {
    Context { sides, nesting, placers, .. } = context
    is_closed = is_disputed(id, sides, nesting, placers) and not splits.has(id)
    seen == if is_closed { :nobody } else { placers[id] }
  }

  placers = context.placers
  var view = List.filled_by(placers.size, id => {
    if is_in_dispute(id, context) { Placer.nobody } else { placers[id] }
  })

  for id in splits { view[id] = placers[id] }
  view
}

fn is_in_dispute(id: Id, context: Context) -> Bool {
  proved require context.is_prepared() and id < context.placers.size

  Context { sides, nesting, placers, .. } = context
  placers[id] == :ours and sides.theirs.has_placed(id) and not nesting.theirs.is_nested[id]
}

// Marks both neighbors of each piece of theirs that went along with those.
fn carriers(arrangement: Arrangement, placers: [Placer]) -> List<Bool> {
  proved require are_apart(arrangement.pieces, placers.size)
  proved require arrangement.rides.size == arrangement.pieces.size
  proved require arrangement.went_along.size == arrangement.pieces.size
  claim result.size == placers.size
  claim every id, mark in result {
    if mark { arrangement.carries_a_part(id, placers) }
  }

  var marks = List.filled(placers.size, false)
  for index, piece in arrangement.pieces {
    if placers[piece.ids[0]] == :theirs
        and arrangement.went_along[index]
        and arrangement.rides[index]?.is_bound == false {
      if piece.left is some(id) { marks[id] = true }
      if piece.right is some(id) { marks[id] = true }
    }
  }

  marks
}

// Leaves out each of the splits that's in one tangle with an idle one. A block leads to any that
// it, or a part of it, was sent inside, and a tangle is blocks that all lead to each other. A split
// is in a tangle if both sides' blocks that have it are.
fn untangled(splits: [Id], idle: [Id], context: Context) -> List<Id> {
  proved require is_nesting(context.nesting, context.sides)
  proved require every id in splits + idle { id < context.sides.base.indexes.size }
  claim result.size <= splits.size and every id in result { splits.has(id) }

  Context { sides, nesting, .. } = context
  per_side = sides.base.indexes.size + 1
  ours = whole_blocks_of(sides.ours, sides.theirs)
  theirs = whole_blocks_of(sides.theirs, sides.ours).map(number => per_side + number)
  var leads = (splits + idle).map(id => (theirs[id], ours[id]))
  for id in 0..ours.size {
    if nesting.ours.hosts[id] is some(pair) { leads.push((ours[id], theirs[pair.left])) }
    if nesting.theirs.hosts[id] is some(pair) { leads.push((theirs[id], ours[pair.left])) }
  }

  tangles = components_of(2 * per_side, leads)
  closing = Set.of(idle.map(id => tangles[theirs[id]]))
  splits.filter(id => {
    tangle = tangles[theirs[id]]
    tangles[ours[id]] != tangle or not closing.has(tangle)
  })
}
