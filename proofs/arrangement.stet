// Why each id is in a piece of its own side's, and why the bound riders can't make a circle.

part of arrangement

proof fn pieces_are_apart(sides: Sides, placers: [Placer], their_view: [Placer], pieces: [Piece]) {
  require are_placers(sides, placers), is_view_of(their_view, placers)
  require are_pieces(sides, placers, their_view, pieces)
  claim are_apart(pieces, placers.size)
}

// An id's piece is one of its own side's, and all of that piece is in one gap.
pub proof fn is_in_its_piece(
  context: Context,
  pieces: [Piece],
  seats: [Seat?],
  rides: [Ride?],
  own: Placer,
  id: Int,
) {
  require are_rides(context, pieces, seats, rides),
    own is :ours | :theirs,
    context.placer(id) == own
  claim 0 <= piece_of(id, seats) < pieces.size and rides.size == pieces.size and context.is_valid()
  claim fills(pieces[piece_of(id, seats)], context, seats, own, id)
  claim is_ride(rides[piece_of(id, seats)], pieces[piece_of(id, seats)], context)

  unfold are_rides(context, pieces, seats, rides)
  piece = pieces[piece_of(id, seats)]
  prove piece.owner(context.placers) == own
  prove is_whole(piece, context.list(own), own, context.stance(own).view)
  prove every other in 0..context.placers.size {
    (piece_of(other, seats) == piece_of(id, seats)) == piece.ids.has(other)
  }
}

// Whether the id's piece has just the survivors between its neighbors, and the gap and the lean
// that go with those.
pub spec fn fills(piece: Piece, context: Context, seats: [Seat?], own: Placer, id: Int) -> Bool {
  (view, side, ours) = (context.stance(own).view, side_of(own, context.sides), context.list(:ours))
  list = side.list
  list.holds(id)
    and context.placer(piece.first()) == own
    and piece_of(piece.first(), seats) == piece_of(id, seats)
    and piece.ids.has(id)
    and (if piece.left is some(left) { is_outsider(left, own, view) and list.precedes(left, id) })
    and (if piece.right is some(right) {
      is_outsider(right, own, view) and list.precedes(id, right)
    })
    and piece.lean == pull_of(piece.right, side, view) - pull_of(piece.left, side, view)
    and (piece.gap == -1 or (ours.ids.get(piece.gap) is some(start) and view.get(start) == :both))
    and every other, placer in view {
      is_inside = placer != :nobody
        and list.holds(other)
        and (if piece.left is some(left) { list.precedes(left, other) })
        and (if piece.right is some(right) { list.precedes(other, right) })
      is_inside == (piece_of(other, seats) == piece_of(id, seats))
        and (if is_inside { placer == own })
        and if placer == :both {
          ours.indexes.get(other) is some(some(index))
            and list.holds(other)
            and (piece.gap < index) == list.precedes(id, other)
        }
    }
}

pub proof fn pieces_are_listed_in_order(
  context: Context,
  pieces: [Piece],
  seats: [Seat?],
  rides: [Ride?],
  own: Placer,
  a: Int,
  b: Int,
) {
  require are_rides(context, pieces, seats, rides), own is :ours | :theirs
  require context.placer(a) == own, context.placer(b) == own, context.list(own).precedes(a, b)
  claim piece_of(a, seats) <= piece_of(b, seats)

  unfold are_rides(context, pieces, seats, rides)
  (one, other) = (pieces[piece_of(a, seats)], pieces[piece_of(b, seats)])
  prove one.owner(context.placers) == own and other.owner(context.placers) == own
  prove not context.list(own).precedes(a, one.first())
    and not context.list(own).precedes(other.last(), b)
}

// Whether the piece is next to an item that its side shares.
pub spec fn is_beside_shared(piece: Piece, context: Context, own: Placer) -> Bool {
  (piece.left is some(left) and context.has_chosen(own, left))
    or (piece.right is some(right) and context.has_chosen(own, right))
}

// This is `is_ride`, for any id of the piece.
pub proof fn has_its_ride(
  context: Context,
  pieces: [Piece],
  seats: [Seat?],
  rides: [Ride?],
  own: Placer,
  id: Int,
) {
  require are_rides(context, pieces, seats, rides),
    own is :ours | :theirs,
    context.placer(id) == own
  claim 0 <= piece_of(id, seats) < pieces.size and rides.size == pieces.size and context.is_valid()
  claim context.hosts(own, id) == context.hosts(own, pieces[piece_of(id, seats)].first())
  claim is_ride_of(id, pieces[piece_of(id, seats)], rides[piece_of(id, seats)], context, own)

  is_in_its_piece(context, pieces, seats, rides, own, id)
  piece = pieces[piece_of(id, seats)]
  prove context.are_together(own, id, piece.first())
  block_is_one_stretch(context, own, id, piece.first())
  if context.hosts(own, id) is some(pair) {
    hosts_are_chosen(context, own, id, pair)
    has_its_role(context, own, pair.left)
    has_its_role(context, own, pair.right)
    prove piece.left is some(left) and not context.list(own).precedes(left, pair.left)
    prove piece.right is some(right) and not context.list(own).precedes(pair.right, right)
  }
}

pub spec fn is_ride_of(id: Int, piece: Piece, ride: Ride?, context: Context, own: Placer) -> Bool {
  other = opposite(own)
  if not is_beside_shared(piece, context, own) {
    left = piece.left else return ride is none
    right = piece.right else return ride is none
    is_held = own == :theirs and context.pins.holds(left, piece.ids, right)
    if is_held or not context.are_together(other, left, right) { return ride is none }
    ride is some(found) and not found.is_bound and found.ahead == context.first(other, left, right)
  } else if context.hosts(own, id) is some(pair) and context.goes(own, id) {
    ride is some(found)
      and found.is_bound
      and context.is_stop(own, pair, found.ahead)
      and piece.left is some(left)
      and found.ahead
        == if context.has_chosen(own, left) {
          left
        } else {
          context.first(other, pair.left, pair.right)
        }
  } else {
    ride is none
  }
}

spec fn heights_of(context: Context, pieces: [Piece]) -> List<Int> {
  pieces.map(piece => context.height(piece.owner(context.placers), piece.first()))
}

proof fn riders_are_lower(context: Context, pieces: [Piece], seats: [Seat?], rides: [Ride?]) {
  require are_rides(context, pieces, seats, rides)
  claim are_heights(heights_of(context, pieces), seats, rides)

  heights = heights_of(context, pieces)
  prove every index, height in heights {
    ahead_of(index, rides) < seats.size
      and if is_bound(index, rides)
          and heights.get(piece_of(ahead_of(index, rides), seats)) is some(above) {
            height < above
          }
  } by {
    rider_is_lower(context, pieces, seats, rides, index)
  }
}

proof fn rider_is_lower(
  context: Context,
  pieces: [Piece],
  seats: [Seat?],
  rides: [Ride?],
  index: Int,
) {
  require are_rides(context, pieces, seats, rides), 0 <= index < pieces.size
  claim ahead_of(index, rides) < seats.size
  claim if is_bound(index, rides)
      and pieces.get(piece_of(ahead_of(index, rides), seats)) is some(host) {
    context.height(pieces[index].owner(context.placers), pieces[index].first())
      < context.height(host.owner(context.placers), host.first())
  }

  (id, own, ahead) =
    (pieces[index].first(), pieces[index].owner(context.placers), ahead_of(index, rides))
  prove own is :ours | :theirs
    and piece_of(id, seats) == index
    and seats.size == context.placers.size
  has_its_ride(context, pieces, seats, rides, own, id)
  if is_bound(index, rides) and context.hosts(own, id) is some(pair) {
    stop_is_in_host(context, own, id, pair, ahead)
    if piece_of(ahead, seats) >= 0 {
      prove context.placer(ahead) == opposite(own) by {
        seated_is_placed(context, pieces, seats, rides, ahead)
      }

      is_in_its_piece(context, pieces, seats, rides, opposite(own), ahead)
      has_its_ride(context, pieces, seats, rides, opposite(own), ahead)
    }
  }
}

proof fn seated_is_placed(
  context: Context,
  pieces: [Piece],
  seats: [Seat?],
  rides: [Ride?],
  id: Int,
) {
  require are_rides(context, pieces, seats, rides), piece_of(id, seats) >= 0
  claim context.placer(id) is :ours | :theirs
}
