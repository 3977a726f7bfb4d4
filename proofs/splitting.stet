// Why no possible split parts a visitor from its hosts.

part of splitting

// A disputed neighbor has the same hosts as the piece, which would be pinned if it had any.
proof fn enclosed_piece_is_free(context: Context, piece: Piece, left: Id, right: Id) {
  spec (sides, nesting, placers, pins) =
    (context.sides, context.nesting, context.placers, context.pins)

  require context.is_prepared(), is_whole(piece, sides.theirs.list, :theirs, placers)
  require piece.left == left, piece.right == right, not pins.holds(left, piece.ids, right)

  claim may_split(left, nesting, pins) and may_split(right, nesting, pins)

  for_first = nesting.theirs.hosts[piece.first()]
  prove every id in [left, right] {
    if nesting.theirs.hosts[id] is some(pair) { for_first == pair }
  } by {
    same_hosts(nesting.theirs.hosts, sides.theirs, sides.ours, id, piece.first())
  }
}
