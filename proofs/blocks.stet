// Why a lost item that stays in their view is a carrier.

part of blocks

proof fn neighbors_carry(
  piece: Block,
  left: Id,
  right: Id,
  sides: Sides,
  placers: [Placer],
  ends_block: [Bool],
  gap: Gap,
) {
  require placers.size == sides.base.indexes.size, ends_block.size == placers.size
  require is_whole(piece, sides.theirs.list, :theirs, placers)
  require piece.left == left, piece.right == right
  require placers[left] == :ours, placers[right] == :ours
  require sides.ours.list.holds(left), sides.ours.list.holds(right)
  require every id, mark in ends_block {
    mark == (sides.ours.list.holds(id) and placers[id] is :both | :theirs)
  }

  require is_gap_of(gap, left, sides.ours.list, ends_block, sides.ours.list)
  require is_gap_of(gap, right, sides.ours.list, ends_block, sides.ours.list)
  claim is_carrier(left, sides, placers) and is_carrier(right, sides, placers)

  prove is_sent_between(left, piece.first(), right, sides, placers)
}
