// Cuts each side's blocks into pieces, and ties each piece to its neighbors. A block is cut at each
// item that's agreed or nested, since that one's place isn't up to this side alone.

import ./agreement { Placer, are_placers }
import ./changes { Side, Sides }
import ./landmarks { Gap, gaps, has_landmarks, is_gap_of }
import ./numbering { Id, Listing }

// Items that one side put next to each other, and is the placer of. Its neighbors are the nearest
// surviving items in that side's list, or none at an end of the list. A disputed item isn't a
// neighbor of theirs if their block closes up around it.
//
// Its gap is between agreed items. Pieces in the same gap are ordered by their lean, which is
// negative if a piece is tied more tightly to the gap's start, and positive if to its end.
pub data Piece { ids: List<Id>, left: Id?, right: Id?, gap: Gap, lean: Int }

// Lists our pieces and then theirs, each in its own side's order.
internal fn find_pieces(sides: Sides, placers: [Placer], their_view: [Placer]) -> List<Piece> {
  proved require are_placers(sides, placers) and is_view_of(their_view, placers)
  claim are_pieces(sides, placers, their_view, result)

  pieces_of(sides.ours, :ours, placers, sides.ours.list)
    + pieces_of(sides.theirs, :theirs, their_view, sides.ours.list)
}

internal fn pieces_of(side: Side, own: Placer, placers: [Placer], ours: Listing) -> List<Piece> {
  proved require side.changes.size == placers.size and own != :nobody
  proved require has_landmarks(side.list, placers.map(placer => placer == :both), ours)
  claim every piece in result { is_piece(piece, side, own, placers, ours) }
  claim every id in side.list.ids {
    if placers[id] == own {
      any piece in result { piece.ids.has(id) }
    }
  }

  claim every second in 0..result.size {
    every first in 0..second {
      side.list.precedes(result[first].last(), result[second].first())
    }
  }

  gap_of = gaps(side.list, placers.map(placer => placer == :both), ours)
  survivors = side.list.select(placers.map(placer => placer != :nobody))
  runs = runs_of(survivors.map(id => placers[id] == own))
  runs.map(run => {
    left = copy survivors.get(run.start - 1)
    right = copy survivors.get(run.end)
    lean = tie_to(right, side, placers).pull - tie_to(left, side, placers).pull
    Piece {
      ids: survivors[run.start..run.end],
      left,
      right,
      gap: gap_of[survivors[run.start]],
      lean,
    }
  })
}

data Run { start: Size, end: Size }

// Finds each stretch of marks that's as long as it can be.
fn runs_of(marks: [Bool]) -> List<Run> {
  claim every run in result { is_run(run, marks) }
  claim every index, mark in marks {
    if mark {
      any run in result { run.start <= index < run.end }
    }
  }

  claim every second in 0..result.size {
    every first in 0..second { result[first].end < result[second].start }
  }

  var runs = List<Run>(), start: Size = 0
  for at, mark in marks {
    invariant start <= at
      and marks.get(start - 1) != true
      and every index in start..at { marks[index] }
    invariant every index in 0..at {
      if marks[index] and (index < start or marks.get(at) != true) {
        any run in runs { run.start <= index < run.end }
      }
    }

    if not mark {
      start = at + 1
    } else if marks.get(at + 1) != true {
      runs.push(Run { start, end: at + 1 })
    }
  }

  runs
}

// How tightly a piece is tied to a neighbor. It's `joined` to an agreed item that its side moved or
// added along with it, and that outweighs a plain tie at its other end.
table Tie | pull: Int {
  loose   | 0
  plain   | 1
  joined  | 3
}

fn tie_to(neighbor: Id?, side: Side, placers: [Placer]) -> Tie {
  proved require side.changes.size == placers.size
  proved require if neighbor is some(id) { id < placers.size }

  id = neighbor else return :plain
  if placers[id] != :both { :loose } else if side.has_placed(id) { :joined } else { :plain }
}

// The claims above are written in terms of these definitions, which are never compiled.

pub spec fn Piece.first(self) -> Int { @ids.first() else -1 }

pub spec fn Piece.last(self) -> Int { @ids.last() else -1 }

pub spec fn Piece.owner(self, placers: [Placer]) -> Placer { placers.get(@first()) else :nobody }

pub spec fn Piece.is_beside(self, id: Int) -> Bool {
  (@left is some(left) and left == id) or (@right is some(right) and right == id)
}

pub spec fn side_of(owner: Placer, sides: Sides) -> Side {
  if owner == :ours { sides.ours } else { sides.theirs }
}

pub spec fn is_view_of(view: [Placer], placers: [Placer]) -> Bool {
  view.size == placers.size and every id, seen in view {
    seen == placers[id] or (seen == :nobody and placers[id] == :ours)
  }
}

pub spec fn view_of(owner: Placer, placers: [Placer], their_view: [Placer]) -> [Placer] {
  if owner == :ours { placers } else { their_view }
}

// Whether these are all of both sides' pieces, and each side's are in its order.
pub spec fn are_pieces(
  sides: Sides,
  placers: [Placer],
  their_view: [Placer],
  pieces: [Piece],
) -> Bool {
  (every piece in pieces {
    owner = piece.owner(placers)
    owner is :ours | :theirs
      and is_piece(
        piece,
        side_of(owner, sides),
        owner,
        view_of(owner, placers, their_view),
        sides.ours.list,
      )
  })
    and (every id, placer in placers {
      if placer is :ours | :theirs {
        any piece in pieces { piece.ids.has(id) }
      }
    })
    and every second in 0..pieces.size {
      every first in 0..second {
        owner = pieces[first].owner(placers)
        if pieces[second].owner(placers) == owner {
          side_of(owner, sides).list.precedes(pieces[first].last(), pieces[second].first())
        }
      }
    }
}

pub spec fn is_piece(
  piece: Piece,
  side: Side,
  own: Placer,
  placers: [Placer],
  ours: Listing,
) -> Bool {
  is_whole(piece, side.list, own, placers)
    and is_gap_of(piece.gap, piece.first(), side.list, placers.map(placer => placer == :both), ours)
    and piece.lean == pull_of(piece.right, side, placers) - pull_of(piece.left, side, placers)
}

// Whether the piece has just the survivors that are between its neighbors, in the list's order.
pub spec fn is_whole(piece: Piece, list: Listing, own: Placer, placers: [Placer]) -> Bool {
  piece.ids.size > 0
    and (every id in piece.ids { list.holds(id) and placers.get(id) == own })
    and (every second in 0..piece.ids.size {
      every first in 0..second { list.precedes(piece.ids[first], piece.ids[second]) }
    })
    and (if piece.left is some(id) {
      is_outsider(id, own, placers) and list.precedes(id, piece.first())
    })
    and (if piece.right is some(id) {
      is_outsider(id, own, placers) and list.precedes(piece.last(), id)
    })
    and every id, placer in placers {
      if list.holds(id) and placer != :nobody {
        piece.ids.has(id)
          or (piece.left is some(left) and not list.precedes(left, id))
          or (piece.right is some(right) and not list.precedes(id, right))
      }
    }
}

pub spec fn is_outsider(id: Id, own: Placer, placers: [Placer]) -> Bool {
  id < placers.size and placers[id] != own and placers[id] != :nobody
}

pub spec fn pull_of(neighbor: Id?, side: Side, placers: [Placer]) -> Int {
  id = neighbor else return 1
  if placers.get(id) != :both {
    0
  } else if side.changes.get(id) is some(:moved | :added) {
    3
  } else {
    1
  }
}

spec fn is_run(run: Run, marks: [Bool]) -> Bool {
  run.start < run.end <= marks.size
    and marks.get(run.start - 1) != true
    and marks.get(run.end) != true
    and every index in run.start..run.end { marks[index] }
}
