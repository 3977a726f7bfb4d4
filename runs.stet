// Finds the conflicts that belong together. A run is the conflicts of one kind and one mover whose
// items come one after another in both sides' lists, or in the mover's if the other dropped them.

import ./conflicts { ConflictKind }
import ./numbering { Source, has_repeat }

// What decides a conflict's run. `index` is where the mover has its item. That's none only in a
// Merge that a caller built, and such a conflict is a run by itself. `other_index` is where the
// other side has it, and is none if that side dropped it.
pub data Move { kind: ConflictKind, mover: Source, index: Size?, other_index: Size? }

// `members` has positions in the list of moves, in the mover's order, and `earliest` is the lowest.
pub data Run { kind: ConflictKind, members: List<Size>, earliest: Size }

// As with an Outcome, this `where` has what generic code needs to look the members up.
pub data Runs { move_count: Size, list: List<Run> }
  where list.all(run => run.members.all(member => member < move_count))

// Puts each move in one run, and gives the runs in the order of their earliest members.
internal fn runs_of(moves: [Move]) -> Runs {
  claim result.move_count == moves.size
  claim are_runs(result.list, moves)
  claim every second in 0..result.list.size {
    every first in 0..second { result.list[first].earliest < result.list[second].earliest }
  }

  var lined_up = List<Size>.filled_by(moves.size, at => at)
  lined_up.sort_by(at => moves[at].rank())
  var list = cut_into_runs(lined_up, moves)
  list.sort_by_int(run => run.earliest)

  // allow(slow-guard): the `where` is tested just once for each call.
  Runs { move_count: moves.size, list }
}

// Sorting by this puts each move just after the one that it follows.
fn Move.rank(self) -> (Int, Int, Int) { (Int(@kind), Int(@mover), @index else -1) }

fn Move.follows(self, previous: Move) -> Bool {
  are_dropped = @other_index is none and previous.other_index is none
  @kind == previous.kind
    and @mover == previous.mover
    and is_next(previous.index, @index)
    and (are_dropped or is_next(previous.other_index, @other_index))
}

fn is_next(first: Size?, second: Size?) -> Bool {
  first is some(earlier) and second is some(later) and later == earlier + 1
}

fn cut_into_runs(lined_up: [Size], moves: [Move]) -> List<Run> {
  proved require is_lined_up(lined_up, moves)
  claim are_runs(result, moves)

  var runs = List<Run>(), start: Size = 0
  for at, member in lined_up {
    // The moves from `start` to here are in a row.
    invariant start <= at and (start == at or at < lined_up.size)
    invariant every later in start + 1..at + 1 {
      moves[lined_up[later]].comes_just_after(moves[lined_up[later - 1]])
    }

    invariant every later in start..at { moves[lined_up[later]].kind == moves[lined_up[at]].kind }

    // The runs are whole, and have just the moves before `start`.
    invariant every run in runs { run.is_right(moves) }
    invariant every earlier in 0..start {
      any run in runs { run.members.has(lined_up[earlier]) }
    }

    invariant every run in runs {
      every later in start..lined_up.size { not run.members.has(lined_up[later]) }
    }

    invariant are_apart(runs)

    if lined_up.get(at + 1) is some(next) and moves[next].follows(moves[member]) { continue }
    members = lined_up[start..at + 1]
    runs.push(Run { kind: moves[member].kind, members, earliest: members.min() else never })
    start = at + 1
  }

  runs
}

// The claims above are written in terms of these definitions, which are never compiled.

pub spec fn are_runs(runs: [Run], moves: [Move]) -> Bool {
  (every run in runs { run.is_right(moves) })
    and (every at in 0..moves.size {
      any run in runs { run.members.has(at) }
    })
    and are_apart(runs)
}

pub spec fn are_apart(runs: [Run]) -> Bool {
  every second in 0..runs.size {
    every first in 0..second { not runs[first].overlaps(runs[second]) }
  }
}

pub spec fn Run.overlaps(self, other: Run) -> Bool {
  any member in @members { other.members.has(member) }
}

pub spec fn Run.is_right(self, moves: [Move]) -> Bool {
  @members.has(@earliest)
    and not has_repeat(@members)
    and (every member in @members {
      @earliest <= member < moves.size and moves[member].kind == @kind
    })
    and (every at in 1..@members.size {
      moves[@members[at]].comes_just_after(moves[@members[at - 1]])
    })
    and (has_shared_index(moves) or every member in @members {
      every other, next in moves {
        if next.comes_just_after(moves[member]) { @members.has(other) }
      }
    })
}

// This can only be so of a Merge that a caller built.
pub spec fn has_shared_index(moves: [Move]) -> Bool {
  any second, move in moves {
    move.index is not none and any first in 0..second { moves[first].rank() == move.rank() }
  }
}

pub spec fn Move.comes_just_after(self, previous: Move) -> Bool {
  @kind == previous.kind
    and @mover == previous.mover
    and @index is some(index)
    and previous.index is some(earlier)
    and index - earlier == 1
    and if @other_index is some(other) {
      previous.other_index is some(other_earlier) and other - other_earlier == 1
    } else {
      previous.other_index is none
    }
}

spec fn is_lined_up(lined_up: [Size], moves: [Move]) -> Bool {
  not has_repeat(lined_up)
    and (every member in lined_up { member < moves.size })
    and (every at in 0..moves.size { lined_up.has(at) })
    and every second in 0..lined_up.size {
      every first in 0..second {
        moves[lined_up[first]].rank() <= moves[lined_up[second]].rank()
      }
    }
}
