// Finds the conflicts that belong together. A run is the conflicts of one kind and one mover whose
// items come one after another in the mover's list.

import ./conflicts { ConflictKind }
import ./numbering { Source }

// What decides a conflict's run. `index` is where the mover has its item. That's none only in a
// Merge that a caller built, and such a conflict is a run by itself.
pub data Move { kind: ConflictKind, mover: Source, index: Size? }

// `members` has positions in the list of moves, in the mover's order, and `earliest` is the lowest.
pub data Run { kind: ConflictKind, members: List<Size>, earliest: Size }

// As with an Outcome, this `where` has what generic code needs to look the members up.
pub data Runs { move_count: Size, list: List<Run> }
  where list.all(run => run.members.all(member => member < move_count))

// Puts each move in one run, and gives the runs in the order of their earliest members.
internal fn runs_of(moves: [Move]) -> Runs {
  claim result.move_count == moves.size

  var lined_up = List<Size>.filled_by(moves.size, at => at)
  lined_up.sort_by(at => moves[at].rank())
  var list = cut_into_runs(lined_up, moves)
  list.sort_by_int(run => run.earliest)

  // allow(slow-guard): the `where` is tested just once for each call.
  Runs { move_count: moves.size, list }
}

// Sorting by this puts each move just after the one that it follows.
fn Move.rank(self) -> (Int, Int, Int) { (Int(@kind), Int(@mover), @index else -1) }

fn Move.follows(self, other: Move) -> Bool {
  (some(index), some(other_index)) = (@index, other.index) else return false
  @kind == other.kind and @mover == other.mover and index == other_index + 1
}

fn cut_into_runs(lined_up: [Size], moves: [Move]) -> List<Run> {
  proved require every member in lined_up { member < moves.size }

  var runs = List<Run>(), start: Size = 0
  for at, member in lined_up {
    if lined_up.get(at + 1) is some(next) and moves[next].follows(moves[member]) { continue }
    members = lined_up[start..at + 1]
    runs.push(Run { kind: moves[member].kind, members, earliest: members.min() else never })
    start = at + 1
  }

  runs
}
