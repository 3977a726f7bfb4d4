// Checks which items are said to have moved, when a list has several equally short explanations.

import random
import reorder { merge }
import ../helpers { arrangements, fewest_move_keeps }
import ./drawing { Edits, busy_copies_of, edited_copies }

// One side's list, and what each of its shortest explanations keeps.
data Explained { list: List<u8>, keeps: List<List<u8>> }

fn explained(base: [u8], list: [u8]) -> Explained {
  Explained { list, keeps: fewest_move_keeps(base, list) }
}

// Whether the side dropped this item of the base, or moved it by any shortest explanation.
fn Explained.may_have_touched(self, item: u8) -> Bool { @keeps.any(kept => not kept.has(item)) }

fn Explained.moves(self, base: [u8], kept: [u8]) -> List<u8> {
  @list.filter(item => base.has(item) and not kept.has(item))
}

fn Explained.expected_moves(self, base: [u8], other: Explained) -> List<u8> {
  best = @keeps.max_by(kept => {
    shared_blame = @moves(base, kept).count(item => other.may_have_touched(item))
    (shared_blame, kept.reversed().map(item => @list.find(item) else panic("it was kept")))
  })

  @moves(base, best else panic("every list has an explanation"))
}

fn check_blame(base: [u8], ours: Explained, theirs: Explained) {
  merged = merge(base, ours.list, theirs.list)
  expect merged.our_moves == ours.expected_moves(base, theirs)
  expect merged.their_moves == theirs.expected_moves(base, ours)
}

test "the blame is as NOTES.md says, for every two copies of a list of five" {
  set_time_limit(120s)
  base = "abcde".bytes
  copies = arrangements(base).map(list => explained(base, list))
  for ours in copies {
    for theirs in copies { check_blame(base, ours, theirs) }
  }
}

test "the blame is as NOTES.md says, after any edits of a longer list" {
  set_time_limit(120s)
  var rng = random.new(2)
  for _ in 0..1_000 {
    (base, ours, theirs) = busy_copies_of("abcdefghi".bytes, edit rng)
    check_blame(base, explained(base, ours), explained(base, theirs))
  }
}

test "nobody is said to have moved more than it takes" (our_edits: Edits, their_edits: Edits) {
  (base, ours, theirs) = edited_copies("abcdefgh".bytes, our_edits, their_edits)
  merged = merge(base, ours, theirs)
  for (list, moves) in [(ours, merged.our_moves), (theirs, merged.their_moves)] {
    expect moves == list.filter(item => base.has(item) and moves.has(item))
    expect fewest_move_keeps(base, list)
      .has(list.filter(item => base.has(item) and not moves.has(item)))
  }
}

test "a conflict that only other explanations have isn't reported" {
  // We may have moved c and d, and they c and d too, which would send both to two places.
  merged = merge("abcdefg".bytes, "abecfdg".bytes, "acbedfg".bytes)
  expect merged.our_moves == "ed".bytes and merged.their_moves == "ce".bytes
  expect merged.order == "acbefdg".bytes and merged.conflicts == []
}
