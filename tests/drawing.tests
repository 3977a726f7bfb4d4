// Draws lists for the tests to merge. Each letter is an item.

import random

// The base, ours and theirs.
pub type Lists = (List<u8>, List<u8>, List<u8>)

// Each number is taken modulo the count of choices that there are.
pub type Edit =
  | move_run(from: u8, size: u8, to: u8)
  | reverse_run(from: u8, size: u8)
  | add(item: u8, at: u8)
  | drop(at: u8)

pub type Edits = List<Edit> where it.size <= 6

// It adds only the items in `additions`.
pub fn edited(base: [u8], edits: [Edit], additions: [u8]) -> List<u8> {
  var list = copy base
  for change in edits {
    match change {
      :move_run(from, size, to) => {
        (start, end) = run_in(list, from, size)
        rest = list[..start] + list[end..]
        at = Int(to) % (rest.size + 1)
        list = concat([rest[..at], list[start..end], rest[at..]])
      }
      :reverse_run(from, size) => {
        (start, end) = run_in(list, from, size)
        list[start..end].reverse()
      }
      :add(pick, at) => {
        item = additions[Int(pick) % additions.size]
        if not list.has(item) { list.insert(Int(at) % (list.size + 1), item) }
      }
      :drop(at) => if not list.is_empty() { _ = list.remove(Int(at) % list.size) }
    }
  }

  list
}

fn run_in(list: [u8], from: u8, size: u8) -> (Int, Int) {
  start = Int(from) % (list.size + 1)
  (start, min(start + 1 + Int(size) % 4, list.size))
}

pub fn some_edits(count: Size, edit rng: random.Rng) -> List<Edit> {
  List.filled_by(count, _ => {
    (a, b, c) = (u8(rng.below(256)), u8(rng.below(256)), u8(rng.below(256)))
    match rng.below(8) {
      0 => :drop(a)
      1 => :reverse_run(a, b)
      2 | 3 => :add(a, b)
      else => :move_run(a, b, c)
    }
  })
}

// Both sides may add x and y, and each has an item that only it may add.
pub fn edited_copies(base: [u8], our_edits: [Edit], their_edits: [Edit]) -> Lists {
  (base, edited(base, our_edits, "wxy".bytes), edited(base, their_edits, "xyz".bytes))
}

// Each side makes one to five edits.
pub fn busy_copies_of(base: [u8], edit rng: random.Rng) -> Lists {
  our_edits = some_edits(1 + rng.below(5), edit rng)
  edited_copies(base, our_edits, some_edits(1 + rng.below(5), edit rng))
}

// The base is short enough for the edits to get in each other's way.
pub fn busy_copies(edit rng: random.Rng) -> Lists {
  busy_copies_of("abcdefghijklmn".bytes[..6 + rng.below(9)], edit rng)
}

// One copy moves a block, and each then has up to two more edits.
pub fn copies_around_a_block(edit rng: random.Rng) -> Lists {
  base = "abcdefghijklmn".bytes[..7 + rng.below(8)]
  (moved, stayed) = with_a_block_moved(base, edit rng)
  one = edited(moved, some_edits(rng.below(3), edit rng), "wxy".bytes)
  other = edited(stayed, some_edits(rng.below(3), edit rng), "xyz".bytes)
  (base, one, other)
}

// The first copy moves a block, perhaps reversed, and the second doesn't. Either or both may put
// an item in the block, and both may put one where it goes.
fn with_a_block_moved(base: [u8], edit rng: random.Rng) -> (List<u8>, List<u8>) {
  start = rng.below(base.size - 3)
  end = start + 2 + rng.below(3)
  rest = base[..start] + base[end..]
  to = rng.below(rest.size + 1)
  var moved = copy base[start..end], unmoved = copy base[start..end], left_there = List<u8>()
  if rng.below(4) == 0 { moved.reverse() }
  for item in "stuv".bytes {
    way = rng.below(6)
    if way is 0 | 1 | 2 { moved.insert(rng.below(moved.size + 1), item) }
    if way == 0 { left_there.push(item) }
    if way is 2 | 3 { unmoved.insert(rng.below(unmoved.size + 1), item) }
  }

  stayed = if to < start {
    concat([rest[..to], left_there, rest[to..start], unmoved, rest[start..]])
  } else {
    concat([rest[..start], unmoved, rest[start..to], left_there, rest[to..]])
  }

  (concat([rest[..to], moved, rest[to..]]), stayed)
}
