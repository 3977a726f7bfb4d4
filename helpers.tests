// What the modules' own tests share. Those in tests/ use some of it too.

import ./choices { Pick }
import ./numbering { Id, Listing, Source, number }
import ./outcome { Outcome, decide }
import ./reorder { Merge }

// Every list that can be made by leaving out some of the items.
pub fn subsequences<T: Copy + Owned>(items: [T]) -> List<List<T>> {
  var found: List<List<T>> = [[]]
  for item in items { found.append(found.map(shorter => shorter + [item])) }
  found
}

// Every list that can be made of some of the items, in any order.
pub fn arrangements(items: [u8]) -> List<List<u8>> {
  var found: List<List<u8>> = [[]]
  for item in items {
    found.append(found.flat_map(shorter => {
      List.filled_by(shorter.size + 1, at => concat([shorter[..at], [item], shorter[at..]]))
    }))
  }

  found
}

// Every largest choice of items that the list has in the base's order, found by trying them all.
pub fn fewest_move_keeps(base: [u8], list: [u8]) -> List<List<u8>> {
  keeps = subsequences(base).filter(kept => list.filter(item => kept.has(item)) == kept)
  most = keeps.map(kept => kept.size).max() else panic("nothing at all is one choice")
  keeps.filter(kept => kept.size == most)
}

pub fn is_unique(letters: Str) -> Bool { Set.of(letters.bytes).size == letters.size }

// Each letter is an id.
pub fn listing(letters: Str) -> Listing {
  require is_unique(letters)

  Listing.of(letters.bytes.map(letter => Id(letter)), 256)
}

// The letters that both have, in the first one's order.
pub fn shared(one: Str, other: Str) -> List<u8> {
  one.bytes.filter(letter => other.bytes.has(letter))
}

// Each letter is an item. This gives the order, followed by the conflicts if there are any.
pub fn summary(merged: Merge<u8>) -> Text {
  var text = merged.order.utf8_lossy()
  for conflict in merged.conflicts { text.add(", {Char(conflict.item)} {conflict.kind.name}") }
  text
}

// What `settle` has before it works out the fates. Each letter is an item.
pub data Picked { items: List<u8>, plain: Outcome, picks: List<Pick> }

pub fn picked(base: Str, ours: Str, theirs: Str, choices: [(u8, Source)]) -> Picked {
  numbered = number(base.bytes, ours.bytes, theirs.bytes)
  picks = choices.map(((item, list)) => Pick { id: numbered.items.find(item), list })
  Picked { items: numbered.items, plain: decide(numbered.lists), picks }
}
