// Looks things up in plain lists, for the checks and the models.

import reorder { Place }

pub fn index_in(list: [u8], item: u8) -> Int { list.find(item) else panic("the list has the item") }

pub fn precedes(list: [u8], a: u8, b: u8) -> Bool { index_in(list, a) < index_in(list, b) }

pub fn place_in(list: [u8], item: u8) -> Place<u8>? {
  index = try list.find(item)
  Place { index, after: list[..index].last(), before: list[index + 1..].first() }
}
