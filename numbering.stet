// Gives every item a small number, so that the rest of the package can index lists by it, and
// needn't hash or copy the caller's items.

// An item's index in `Numbered.items`.
pub type Id = Size

// One of the three lists that a merge is given.
pub type Source = base | ours | theirs

// A list has the same item at two indexes, so there's no telling which of them moved.
pub data Duplicate { list: Source, first: Size, second: Size }

Duplicate is Shown {
  fn text(self) -> Text {
    "the list \"{@list.name}\" has the same item at indexes {@first} and {@second}"
  }
}

// A list of ids, and for every id, its index in that list if it's there.
pub type Listing { pub readonly ids: List<Id>, pub readonly indexes: List<Size?> }
  claim every index, id in @ids { id < @indexes.size and @indexes[id] == index }
  claim every id, found in @indexes {
    if found is some(index) { index < @ids.size and @ids[index] == id }
  }

internal fn Listing.of(take ids: List<Id>, id_count: Size) -> Listing {
  proved require not has_repeat(ids) and every id in ids { id < id_count }
  claim result.ids == old ids and result.indexes.size == id_count

  var indexes = List<Size?>.filled(id_count, none)
  for index, id in ids { indexes[id] = index }
  Listing { ids, indexes }
}

internal fn Listing.has(self, id: Id) -> Bool {
  proved require id < @indexes.size

  @indexes[id] is not none
}

internal fn Listing.index(self, id: Id) -> Size {
  proved require @holds(id)

  @indexes[id] else never
}

// Whether the list has the id between the other two, whichever of those comes first.
internal fn Listing.has_between(self, a: Id, id: Id, b: Id) -> Bool {
  proved require @holds(a) and @holds(b) and id < @indexes.size
  claim result == @is_between(a, id, b)

  index = @indexes[id] else return false
  min(@index(a), @index(b)) < index < max(@index(a), @index(b))
}

// Lists the marked ids, in this list's order.
internal fn Listing.select(self, marks: [Bool]) -> List<Id> {
  proved require marks.size == @indexes.size
  claim every id in result { @holds(id) and marks[id] }
  claim every id, mark in marks {
    if mark and @holds(id) { result.has(id) }
  }

  claim every second in 0..result.size {
    every first in 0..second { @precedes(result[first], result[second]) }
  }

  @ids.filter(id => marks[id])
}

// The same, as a Listing.
internal fn Listing.only(self, marks: [Bool]) -> Listing {
  proved require marks.size == @indexes.size
  claim result.indexes.size == marks.size and keeps_order(self, result)
  claim every id, mark in marks { result.holds(id) == (mark and @holds(id)) }

  Listing.of(@select(marks), marks.size)
}

// Lists the wanted ids, in the order of their slots.
internal fn sorted_by_slot<Slot: Ordered + Plain>(is_wanted: [Bool], slots: [Slot]) -> Listing {
  proved require slots.size == is_wanted.size
  claim result.indexes.size == slots.size
  claim every id, mark in is_wanted { result.holds(id) == mark }
  claim every a in 0..slots.size {
    every b in 0..slots.size {
      if is_wanted[a] and is_wanted[b] and slots[a] < slots[b] { result.precedes(a, b) }
    }
  }

  wanted = List.filled_by(slots.size, id => Id(id)).filter(id => is_wanted[id])
  Listing.of(wanted.sorted_by(id => slots[id]), slots.size)
}

pub data Lists { base: Listing, ours: Listing, theirs: Listing }
  where ours.indexes.size == base.indexes.size and theirs.indexes.size == base.indexes.size

// `items` has each item of the three lists once: the base's, then our additions, and then theirs.
pub data Numbered<T: Key + Copy> { items: List<T>, lists: Lists }
  where lists.base.indexes.size == items.size

internal fn number<T: Key + Copy>(base: [T], ours: [T], theirs: [T]) -> Numbered<T> {
  claim fails == (has_repeat(base) or has_repeat(ours) or has_repeat(theirs))
  claim if succeeds { not has_repeat(result.items) and result.items.size < 1 << 32 }
  claim if succeeds { stands_for(result.lists.base, result.items, base) }
  claim if succeeds { stands_for(result.lists.ours, result.items, ours) }
  claim if succeeds { stands_for(result.lists.theirs, result.items, theirs) }
  claim if succeeds {
    every item in result.items { base.has(item) or ours.has(item) or theirs.has(item) }
  }

  var known = Map<T, Id>()
  base_ids = ids_of(base, edit known)
  our_ids = ids_of(ours, edit known)
  their_ids = ids_of(theirs, edit known)
  lists = Lists {
    base: listing(base_ids, known.size, :base),
    ours: listing(our_ids, known.size, :ours),
    theirs: listing(their_ids, known.size, :theirs),
  }

  Numbered { items: known.keys(), lists }
}

// Looks up each item's id, and gives a new item the next free one.
fn ids_of<T: Key + Copy>(items: [T], edit known: Map<T, Id>) -> List<Id> {
  from items

  proved require counts_up(known)
  claim counts_up(known)
  claim result.size == items.size
  claim every index, item in items { known.get(item) == result[index] }
  claim every item, id in old known { known.get(item) == id }
  claim every item, _ in known { (old known).has(item) or items.has(item) }

  var ids = List<Id>()
  for at, item in items {
    invariant counts_up(known) and ids.size == at

    next = known.size
    ids.push(known.get_or_insert(item, next))
  }

  ids
}

fn listing(take ids: List<Id>, id_count: Size, list: Source) -> Listing {
  proved require every id in ids { id < id_count }
  claim fails == has_repeat(old ids)
  claim if succeeds { result.ids == old ids and result.indexes.size == id_count }

  var indexes = List<Size?>.filled(id_count, none)
  for index, id in ids {
    if indexes[id] is some(first) { fail Duplicate { list, first, second: index } }
    indexes[id] = index
  }

  Listing { ids, indexes }
}

// The claims above are written in terms of these definitions, which are never compiled.

pub spec fn has_repeat<T: Exact + Equal>(list: [T]) -> Bool {
  any second in 0..list.size {
    any first in 0..second { list[first] == list[second] }
  }
}

// Whether the list has both ids, in this order.
pub spec fn Listing.precedes(self, first: Int, second: Int) -> Bool {
  0 <= first < @indexes.size
    and 0 <= second < @indexes.size
    and @indexes[first] is some(earlier)
    and @indexes[second] is some(later)
    and earlier < later
}

pub spec fn Listing.holds(self, id: Int) -> Bool {
  0 <= id < @indexes.size and @indexes[id] is not none
}

// Whether the list has the id between the other two, whichever of those comes first.
pub spec fn Listing.is_between(self, a: Int, id: Int, b: Int) -> Bool {
  (@precedes(a, id) and @precedes(id, b)) or (@precedes(b, id) and @precedes(id, a))
}

// Whether the listing is this list, with each item replaced by its index in `items`.
pub spec fn stands_for<T: Exact + Equal>(listing: Listing, items: [T], list: [T]) -> Bool {
  listing.indexes.size == items.size
    and listing.ids.size == list.size
    and every index, id in listing.ids { id < items.size and items[id] == list[index] }
}

// Whether each item's id is its position in the map.
spec fn counts_up<T: Key>(known: Map<T, Id>) -> Bool {
  every index in 0..known.size { known.value_at(index) == index }
}

pub spec fn keeps_order(whole: Listing, part: Listing) -> Bool {
  every a in 0..part.indexes.size {
    every b in 0..part.indexes.size {
      if part.holds(a) and part.holds(b) { whole.precedes(a, b) == part.precedes(a, b) }
    }
  }
}
