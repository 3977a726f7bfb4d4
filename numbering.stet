// Gives every item a small number, so that the rest of the package can index lists by it, and
// needn't hash or copy the caller's items.

// An item's index in `Numbered.items`.
pub type Id = Size

// One of the three lists that a merge is given.
pub type Source = base | ours | theirs

// A list has the same item at two indexes, so there's no telling which of them moved.
pub data Duplicate { list: Source, first: Size, second: Size }

Duplicate is Shown {
  fn text(self) -> Text {
    "the list \"{@list.name}\" has the same item at indexes {@first} and {@second}"
  }
}

// A list of ids, and for every id, its index in that list if it's there.
pub data Listing { ids: List<Id>, indexes: List<Size?> }

pub fn Listing.has(self, id: Id) -> Bool { @indexes[id] is not none }

pub fn Listing.index(self, id: Id) -> Size { @indexes[id] else panic("the list has this item") }

pub data Lists { base: Listing, ours: Listing, theirs: Listing }

// `items` has each item of the three lists once: the base's, then our additions, and then theirs.
pub data Numbered<T: Key + Copy + Owned> { items: List<T>, lists: Lists }

pub fn number<T: Key + Copy + Owned>(base: [T], ours: [T], theirs: [T]) -> Numbered<T> {
  var known = Map<T, Id>()
  base_ids = ids_of(base, edit known)
  our_ids = ids_of(ours, edit known)
  their_ids = ids_of(theirs, edit known)
  lists = Lists {
    base: listing(base_ids, known.size, :base),
    ours: listing(our_ids, known.size, :ours),
    theirs: listing(their_ids, known.size, :theirs),
  }

  Numbered { items: known.keys(), lists }
}

// Looks up each item's id, and gives a new item the next free one.
fn ids_of<T: Key + Copy + Owned>(items: [T], edit known: Map<T, Id>) -> List<Id> {
  var ids = List<Id>()
  for item in items {
    next = known.size
    ids.push(known.get_or_insert(item, next))
  }

  ids
}

fn listing(take ids: List<Id>, id_count: Size, list: Source) -> Listing {
  var indexes = List<Size?>.filled(id_count, none)
  for index, id in ids {
    if indexes[id] is some(first) { fail Duplicate { list, first, second: index } }
    indexes[id] = index
  }

  Listing { ids, indexes }
}
