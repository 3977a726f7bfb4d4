// Why a longest rise of base indexes is the most that a side can have kept.

part of changes

spec fn is_in_order(list: Listing, ids: [Id]) -> Bool {
  every second in 0..ids.size {
    every first in 0..second { list.precedes(ids[first], ids[second]) }
  }
}

proof fn filter_keeps_order(base: Listing, list: Listing, common: [Id]) {
  require list.indexes.size == base.indexes.size
  require common == list.ids.filter(id => base.has(id))
  claim is_in_order(list, common)
}

// Ids that are in the same order in both lists make a rise.
proof fn is_rise_of(base: Listing, list: Listing, common: [Id], base_indexes: [Size], ids: [Id]) {
  require is_in_order(list, common), is_in_both(base, list, ids)
  require common.size <= Size.max_items(), ids.size <= Size.max_items()
  require every id in ids { common.has(id) }
  require base_indexes.size == common.size
  require every at, id in common {
    id < base.indexes.size and base.indexes[id] == base_indexes[at]
  }

  claim any rise: List<Size> { is_rise(base_indexes, rise) and rise.size == ids.size }

  rise = ids.map(id => index_among(common, id))
  prove is_rise(base_indexes, rise) and rise.size == ids.size
}

// The kept ids below a limit can be counted in the list's order or in their own.
proof fn count_by_list(list: Listing, changes: [Change], limit: Int) {
  require changes.size == list.indexes.size, 0 <= limit <= changes.size
  require every id, made in changes {
    if made == :kept { list.indexes[id] is not none }
  }

  claim list.ids.count(id => id < limit and changes.get(id) == :kept)
    == changes[..limit].count(made => made == :kept)

  if limit > 0 {
    last = limit - 1
    count_by_list(list, changes, last)
  }
}

spec fn index_among(ids: [Id], id: Id) -> Size {
  claim if ids.has(id) and ids.size <= Size.max_items() { result < ids.size and ids[result] == id }

  Size.of(ids.find(id) else 0) else 0
}
