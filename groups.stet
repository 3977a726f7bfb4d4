// A group is what a caller knows as a block: all that a side chose to put next to each other, even
// if some of it is agreed or nested.

import ./agreement { Placer }
import ./changes { Side }
import ./landmarks { Gap, gaps, is_gap_of }

// Names the group of each item that the side chose a place for. `view` has the placers as that side
// sees them.
internal fn groups_of(side: Side, own: Placer, view: [Placer], is_nested: [Bool]) -> List<Gap?> {
  proved require Stance { side, own, view, is_nested }.is_valid()
  claim Stance { side, own, view, is_nested }.has_groups(result)

  is_chosen = List.filled_by(view.size, id => {
    view[id] == own or (view[id] == :both and side.has_placed(id)) or is_nested[id]
  })

  ends_group = List.filled_by(view.size, id => {
    side.list.has(id) and view[id] != :nobody and not is_chosen[id]
  })

  stretches = gaps(side.list, ends_group, side.list)
  spec stance = Stance { side, own, view, is_nested }
  prove every a in 0..view.size {
    every b in 0..view.size {
      if is_chosen[a] and is_chosen[b] {
        (stretches[a] == stretches[b]) == stance.has_grouped(a, b)
      }
    }
  } by {
    if stretches[a] != stretches[b] {
      end = side.list.ids[max(stretches[a], stretches[b])]
      prove ends_group[end] and side.list.is_between(a, end, b)
    }
  }

  List.filled_by(view.size, id => if is_chosen[id] { stretches[id] } else { none })
}

// The claims above are written in terms of these definitions, which are never compiled.

// All that a side's groups depend on.
pub spec data Stance { side: Side, own: Placer, view: List<Placer>, is_nested: List<Bool> }

pub spec fn Stance.is_valid(self) -> Bool {
  @side.changes.size == @view.size
    and @side.list.indexes.size == @view.size
    and @is_nested.size == @view.size
    and every id in 0..@view.size {
      if @has_chosen(id) { @side.list.holds(id) }
    }
}

pub spec fn Stance.has_chosen(self, id: Int) -> Bool {
  @view.get(id) == @own
    or (@view.get(id) == :both and @side.changes.get(id) is some(:moved | :added))
    or @is_nested.get(id) == true
}

pub spec fn Stance.has_grouped(self, a: Int, b: Int) -> Bool {
  @has_chosen(a) and @has_chosen(b) and every id, seen in @view {
    if @side.list.is_between(a, id, b) { seen == :nobody or @has_chosen(id) }
  }
}

pub spec fn Stance.has_groups(self, groups: [Gap?]) -> Bool {
  groups.size == @view.size and every a, group in groups {
    (group is not none) == @has_chosen(a)
      and every b, other in groups { @has_grouped(a, b) == (group is not none and group == other) }
  }
}
