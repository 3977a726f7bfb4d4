// The definitions that the claims on `weave` are written in. They're never compiled.

import ./agreement { Placer }
import ./changes { Sides }
import ./context { is_disputed, opposite, stance_of }
import ./nesting { Nesting }
import ./numbering { Id, Listing }
import ./pieces { side_of }

pub spec fn keeps_unmoved(sides: Sides, order: [Id]) -> Bool {
  (every id in order { id < sides.base.indexes.size }) and every second in 0..order.size {
    every first in 0..second {
      if sides.is_unmoved(order[first]) and sides.is_unmoved(order[second]) {
        sides.base.precedes(order[first], order[second])
      }
    }
  }
}

// A merged order, and what it was made from. Its methods are those of `Proposal` in rules.stet, for
// ids, and `own` says which side they're about.
pub spec data Woven { sides: Sides, nesting: Nesting, placers: List<Placer>, order: Listing }

pub spec fn Woven.is_right(self) -> Bool {
  @keeps_places(:ours)
    and @keeps_places(:theirs)
    and @goes_along(:ours)
    and @goes_along(:theirs)
    and @keeps_blocks(:ours)
    and @keeps_blocks(:theirs)
}

pub spec fn Woven.list(self, own: Placer) -> Listing { side_of(own, @sides).list }

pub spec fn Woven.has_chosen(self, own: Placer, id: Int) -> Bool {
  stance_of(own, @sides, @nesting, @placers).has_chosen(id)
}

pub spec fn Woven.has_lost(self, own: Placer, id: Int) -> Bool {
  own == :theirs and is_disputed(id, @sides, @nesting, @placers)
}

pub spec fn Woven.has_chosen_between(self, own: Placer, a: Int, b: Int) -> Bool {
  every id in 0..@placers.size {
    if @order.holds(id) and @list(own).is_between(a, id, b) {
      @has_chosen(own, id) or @has_lost(own, id)
    }
  }
}

pub spec fn Woven.are_in_one_block(self, own: Placer, a: Int, b: Int) -> Bool {
  @has_chosen(own, a) and @has_chosen(own, b) and @has_chosen_between(own, a, b)
}

pub spec fn Woven.is_carried(self, own: Placer, left: Int, id: Int, right: Int) -> Bool {
  @is_sent_between(own, left, id, right) and @order.is_between(left, id, right)
}

pub spec fn Woven.is_sent_between(self, own: Placer, left: Int, id: Int, right: Int) -> Bool {
  @has_chosen(own, id)
    and @list(own).is_between(left, id, right)
    and not @has_chosen(own, left)
    and not @has_chosen(own, right)
    and @has_chosen_between(own, left, right)
    and @are_in_one_block(opposite(own), left, right)
}

pub spec fn Woven.stays(self, own: Placer, id: Int) -> Bool {
  (@sides.ours.changes.get(id) == :kept and @sides.theirs.changes.get(id) == :kept)
    or (@has_chosen(own, id) and every left in 0..@placers.size {
      every right in 0..@placers.size { not @is_carried(own, left, id, right) }
    })
}

pub spec fn Woven.keeps_places(self, own: Placer) -> Bool {
  every a in 0..@placers.size {
    every b in 0..@placers.size {
      if @stays(own, a) and @stays(own, b) and @list(own).precedes(a, b) { @order.precedes(a, b) }
    }
  }
}

pub spec fn Woven.goes_along(self, own: Placer) -> Bool {
  every left in 0..@placers.size {
    every id in 0..@placers.size {
      every right in 0..@placers.size {
        if @must_go_along(own, left, id, right) and @list(own).precedes(left, right) {
          @order.is_between(left, id, right)
        }
      }
    }
  }
}

pub spec fn Woven.must_go_along(self, own: Placer, left: Int, id: Int, right: Int) -> Bool {
  @is_sent_between(own, left, id, right)
    and not @has_lost(own, left)
    and not @has_lost(own, right)
    and not @is_split_between(own, left, right)
    and not @is_split_between(opposite(own), left, right)
    and not @is_sent_inside(opposite(own), left)
    and not @is_sent_inside(opposite(own), right)
}

pub spec fn Woven.is_split_between(self, own: Placer, a: Int, b: Int) -> Bool {
  any id in 0..@placers.size {
    @has_lost(own, id) and @list(own).is_between(a, id, b) and @is_carrier(own, id)
  }
}

pub spec fn Woven.is_carrier(self, own: Placer, neighbor: Int) -> Bool {
  opaque

  any id in 0..@placers.size {
    any far_end in 0..@placers.size { @is_carried(own, neighbor, id, far_end) }
  }
}

pub spec fn Woven.is_sent_inside(self, own: Placer, id: Int) -> Bool {
  any left in 0..@placers.size {
    any right in 0..@placers.size {
      @is_carried(own, left, id, right)
        or (@is_sent_between(own, left, id, right)
          and not @has_lost(own, left)
          and not @has_lost(own, right))
    }
  }
}

pub spec fn Woven.keeps_blocks(self, own: Placer) -> Bool {
  every a in 0..@placers.size {
    every b in 0..@placers.size {
      if @are_side_by_side(own, a, b) {
        @order.precedes(a, b) and every id in 0..@placers.size {
          if @order.is_between(a, id, b) { @may_get_inside(own, a, id, b) }
        }
      }
    }
  }
}

pub spec fn Woven.are_side_by_side(self, own: Placer, a: Int, b: Int) -> Bool {
  @has_chosen(own, a)
    and @has_chosen(own, b)
    and @list(own).precedes(a, b)
    and every id in 0..@placers.size {
      if @order.holds(id) and @list(own).is_between(a, id, b) {
        @has_lost(own, id) and not @is_carrier(own, id)
      }
    }
}

pub spec fn Woven.may_get_inside(self, own: Placer, a: Int, id: Int, b: Int) -> Bool {
  other = opposite(own)
  @are_in_one_block(other, a, id)
    or @are_in_one_block(other, id, b)
    or any left in 0..@placers.size {
      any right in 0..@placers.size {
        @is_put_inside(own, a, left, id, right)
          or @is_carried_inside(own, a, left, id, right, b)
          or @is_carried_inside(other, a, left, id, right, b)
          or @is_inside_host(own, left, id, b, right)
      }
    }
}

pub spec fn Woven.is_inside_host(
  self,
  own: Placer,
  left: Int,
  id: Int,
  b: Int,
  right: Int,
) -> Bool {
  @is_carried(own, left, b, right)
    and @are_in_one_block(opposite(own), left, b)
    and @order.is_between(left, id, b)
}

pub spec fn Woven.is_put_inside(self, own: Placer, a: Int, left: Int, id: Int, right: Int) -> Bool {
  @are_in_one_block(own, a, left)
    and @are_in_one_block(own, a, right)
    and @has_chosen(opposite(own), id)
    and @list(opposite(own)).is_between(left, id, right)
}

pub spec fn Woven.is_carried_inside(
  self,
  own: Placer,
  a: Int,
  left: Int,
  id: Int,
  right: Int,
  b: Int,
) -> Bool {
  @is_carried(own, left, id, right) and any host in 0..@placers.size {
    @are_in_one_block(opposite(own), left, host) and @order.is_between(a, host, b)
  }
}
