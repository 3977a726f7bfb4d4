// The definitions that the claims on `settle` are written in. They're never compiled.

part of reorder

// What `settle` was given, and the plain merge of its lists.
pub spec data Request<T: Key + Copy> {
  base: List<T>,
  ours: List<T>,
  theirs: List<T>,
  choices: List<Choice<T>>,
  plain: Merge<T>,
}

pub spec fn Request.fault_at(self, index: Int) -> ChoiceFault? {
  item = (try @choices.get(index)).item
  if not @can_be_chosen(item) { return :nothing_to_settle }
  if any earlier in 0..index { @choices[earlier].item == item } { :repeated } else { none }
}

pub spec fn Request.has_no_fault_before(self, end: Int) -> Bool {
  every index in 0..end { @fault_at(index) is none }
}

// Every conflict is over an item that a side moved or added.
pub spec fn Request.can_be_chosen(self, item: T) -> Bool {
  @has_placed(:ours, item) or @has_placed(:theirs, item)
}

pub spec fn Request.has_choice(self, item: T) -> Bool {
  any choice in @choices { choice.item == item }
}

pub spec fn Request.list(self, source: Source) -> [T] {
  match source {
    :base => @base
    :ours => @ours
    :theirs => @theirs
  }
}

// Whether that side moved or added the item.
pub spec fn Request.has_placed(self, source: Source, item: T) -> Bool {
  (source == :ours and @plain.our_moves.has(item))
    or (source == :theirs and @plain.their_moves.has(item))
    or (@list(source).has(item) and not @base.has(item))
}

// If one side didn't move, add or drop the item, choosing the base means choosing that side.
pub spec fn Request.meant_by(self, choice: Choice<T>) -> Source {
  Choice { item, list } = choice
  if list == :base and @ours.has(item) and not @has_placed(:ours, item) { return :ours }
  if list == :base and @theirs.has(item) and not @has_placed(:theirs, item) { return :theirs }
  list
}

pub spec fn Request.stays_put(self, choice: Choice<T>) -> Bool {
  @would_stay_put(choice) and not @has_broken_span(choice)
}

// Whether it would, if it weren't for the other choices.
pub spec fn Request.would_stay_put(self, choice: Choice<T>) -> Bool {
  @has_placed(choice.list, choice.item)
    and @plain.order.has(choice.item)
    and not (choice.list == :theirs and is_reported(choice.item, :two_places, @plain))
}

// Whether an item of its span is taken out of the plain order, by that item's own choice.
pub spec fn Request.has_broken_span(self, choice: Choice<T>) -> Bool {
  any other in @choices {
    @plain.order.has(other.item)
      and not @would_stay_put(other)
      and @is_in_span(other.item, choice.item, choice.list)
  }
}

// Whether that side's list has both, and kept no survivor between them.
pub spec fn Request.is_in_span(self, other: T, item: T, side: Source) -> Bool {
  list = @list(side)
  (precedes(list, other, item) or precedes(list, item, other)) and every end in list {
    not (is_between(list, item, end, other)
      and @plain.order.has(end)
      and not @has_placed(side, end))
  }
}

// Whether the plain merge has the item, and no choice takes it out.
pub spec fn Request.remains(self, item: T) -> Bool {
  @plain.order.has(item) and every choice in @choices { choice.item != item or @stays_put(choice) }
}

pub spec fn Request.has_right_items(self, order: [T]) -> Bool {
  (every choice in @choices {
    order.has(choice.item) == @list(choice.list).has(choice.item)
  })
    and every item in order + @plain.order {
      @has_choice(item) or order.has(item) == @plain.order.has(item)
    }
}

pub spec fn Request.keeps_what_remains(self, order: [T]) -> Bool {
  every a in @plain.order {
    every b in @plain.order {
      if @remains(a) and @remains(b) { precedes(order, a, b) == precedes(@plain.order, a, b) }
    }
  }
}

pub spec fn Request.is_afresh(self, choice: Choice<T>) -> Bool {
  @list(@meant_by(choice)).has(choice.item) and not @stays_put(choice)
}

pub spec fn Request.places_afresh(self, order: [T]) -> Bool {
  every choice in @choices {
    if @is_afresh(choice) { @is_placed(choice.item, @list(@meant_by(choice)), order) }
  }
}

pub spec fn Request.keeps_chosen_orders(self, order: [T]) -> Bool {
  every first in @choices {
    every second in @choices {
      if @must_precede(first, second)
          and not @goes_along(first.item, @list(@meant_by(first)))
          and not @goes_along(second.item, @list(@meant_by(second))) {
        precedes(order, first.item, second.item)
      }
    }
  }
}

pub spec fn Request.must_precede(self, first: Choice<T>, second: Choice<T>) -> Bool {
  (@goes_back(first) and @goes_back(second) and precedes(@base, first.item, second.item))
    or (@is_afresh(first)
      and @is_afresh(second)
      and @meant_by(first) == @meant_by(second)
      and precedes(@list(@meant_by(first)), first.item, second.item))
}

pub spec fn Request.goes_back(self, choice: Choice<T>) -> Bool {
  @list(choice.list).has(choice.item) and not @has_placed(choice.list, choice.item)
}

pub spec fn Request.goes_along(self, item: T, list: [T]) -> Bool {
  any left in list {
    any right in list { @is_carried(left, item, right, list) }
  }
}

// The item is between its neighbors if they carry it, and otherwise in its home.
pub spec fn Request.is_placed(self, item: T, list: [T], order: [T]) -> Bool {
  opaque

  is_in_home = every other in @base {
    if is_unmoved(other, @base, @plain) {
      precedes(order, other, item) == precedes(list, other, item)
    }
  }

  (every left in list {
    every right in list {
      if @is_carried(left, item, right, list) { is_between(order, left, item, right) }
    }
  }) and (is_in_home or @goes_along(item, list))
}

// Whether these are the item's neighbors, and they're inside one stretch that isn't its home.
pub spec fn Request.is_carried(self, left: T, item: T, right: T, list: [T]) -> Bool {
  @are_neighbors(left, item, right, list)
    and not is_unmoved(left, @base, @plain)
    and not is_unmoved(right, @base, @plain)
    and (every other in @base {
      not (is_unmoved(other, @base, @plain) and is_between(@plain.order, left, other, right))
    })
    and any other in @base {
      is_unmoved(other, @base, @plain)
        and precedes(@plain.order, other, left) != precedes(list, other, item)
    }
}

pub spec fn Request.are_neighbors(self, left: T, item: T, right: T, list: [T]) -> Bool {
  @remains(left)
    and @remains(right)
    and precedes(list, left, item)
    and precedes(list, item, right)
    and every other in list {
      not (@remains(other) and is_between(list, left, other, right))
    }
}

pub spec fn Request.follows_one_list(self, order: [T]) -> Bool {
  every source: Source {
    if @chooses_only(source) { @is_all_of(source, order) }
  }
}

// Whether every item that can have a choice has one, and each is for this list.
pub spec fn Request.chooses_only(self, source: Source) -> Bool {
  (every choice in @choices { choice.list == source }) and every item in @ours + @theirs {
    if @can_be_chosen(item) { @has_choice(item) }
  }
}

// Whether the order is that list, less the items that were dropped with no conflict.
pub spec fn Request.is_all_of(self, source: Source, order: [T]) -> Bool {
  is_in_order(order, @list(source)) and every item in @list(source) {
    order.has(item) == (@plain.order.has(item) or is_reported(item, :moved_and_dropped, @plain))
  }
}

// An item with a choice isn't reported. Any other keeps its conflict, except that `crossed` is
// judged on the settled order.
pub spec fn Request.reports_the_rest(self, settled: Merge<T>) -> Bool {
  Merge { our_moves, their_moves, .. } = @plain
  (every conflict in settled.conflicts { @ours.has(conflict.item) or @theirs.has(conflict.item) })
    and every item in @ours + @theirs {
      is_open = not @has_choice(item)
      (by_us, by_them) = (our_moves.has(item), their_moves.has(item))
      is_now_crossed = (by_us
          and not by_them
          and is_crossed(item, @base, @ours, our_moves, settled.order))
        or (by_them and not by_us and is_crossed(item, @base, @theirs, their_moves, settled.order))
      is_reported(item, :two_places, settled)
          == (is_open and is_reported(item, :two_places, @plain))
        and is_reported(item, :moved_and_dropped, settled)
          == (is_open and is_reported(item, :moved_and_dropped, @plain))
        and is_reported(item, :crossed, settled) == (is_open and is_now_crossed)
    }
}
