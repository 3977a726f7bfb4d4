// Why the items that a bound rider can land after are in order in the other side's block, and why
// that block can't be bound to the rider in turn.

part of context

pub spec fn Context.placer(self, id: Int) -> Placer { @placers.get(id) else :nobody }

pub spec fn Context.has_chosen(self, own: Placer, id: Int) -> Bool { @stance(own).has_chosen(id) }

pub spec fn Context.are_together(self, own: Placer, a: Int, b: Int) -> Bool {
  @stance(own).are_together(a, b)
}

pub spec fn Context.is_anchor(self, own: Placer, id: Int) -> Bool {
  is_anchor(id, side_of(own, @sides), side_of(opposite(own), @sides))
}

// Whether the two would be in one block if nothing were disputed.
pub spec fn Context.are_in_one_stretch(self, own: Placer, a: Int, b: Int) -> Bool {
  @list(own).holds(a)
    and @list(own).holds(b)
    and not @is_anchor(own, a)
    and not @is_anchor(own, b)
    and keeps_nothing_between(a, b, side_of(own, @sides), side_of(opposite(own), @sides))
}

// Whether the id is in one of this side's blocks, but in none of its pieces.
pub spec fn Context.shares(self, own: Placer, id: Int) -> Bool {
  @has_chosen(own, id) and @placer(id) != own
}

// Whether none of this side's own pieces can be bound to the id.
pub spec fn Context.is_free(self, own: Placer, id: Int) -> Bool {
  @placer(id) == own or not @goes(own, id)
}

// The stops of a block are its hosts, and the items that it shares.
pub spec fn Context.is_stop(self, own: Placer, hosts: Neighbors, id: Int) -> Bool {
  id == hosts.left
    or id == hosts.right
    or (@shares(own, id) and @list(own).is_between(hosts.left, id, hosts.right))
}

pub spec fn Context.height(self, own: Placer, id: Int) -> Int {
  if @goes(own, id) and @hosts(own, id) is some(pair) {
    @nesting.circles.turn(pair.left)
  } else {
    @placers.size + 1
  }
}

pub proof fn has_its_role(context: Context, own: Placer, id: Int) {
  require context.is_valid(), own is :ours | :theirs
  claim if context.has_chosen(own, id) {
    context.list(own).holds(id) and not context.is_anchor(own, id) and context.placer(id) != :nobody
  }

  claim if context.is_anchor(own, id) {
    context.stance(own).view.get(id) == context.placer(id)
      and context.placer(id) != :nobody
      and context.placer(id) != own
  }

  claim if context.has_chosen(own, id) and context.placer(id) == opposite(own) {
    context.goes(own, id) and guests_of(own, context.nesting).is_nested[id]
  }

  claim if context.shares(own, id) and context.hosts(own, id) is some(pair) {
    context.list(opposite(own)).is_between(pair.left, id, pair.right)
      and context.has_chosen(opposite(own), id)
  }

  nested_is_shared(context.sides, context.nesting)
}

pub proof fn block_is_one_stretch(context: Context, own: Placer, a: Int, b: Int) {
  require context.is_valid(), own is :ours | :theirs, context.are_together(own, a, b)
  claim context.are_in_one_stretch(own, a, b) and context.hosts(own, a) == context.hosts(own, b)

  has_its_role(context, own, a)
  has_its_role(context, own, b)
  prove every id in 0..context.placers.size {
    not (context.is_anchor(own, id) and context.list(own).is_between(a, id, b))
  } by {
    has_its_role(context, own, id)
  }

  stretch_has_one_pair(context, own, a, b)
}

pub proof fn stretch_has_one_pair(context: Context, own: Placer, a: Int, b: Int) {
  require context.is_valid(), own is :ours | :theirs, context.are_in_one_stretch(own, a, b)
  claim context.hosts(own, a) == context.hosts(own, b)

  (side, other) = (side_of(own, context.sides), side_of(opposite(own), context.sides))
  same_hosts(guests_of(own, context.nesting).hosts, side, other, a, b)
}

pub proof fn hosts_are_chosen(context: Context, own: Placer, id: Int, pair: Neighbors) {
  require context.is_valid(), own is :ours | :theirs, context.hosts(own, id) == pair
  claim context.list(own).precedes(pair.left, id) and context.list(own).precedes(id, pair.right)
  claim context.is_anchor(own, pair.left) and context.is_anchor(own, pair.right)
  claim keeps_nothing_between(
    pair.left,
    pair.right,
    side_of(own, context.sides),
    side_of(opposite(own), context.sides),
  )
  claim context.are_in_one_stretch(opposite(own), pair.left, pair.right)
  claim every host in [pair.left, pair.right] {
    context.has_chosen(opposite(own), host)
      and not context.has_chosen(own, host)
      and context.placer(host) != own
  }

  claim own == :ours or context.are_together(:ours, pair.left, pair.right)

  prove is_sent_into(
    pair.left,
    id,
    pair.right,
    side_of(own, context.sides),
    side_of(opposite(own), context.sides),
  )

  has_its_role(context, own, pair.left)
  has_its_role(context, own, pair.right)
}

proof fn height_rises(context: Context, own: Placer, id: Int, pair: Neighbors, host: Int) {
  require context.is_valid(), own is :ours | :theirs
  require context.hosts(own, id) == pair, context.goes(own, id)
  require context.are_in_one_stretch(opposite(own), pair.left, host)
  claim 0
    <= context.height(own, id)
    < context.height(opposite(own), host)
    <= context.placers.size + 1

  hosts_are_chosen(context, own, id, pair)
  stretch_has_one_pair(context, opposite(own), pair.left, host)
  prove context.hosts(own, pair.left) is none
  if context.hosts(opposite(own), host) is some(outer) {
    prove context.nesting.circles.outers[pair.left] == outer.left
  }
}

pub proof fn stop_is_in_host(context: Context, own: Placer, id: Int, pair: Neighbors, stop: Int) {
  require context.is_valid(), own is :ours | :theirs
  require context.hosts(own, id) == pair, context.goes(own, id), context.is_stop(own, pair, stop)
  claim context.has_chosen(opposite(own), stop) and context.placer(stop) != own
  claim stop == pair.left
    or stop == pair.right
    or context.list(opposite(own)).is_between(pair.left, stop, pair.right)
  claim context.are_in_one_stretch(opposite(own), pair.left, stop)
  claim 0
    <= context.height(own, id)
    < context.height(opposite(own), stop)
    <= context.placers.size + 1
  claim context.is_free(opposite(own), stop)
  claim if context.shares(own, stop) { context.hosts(own, stop) == pair }

  other = opposite(own)
  hosts_are_chosen(context, own, id, pair)
  has_its_role(context, own, stop)
  has_its_role(context, other, stop)
  if context.shares(own, stop) { stretch_has_one_pair(context, own, id, stop) }
  height_rises(context, own, id, pair, stop)

  // If each block were bound to the other, each would be the higher.
  if not context.is_free(other, stop) and context.hosts(other, stop) is some(back) {
    hosts_are_chosen(context, other, stop, back)
    prove context.are_in_one_stretch(own, back.left, stop) and context.shares(own, stop)
    height_rises(context, other, stop, back, stop)
  }
}

pub proof fn shared_keep_order(context: Context, own: Placer, pair: Neighbors, a: Int, b: Int) {
  require context.is_valid(), own is :ours | :theirs, context.list(own).precedes(a, b)
  require context.shares(own, a), context.hosts(own, a) == pair
  require context.shares(own, b), context.hosts(own, b) == pair
  claim context.list(opposite(own)).precedes(a, b)

  (side, other) = (side_of(own, context.sides), side_of(opposite(own), context.sides))
  has_its_role(context, own, a)
  has_its_role(context, own, b)
  hosts_are_chosen(context, own, a, pair)
  hosts_are_chosen(context, own, b, pair)
  if context.placer(a) != :both {
    prove agrees_between(pair.left, a, pair.right, side, other)
  } else if context.placer(b) != :both {
    prove agrees_between(pair.left, b, pair.right, side, other)
  }
}
