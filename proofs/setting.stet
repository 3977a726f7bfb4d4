// Why the items that a bound rider can land after are in order in the other side's block, and why
// that block can't be bound to the rider in turn.

part of setting

pub spec fn Setting.placer(self, id: Int) -> Placer { @placers.get(id) else :nobody }

pub spec fn Setting.has_chosen(self, own: Placer, id: Int) -> Bool { @stance(own).has_chosen(id) }

pub spec fn Setting.are_together(self, own: Placer, a: Int, b: Int) -> Bool {
  @stance(own).are_together(a, b)
}

pub spec fn Setting.is_anchor(self, own: Placer, id: Int) -> Bool {
  is_anchor(id, side_of(own, @sides), side_of(opposite(own), @sides))
}

// Whether the two would be in one block if nothing were disputed.
pub spec fn Setting.are_in_one_stretch(self, own: Placer, a: Int, b: Int) -> Bool {
  @list(own).holds(a)
    and @list(own).holds(b)
    and not @is_anchor(own, a)
    and not @is_anchor(own, b)
    and keeps_nothing_between(a, b, side_of(own, @sides), side_of(opposite(own), @sides))
}

// Whether the id is in one of this side's blocks, but in none of its pieces.
pub spec fn Setting.shares(self, own: Placer, id: Int) -> Bool {
  @has_chosen(own, id) and @placer(id) != own
}

// Whether none of this side's own pieces can be bound to the id.
pub spec fn Setting.is_free(self, own: Placer, id: Int) -> Bool {
  @placer(id) == own or not @goes(own, id)
}

// The stops of a block are its hosts, and the items that it shares.
pub spec fn Setting.is_stop(self, own: Placer, hosts: Neighbors, id: Int) -> Bool {
  id == hosts.left
    or id == hosts.right
    or (@shares(own, id) and @list(own).is_between(hosts.left, id, hosts.right))
}

pub spec fn Setting.height(self, own: Placer, id: Int) -> Int {
  if @goes(own, id) and @hosts(own, id) is some(pair) {
    @nesting.circles.turn(pair.left)
  } else {
    @placers.size + 1
  }
}

pub proof fn has_its_role(setting: Setting, own: Placer, id: Int) {
  require setting.is_valid(), own is :ours | :theirs
  claim if setting.has_chosen(own, id) {
    setting.list(own).holds(id) and not setting.is_anchor(own, id) and setting.placer(id) != :nobody
  }

  claim if setting.is_anchor(own, id) {
    setting.stance(own).view.get(id) == setting.placer(id)
      and setting.placer(id) != :nobody
      and setting.placer(id) != own
  }

  claim if setting.has_chosen(own, id) and setting.placer(id) == opposite(own) {
    setting.goes(own, id) and guests_of(own, setting.nesting).is_nested[id]
  }

  claim if setting.shares(own, id) and setting.hosts(own, id) is some(pair) {
    setting.list(opposite(own)).is_between(pair.left, id, pair.right)
      and setting.has_chosen(opposite(own), id)
  }

  nested_is_shared(setting.sides, setting.nesting)
}

pub proof fn block_is_one_stretch(setting: Setting, own: Placer, a: Int, b: Int) {
  require setting.is_valid(), own is :ours | :theirs, setting.are_together(own, a, b)
  claim setting.are_in_one_stretch(own, a, b) and setting.hosts(own, a) == setting.hosts(own, b)

  has_its_role(setting, own, a)
  has_its_role(setting, own, b)
  prove every id in 0..setting.placers.size {
    not (setting.is_anchor(own, id) and setting.list(own).is_between(a, id, b))
  } by {
    has_its_role(setting, own, id)
  }

  stretch_has_one_pair(setting, own, a, b)
}

pub proof fn stretch_has_one_pair(setting: Setting, own: Placer, a: Int, b: Int) {
  require setting.is_valid(), own is :ours | :theirs, setting.are_in_one_stretch(own, a, b)
  claim setting.hosts(own, a) == setting.hosts(own, b)

  (side, other) = (side_of(own, setting.sides), side_of(opposite(own), setting.sides))
  same_hosts(guests_of(own, setting.nesting).hosts, side, other, a, b)
}

pub proof fn hosts_are_chosen(setting: Setting, own: Placer, id: Int, pair: Neighbors) {
  require setting.is_valid(), own is :ours | :theirs, setting.hosts(own, id) == pair
  claim setting.list(own).precedes(pair.left, id) and setting.list(own).precedes(id, pair.right)
  claim setting.is_anchor(own, pair.left) and setting.is_anchor(own, pair.right)
  claim keeps_nothing_between(
    pair.left,
    pair.right,
    side_of(own, setting.sides),
    side_of(opposite(own), setting.sides),
  )
  claim setting.are_in_one_stretch(opposite(own), pair.left, pair.right)
  claim every host in [pair.left, pair.right] {
    setting.has_chosen(opposite(own), host)
      and not setting.has_chosen(own, host)
      and setting.placer(host) != own
  }

  claim own == :ours or setting.are_together(:ours, pair.left, pair.right)

  prove is_sent_into(
    pair.left,
    id,
    pair.right,
    side_of(own, setting.sides),
    side_of(opposite(own), setting.sides),
  )

  has_its_role(setting, own, pair.left)
  has_its_role(setting, own, pair.right)
}

proof fn height_rises(setting: Setting, own: Placer, id: Int, pair: Neighbors, host: Int) {
  require setting.is_valid(), own is :ours | :theirs
  require setting.hosts(own, id) == pair, setting.goes(own, id)
  require setting.are_in_one_stretch(opposite(own), pair.left, host)
  claim 0
    <= setting.height(own, id)
    < setting.height(opposite(own), host)
    <= setting.placers.size + 1

  hosts_are_chosen(setting, own, id, pair)
  stretch_has_one_pair(setting, opposite(own), pair.left, host)
  prove setting.hosts(own, pair.left) is none
  if setting.hosts(opposite(own), host) is some(outer) {
    prove setting.nesting.circles.outers[pair.left] == outer.left
  }
}

pub proof fn stop_is_in_host(setting: Setting, own: Placer, id: Int, pair: Neighbors, stop: Int) {
  require setting.is_valid(), own is :ours | :theirs
  require setting.hosts(own, id) == pair, setting.goes(own, id), setting.is_stop(own, pair, stop)
  claim setting.has_chosen(opposite(own), stop) and setting.placer(stop) != own
  claim stop == pair.left
    or stop == pair.right
    or setting.list(opposite(own)).is_between(pair.left, stop, pair.right)
  claim setting.are_in_one_stretch(opposite(own), pair.left, stop)
  claim 0
    <= setting.height(own, id)
    < setting.height(opposite(own), stop)
    <= setting.placers.size + 1
  claim setting.is_free(opposite(own), stop)
  claim if setting.shares(own, stop) { setting.hosts(own, stop) == pair }

  other = opposite(own)
  hosts_are_chosen(setting, own, id, pair)
  has_its_role(setting, own, stop)
  has_its_role(setting, other, stop)
  if setting.shares(own, stop) { stretch_has_one_pair(setting, own, id, stop) }
  height_rises(setting, own, id, pair, stop)

  // If each block were bound to the other, each would be the higher.
  if not setting.is_free(other, stop) and setting.hosts(other, stop) is some(back) {
    hosts_are_chosen(setting, other, stop, back)
    prove setting.are_in_one_stretch(own, back.left, stop) and setting.shares(own, stop)
    height_rises(setting, other, stop, back, stop)
  }
}

pub proof fn shared_keep_order(setting: Setting, own: Placer, pair: Neighbors, a: Int, b: Int) {
  require setting.is_valid(), own is :ours | :theirs, setting.list(own).precedes(a, b)
  require setting.shares(own, a), setting.hosts(own, a) == pair
  require setting.shares(own, b), setting.hosts(own, b) == pair
  claim setting.list(opposite(own)).precedes(a, b)

  (side, other) = (side_of(own, setting.sides), side_of(opposite(own), setting.sides))
  has_its_role(setting, own, a)
  has_its_role(setting, own, b)
  hosts_are_chosen(setting, own, a, pair)
  hosts_are_chosen(setting, own, b, pair)
  if setting.placer(a) != :both {
    prove agrees_between(pair.left, a, pair.right, side, other)
  } else if setting.placer(b) != :both {
    prove agrees_between(pair.left, b, pair.right, side, other)
  }
}
