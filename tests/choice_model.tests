// Works out what `settle` returns from the words of README.md and NOTES.md, by searching plain
// lists. Of the package's code, it uses only the plain merge. The rules on order are also checked
// by themselves, since a model shares any fault in the words that it follows.

import random
import reorder { Choice, Conflict, ConflictKind, Merge, Source, merge, settle }
import ../helpers { arrangements }
import ./drawing { Edits, busy_copies, copies_around_a_block, edited_copies }
import ./lists { index_in, place_in, precedes }

data Case { base: List<u8>, ours: List<u8>, theirs: List<u8>, plain: Merge<u8> }

fn Case.new(base: [u8], ours: [u8], theirs: [u8]) -> Case {
  Case { base, ours, theirs, plain: merge(base, ours, theirs) }
}

fn Case.list(self, source: Source) -> [u8] {
  match source {
    :base => @base
    :ours => @ours
    :theirs => @theirs
  }
}

fn Case.has_moved(self, side: Source, item: u8) -> Bool {
  (side == :ours and @plain.our_moves.has(item))
    or (side == :theirs and @plain.their_moves.has(item))
}

fn Case.has_placed(self, side: Source, item: u8) -> Bool {
  @has_moved(side, item) or (@list(side).has(item) and not @base.has(item))
}

fn Case.has_touched(self, side: Source, item: u8) -> Bool {
  @has_moved(side, item) or @list(side).has(item) != @base.has(item)
}

fn Case.is_unmoved(self, item: u8) -> Bool {
  @plain.order.has(item) and not @has_placed(:ours, item) and not @has_placed(:theirs, item)
}

fn Case.plain_conflict(self, item: u8) -> ConflictKind? {
  @plain.conflicts.first_where(conflict => conflict.item == item)?.kind
}

fn Case.all_items(self) -> List<u8> { Set.of(concat([@base, @ours, @theirs])).keys() }

fn Case.conflicts_and_moves(self) -> List<u8> {
  @all_items().filter(item => {
    @plain_conflict(item) is not none or @has_moved(:ours, item) or @has_moved(:theirs, item)
  })
}

fn Case.undisputed_additions(self) -> List<u8> {
  @all_items().filter(item => not @base.has(item) and @plain_conflict(item) is none)
}

fn Case.choosable(self) -> List<u8> { @conflicts_and_moves() + @undisputed_additions() }

fn Case.meant(self, choice: Choice<u8>) -> Choice<u8> {
  if choice.list != :base { return choice }
  quiet = [Source.ours, Source.theirs].first_where(side => not @has_touched(side, choice.item))
  Choice { ..choice, list: quiet else :base }
}

fn Case.would_stay_put(self, choice: Choice<u8>) -> Bool {
  @has_placed(choice.list, choice.item)
    and @plain.order.has(choice.item)
    and not (choice.list == :theirs and @plain_conflict(choice.item) == :two_places)
}

fn Case.span(self, choice: Choice<u8>) -> List<u8> {
  list = @list(choice.list)
  ends = list.filter(item => @plain.order.has(item) and not @has_placed(choice.list, item))
  left = ends.last_where(item => precedes(list, item, choice.item)) else list[0]
  right = ends.first_where(item => precedes(list, choice.item, item)) else list[list.size - 1]
  copy list[index_in(list, left)..index_in(list, right) + 1]
}

// The choices whose items are left out or placed afresh, each with the list that it means.
fn Case.taken_out(self, choices: [Choice<u8>]) -> List<Choice<u8>> {
  meant = choices.map(choice => @meant(choice))
  first = meant.filter(choice => @plain.order.has(choice.item) and not @would_stay_put(choice))
  meant.filter(choice => {
    not @would_stay_put(choice) or first.any(other => @span(choice).has(other.item))
  })
}

fn Case.goes_back(self, choice: Choice<u8>) -> Bool {
  @list(choice.list).has(choice.item) and not @has_placed(choice.list, choice.item)
}

// Names the item's stretch of the list, by how many unmoved items come before it.
fn Case.stretch(self, list: [u8], item: u8) -> Int {
  list[..index_in(list, item)].count(other => @is_unmoved(other))
}

data Placement { choice: Choice<u8>, spot: Int, goes_along: Bool }

fn Case.spot_along(self, choice: Choice<u8>, remaining: [u8]) -> Int? {
  list = @list(choice.list)
  at = index_in(list, choice.item)
  left = try list[..at].last_where(item => remaining.has(item))
  right = try list[at + 1..].first_where(item => remaining.has(item))
  there = @stretch(remaining, left)
  if there == @stretch(list, choice.item) { return none }
  if not @is_inside(remaining, left, there) or not @is_inside(remaining, right, there) {
    return none
  }

  min(index_in(remaining, left), index_in(remaining, right)) + 1
}

fn Case.spot_at_home(self, choice: Choice<u8>, remaining: [u8]) -> Int {
  list = @list(choice.list)
  home = @stretch(list, choice.item)
  at = index_in(list, choice.item)
  earlier = list[..at].filter(item => remaining.has(item))
  later = list[at + 1..].filter(item => remaining.has(item))
  at_home = (earlier + later).filter(
    item => @is_inside(list, item, home) and @is_inside(remaining, item, home)
  )
  if earlier.last_where(item => at_home.has(item)) is some(found) {
    return index_in(remaining, found) + 1
  }

  if later.first_where(item => at_home.has(item)) is some(found) {
    return index_in(remaining, found)
  }

  unmoved = remaining.filter(item => @is_unmoved(item))
  if unmoved.get(home) is some(end) { index_in(remaining, end) } else { remaining.size }
}

fn Case.is_inside(self, list: [u8], item: u8, stretch: Int) -> Bool {
  not @is_unmoved(item) and @stretch(list, item) == stretch
}

fn Case.must_precede(self, a: Choice<u8>, b: Choice<u8>) -> Bool {
  (a.list == b.list and precedes(@list(a.list), a.item, b.item))
    or (@goes_back(a) and @goes_back(b) and precedes(@base, a.item, b.item))
}

fn Case.placements(self, afresh: [Choice<u8>], remaining: [u8]) -> List<Placement> {
  var found = afresh.map(choice => {
    along = @spot_along(choice, remaining)
    spot = along else @spot_at_home(choice, remaining)
    Placement { choice, spot, goes_along: along is not none }
  })

  loop {
    before = copy found
    for edit one in found {
      for other in before {
        if not one.goes_along and not other.goes_along and @must_precede(one.choice, other.choice) {
          one.spot = min(one.spot, other.spot)
        }
      }
    }

    if found == before { return found }
  }
}

// Orders the items that have one spot.
fn Case.in_turn(self, take waiting: List<Choice<u8>>) -> List<u8> {
  var items = List<u8>()
  while not waiting.is_empty() {
    ready = waiting.filter(choice => not waiting.any(other => @must_precede(other, choice)))
    next = ready.min_by(
      choice => [Source.ours, Source.theirs, Source.base].find(choice.list) else never
    ) else panic("no item must precede itself")
    items.push(next.item)
    waiting.retain(choice => choice != next)
  }

  items
}

fn Case.expected_order(self, choices: [Choice<u8>]) -> List<u8> {
  taken = @taken_out(choices)
  remaining = @plain.order.filter(item => not taken.any(choice => choice.item == item))
  placements = @placements(taken.filter(choice => @list(choice.list).has(choice.item)), remaining)
  var order = List<u8>()
  for spot in 0..=remaining.size {
    order.append(@in_turn(placements.filter(one => one.spot == spot).map(one => one.choice)))
    if remaining.get(spot) is some(item) { order.push(item) }
  }

  order
}

fn Case.is_crossed(self, side: Source, item: u8, order: [u8]) -> Bool {
  list = @list(side)
  kept = list.filter(other => order.has(other) and not @has_placed(side, other))
  left = kept.last_where(other => precedes(list, other, item))
  right = kept.first_where(other => precedes(list, item, other))
  if left is some(other) and precedes(order, item, other) { return true }
  right is some(other) and precedes(order, other, item)
}

fn Case.expected_conflict(self, item: u8, order: [u8]) -> ConflictKind? {
  if @plain_conflict(item) is some(kind) and kind != :crossed { return kind }
  [mover] = [Source.ours, Source.theirs].filter(side => @has_moved(side, item)) else return none
  if @is_crossed(mover, item, order) { :crossed } else { none }
}

// Rule 15. Only an item that went along with its neighbors is away from its home.
fn Case.check_chosen_orders(self, choices: [Choice<u8>], order: [u8]) {
  at_home = @taken_out(choices).filter(choice => {
    order.has(choice.item)
      and @stretch(order, choice.item) == @stretch(@list(choice.list), choice.item)
  })

  expect_same_order(at_home.filter(choice => @goes_back(choice)), order, @base)
  for list in Source.all {
    expect_same_order(at_home.filter(choice => choice.list == list), order, @list(list))
  }
}

fn expect_same_order(choices: [Choice<u8>], order: [u8], list: [u8]) {
  items = choices.map(choice => choice.item)
  expect order.filter(item => items.has(item)) == list.filter(item => items.has(item))
}

fn Case.check(self, choices: [Choice<u8>]) {
  settled = settle(@base, @ours, @theirs, choices)
  @check_chosen_orders(choices, settled.order)

  order = @expected_order(choices)
  unchosen = @all_items().filter(item => not choices.any(choice => choice.item == item))
  conflicts = unchosen.filter_map(item => {
    kind = try @expected_conflict(item, order)
    Conflict { item, kind, ours: place_in(@ours, item), theirs: place_in(@theirs, item) }
  })

  expect settled == Merge { ..@plain, order, conflicts }
}

test "it matches the model for all choices on every two copies of a list of three and an addition" {
  set_time_limit(120s)
  copies = arrangements("abcx".bytes)
  for ours in copies {
    for theirs in copies {
      case = Case("abc".bytes, ours, theirs)
      var ways: List<List<Choice<u8>>> = [[]]
      for item in case.choosable() {
        ways.append(ways.flat_map(fewer => Source.all.map(list => fewer + [Choice { item, list }])))
      }

      for choices in ways { case.check(choices) }
    }
  }
}

fn choices_of(list: Source, items: [u8]) -> List<Choice<u8>> {
  items.map(item => Choice { item, list })
}

// Rules 16 and 17, for each of the three lists. This doesn't use the model's order.
fn Case.check_whole_lists(self) {
  dropped = @base.filter(item => {
    not (@ours.has(item) and @theirs.has(item)) and @plain_conflict(item) is none
  })

  for source in Source.all {
    whole = settle(@base, @ours, @theirs, choices_of(source, @choosable()))
    expect whole.order == @list(source).filter(item => not dropped.has(item))
    expect whole.conflicts == []
    @check_one_list(source, [])
  }
}

// Rule 16 holds whatever is chosen for the undisputed additions.
fn Case.check_one_list(self, source: Source, for_additions: [Choice<u8>]) {
  chosen = @conflicts_and_moves()
  choices = choices_of(source, chosen) + for_additions
  order = settle(@base, @ours, @theirs, choices).order
  gone = chosen + @taken_out(choices).map(choice => choice.item)
  expected = @list(source).filter(item => {
    @is_unmoved(item)
      or (chosen.has(item) and not @went_along(Choice { item, list: source }, gone, order))
  })

  expect order.filter(item => expected.has(item)) == expected
}

// Whether the item left its home to be between its neighbors. When every move has a choice, only
// two additions that remain are an excuse.
fn Case.went_along(self, choice: Choice<u8>, gone: [u8], order: [u8]) -> Bool {
  (item, list) = (choice.item, @list(@meant(choice).list))
  remaining = list.filter(other => order.has(other) and not gone.has(other))
  left = remaining.last_where(other => precedes(list, other, item)) else return false
  right = remaining.first_where(other => precedes(list, item, other)) else return false
  there = @stretch(order, item)
  there != @stretch(list, item)
    and @is_inside(order, left, there)
    and @is_inside(order, right, there)
    and precedes(order, left, item) == precedes(order, item, right)
}

test "one list for every choice gives its order, on every two copies of four and an addition" {
  set_time_limit(120s)
  copies = arrangements("abcdx".bytes)
  for ours in copies {
    for theirs in copies { Case("abcd".bytes, ours, theirs).check_whole_lists() }
  }
}

// Chooses for a few of the items that can be chosen, or for most, in any order. It also chooses
// each list for all of them.
fn Case.check_at_random(self, edit rng: random.Rng) {
  @check_whole_lists()

  var choices = @choosable().map(item => Choice { item, list: Source.all[rng.below(3)] })
  rng.shuffle(edit choices)
  choices.truncate(rng.below(choices.size + 1))
  @check(choices)

  additions = @undisputed_additions()
  for source in Source.all {
    @check_one_list(source, choices.filter(choice => additions.has(choice.item)))
  }
}

test "it matches the model when both sides are busy in a longer list" {
  set_time_limit(120s)
  var rng = random.new(4)
  for _ in 0..20_000 {
    (base, ours, theirs) = busy_copies(edit rng)
    Case(base, ours, theirs).check_at_random(edit rng)
  }
}

test "it matches the model around a block that one side moved" {
  set_time_limit(120s)
  var rng = random.new(5)
  for _ in 0..10_000 {
    (base, one, other) = copies_around_a_block(edit rng)
    Case(base, one, other).check_at_random(edit rng)
    Case(base, other, one).check_at_random(edit rng)
  }
}

test "just the conflicts, the moves and the additions can be chosen" (
  our_edits: Edits,
  their_edits: Edits,
  list: Source,
) {
  (base, ours, theirs) = edited_copies("abcdefgh".bytes, our_edits, their_edits)
  case = Case(base, ours, theirs)
  for item in "abcdefghwxyz".bytes {
    choices = [Choice { item, list }]
    if case.choosable().has(item) {
      case.check(choices)
    } else {
      expect settle(base, ours, theirs, choices) fails reorder.BadChoice {
        fault: :nothing_to_settle,
        index: 0,
      }
    }
  }
}
