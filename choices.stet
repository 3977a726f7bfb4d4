// Checks a caller's choices, and works out what each one does to its item.

import ./changes { Change, Sides }
import ./conflicts { ConflictKind, is_found }
import ./numbering { Id, Source }
import ./outcome { Outcome, is_right }

pub type ChoiceFault =
  // Neither side moved or added the item, so it has no conflict either.
  | nothing_to_settle
  // An earlier choice names the same item.
  | repeated

// The first choice that can't be followed. `index` is its place in the list of choices.
pub data BadChoice { fault: ChoiceFault, index: Size }

BadChoice is Shown {
  fn text(self) -> Text {
    match @fault {
      :nothing_to_settle => "the choice at index {@index} names an item with nothing to settle"
      :repeated => "the choice at index {@index} names the same item as an earlier one"
    }
  }
}

// A choice, with its item's id. That's none if no list has the item.
pub data Pick { id: Id?, list: Source }

pub type Fate = no_choice | stays_put(Source) | left_out | afresh(Source)

// Gives the fate that each id's own choice would give it, or fails at the first bad choice.
internal fn fates_of(plain: Outcome, picks: [Pick]) -> List<Fate> {
  proved require is_right(plain)
  proved require every pick in picks {
    if pick.id is some(id) { id < plain.id_count }
  }

  claim fails == any index in 0..picks.size { fault_at(index, plain, picks) is not none }
  claim if fails bad {
    fault_at(bad.index, plain, picks) == bad.fault
      and every index in 0..bad.index { fault_at(index, plain, picks) is none }
  }

  claim if succeeds {
    are_fates(result, plain, picks) and can_be_met(result, plain.sides)
  }

  kinds = conflict_kinds(plain)
  var fates = List<Fate>.filled(plain.id_count, :no_choice)
  for index, pick in picks {
    invariant are_fates(fates, plain, picks[..index]) and can_be_met(fates, plain.sides)

    id = pick.id else fail BadChoice { fault: :nothing_to_settle, index }
    is_placed = plain.sides.ours.has_placed(id) or plain.sides.theirs.has_placed(id)
    if not is_placed { fail BadChoice { fault: :nothing_to_settle, index } }
    if fates[id] != :no_choice { fail BadChoice { fault: :repeated, index } }
    fates[id] = fate(plain, id, pick.list, kinds[id] == :two_places)
  }

  fates
}

internal fn fate(plain: Outcome, id: Id, chosen: Source, has_two_places: Bool) -> Fate {
  proved require id < plain.sides.base.indexes.size and id < plain.order.indexes.size

  sides = plain.sides
  list = list_meant(chosen, sides.ours.changes[id], sides.theirs.changes[id])
  if not sides.list(list).has(id) { return :left_out }
  has_its_way = match list {
    :base => false
    :ours => sides.ours.has_placed(id)
    :theirs => sides.theirs.has_placed(id) and not has_two_places
  }

  if has_its_way and plain.order.has(id) { :stays_put(list) } else { :afresh(list) }
}

// Choosing the base means choosing a side that left the item alone, if there is one.
table list_meant(chosen: Source, by_us: Change, by_them: Change) -> Source {
  :base | :kept | _     => :ours
  :base | _     | :kept => :theirs
  _     | _     | _     => chosen
}

fn conflict_kinds(plain: Outcome) -> List<ConflictKind?> {
  proved require every second in 0..plain.findings.size {
    every first in 0..second { plain.findings[first].id < plain.findings[second].id }
  }

  claim result.size == plain.id_count
  claim every finding in plain.findings { result[finding.id] == finding.kind }
  claim every id, found in result {
    if found is some(kind) { is_found(id, kind, plain.findings) }
  }

  var kinds = List<ConflictKind?>.filled(plain.id_count, none)
  for finding in plain.findings { kinds[finding.id] = finding.kind }
  kinds
}

// The claims above are written in terms of these definitions, which are never compiled.

pub spec fn fault_at(index: Int, plain: Outcome, picks: [Pick]) -> ChoiceFault? {
  pick = try picks.get(index)
  id = pick.id else return :nothing_to_settle
  if not can_be_chosen(id, plain) { return :nothing_to_settle }
  if any earlier in 0..index { picks[earlier].id == id } { :repeated } else { none }
}

pub spec fn can_be_chosen(id: Int, plain: Outcome) -> Bool {
  plain.sides.ours.changes.get(id) is some(:moved | :added)
    or plain.sides.theirs.changes.get(id) is some(:moved | :added)
}

pub spec fn are_fates(fates: [Fate], plain: Outcome, picks: [Pick]) -> Bool {
  fates.size == plain.sides.base.indexes.size
    and fates.size == plain.order.indexes.size
    and (every pick in picks {
      pick.id is some(id)
        and id < fates.size
        and fates[id] == fate(plain, id, pick.list, is_found(id, :two_places, plain.findings))
    })
    and every id, found in fates {
      found == :no_choice or any pick in picks { pick.id == id }
    }
}

// No unmoved item has a choice, and an item stays put or is placed afresh only for a list that has
// it.
pub spec fn can_be_met(fates: [Fate], sides: Sides) -> Bool {
  fates.size == sides.base.indexes.size and every id, found in fates {
    (if sides.is_unmoved(id) { found == :no_choice })
      and if found is :stays_put(source) | :afresh(source) { sides.list(source).holds(id) }
  }
}
