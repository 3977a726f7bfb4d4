// Checks a caller's choices, and works out what each one does to its item.

import ./changes { Change }
import ./conflicts { ConflictKind }
import ./numbering { Id, Source }
import ./outcome { Outcome }

pub type ChoiceFault =
  // The plain merge neither reports the item as a conflict, nor names it as a move.
  | nothing_to_settle
  // An earlier choice names the same item.
  | repeated

// The first choice that can't be followed. `index` is its place in the list of choices.
pub data BadChoice { fault: ChoiceFault, index: Size }

BadChoice is Shown {
  fn text(self) -> Text {
    match @fault {
      :nothing_to_settle => "the choice at index {@index} names an item with nothing to settle"
      :repeated => "the choice at index {@index} names the same item as an earlier one"
    }
  }
}

// A choice, with its item's id. That's none if no list has the item.
pub data Pick { id: Id?, list: Source }

pub type Fate = no_choice | stays_put | left_out | afresh(Source)

// Gives each id's fate, or fails at the first bad choice.
internal fn fates_of(plain: Outcome, picks: [Pick]) -> List<Fate> {
  kinds = conflict_kinds(plain)
  var fates = List<Fate>.filled(plain.id_count, :no_choice)
  for index, pick in picks {
    id = pick.id else fail BadChoice { fault: :nothing_to_settle, index }
    is_moved = plain.sides.ours.changes[id] == :moved or plain.sides.theirs.changes[id] == :moved
    if not is_moved and kinds[id] is none { fail BadChoice { fault: :nothing_to_settle, index } }
    if fates[id] != :no_choice { fail BadChoice { fault: :repeated, index } }
    fates[id] = fate(plain, id, pick.list, kinds[id] == :two_places)
  }

  fates
}

fn fate(plain: Outcome, id: Id, chosen: Source, has_two_places: Bool) -> Fate {
  sides = plain.sides
  list = list_meant(chosen, sides.ours.changes[id], sides.theirs.changes[id])
  if not sides.list(list).has(id) { return :left_out }
  has_its_way = match list {
    :base => false
    :ours => sides.ours.has_placed(id)
    :theirs => sides.theirs.has_placed(id) and not has_two_places
  }

  if has_its_way and plain.order.has(id) { :stays_put } else { :afresh(list) }
}

// Choosing the base means choosing a side that left the item alone, if there is one.
table list_meant(chosen: Source, by_us: Change, by_them: Change) -> Source {
  :base | :kept | _     => :ours
  :base | _     | :kept => :theirs
  _     | _     | _     => chosen
}

fn conflict_kinds(plain: Outcome) -> List<ConflictKind?> {
  var kinds = List<ConflictKind?>.filled(plain.id_count, none)
  for finding in plain.findings { kinds[finding.id] = finding.kind }
  kinds
}
