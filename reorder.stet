// Merges two independently rearranged copies of a list of unique items. It works out who moved
// what, and reports the moves that contradict each other, which the caller can then settle.

pub module

must not panic
must terminate

part rules, choice_rules, by_block_rules
part proofs/reorder, proofs/versions, proofs/proposals, proofs/settle, proofs/one_list
part proofs/by_block

import ./agreement { Placer, are_placers, is_agreement }
import ./changes { Side, Sides, explains, has_fewest_moves, is_in_both }
import ./choices as choosing { Fate, Pick, are_fates, can_be_met, fates_of }
import ./circles { Circles, are_circles }
import ./conflicts { Finding, has_crossings, has_findings, is_found }
import ./context { opposite }
import ./entries { ConflictKey, Entry, are_entries, entries_of, has_shared_index }
import ./nesting { Nesting, agrees_between, has_match, is_nesting, nested_is_shared }
import ./numbering { Id, Listing, has_repeat, keeps_order, stands_for }
import ./outcome { Outcome, decide }
import ./settling {
  apply_fates, has_unsettled_findings, is_all_from, is_put_back, is_remainder, must_precede,
  placing_of, unmoved_marks, what_remains,
}
import ./spans { are_loosened, has_broken_span, is_in_span, loosen }
import ./spots { Placing }
import ./sweeping { Neighbors, are_hosts, is_anchor, is_sent_into, is_swept, keeps_nothing_between }
import ./woven { Woven, keeps_unmoved }

pub type Source = numbering.Source
pub type Duplicate = numbering.Duplicate
pub type ConflictKind = conflicts.ConflictKind
pub type BadChoice = choosing.BadChoice
pub type ChoiceFault = choosing.ChoiceFault

pub data Merge<T: Key + Copy> {
  // Every item that neither side dropped, once. A choice can restore or remove its own item.
  order: List<T>,
  // At most one for each item: the base's items in its order, and then added ones in ours.
  conflicts: List<Conflict<T>>,
  // The fewest items that each side can have moved, in that side's order. Additions aren't moves.
  our_moves: List<T>,
  their_moves: List<T>,
}

// `ours` and `theirs` say where each side has the item, and are none if that side dropped it.
pub data Conflict<T: Key + Copy> { item: T, kind: ConflictKind, ours: Place<T>?, theirs: Place<T>? }

// Where an item is in one side's own list. It comes just after `after` and just before `before`,
// which are none at the list's ends.
pub data Place<T: Key + Copy> { index: Size, after: T?, before: T? }

// The conflicts of one kind over items that each side has next to each other and in this order, or
// dropped. A side's place has the `index` and `after` of the first, and the `before` of the last.
// It's none if that side dropped the items.
pub data BlockConflict<T: Key + Copy> {
  items: List<T>,
  kind: ConflictKind,
  ours: Place<T>?,
  theirs: Place<T>?,
}

// Says which list is right about an item.
pub data Choice<T: Key + Copy> { item: T, list: Source }

// Merges `ours` and `theirs`, which both began as copies of `base`. It fails only if one of the
// three has the same item twice. It takes O(n log n) time.
pub fn merge<T: Key + Copy>(base: [T], ours: [T], theirs: [T]) -> Merge<T> fails Duplicate {
  claim fails == (has_repeat(base) or has_repeat(ours) or has_repeat(theirs))

  // Every surviving item appears exactly once, and nothing else appears.
  claim if succeeds { not has_repeat(result.order) }
  claim if succeeds {
    every item: T { result.order.has(item) == survives(item, base, ours, theirs) }
  }

  // If only one side changed anything, the result is that side's list.
  claim if succeeds and theirs == base { result.order == ours and result.conflicts.is_empty() }
  claim if succeeds and ours == base { result.order == theirs and result.conflicts.is_empty() }

  // Two equal copies come back as they are.
  claim if succeeds and ours == theirs { result.order == ours and result.conflicts.is_empty() }

  // Each side's moves explain its list, and no fewer would.
  claim if succeeds { are_fewest_moves(base, ours, result.our_moves) }
  claim if succeeds { are_fewest_moves(base, theirs, result.their_moves) }

  // Items that neither side moved keep their relative order.
  claim if succeeds { keeps_unmoved_order(base, result) }

  // So do the items whose place one side chose, among themselves and the unmoved ones, unless they
  // went along with both their neighbors. An item that was sent to two places counts as ours.
  claim if succeeds {
    (us, them) = proposals(base, ours, theirs, result)
    us.keeps_places(them, base, result) and them.keeps_places(us, base, result)
  }

  // What a side put between two items goes with them, if the other side has them in one block.
  claim if succeeds {
    (us, them) = proposals(base, ours, theirs, result)
    us.goes_along(them) and them.goes_along(us)
  }

  // A block stays together and in order, apart from what NOTES.md lets inside it.
  claim if succeeds {
    (us, them) = proposals(base, ours, theirs, result)
    us.keeps_blocks(them) and them.keeps_blocks(us)
  }

  // An item that was sent to two places is always reported.
  claim if succeeds { reports_two_places(base, ours, theirs, result) }

  // An item that only one side moved is between the neighbors that it was given, or is reported.
  claim if succeeds { reports_crossed_moves(base, ours, theirs, result) }

  // Just the disputed items are `two_places`, and just those that one side moved and the other
  // dropped are `moved_and_dropped`. No item is reported twice.
  claim if succeeds { reports_just_disputes(base, ours, theirs, result) }
  claim if succeeds {
    not has_repeat(result.conflicts.map(conflict => conflict.item))
  }

  // Each conflict shows where both sides have its item.
  claim if succeeds {
    every conflict in result.conflicts {
      is_place_of(conflict.item, ours, conflict.ours)
        and is_place_of(conflict.item, theirs, conflict.theirs)
    }
  }

  numbering.Numbered { items, lists } = numbering.number(base, ours, theirs)
  outcome = decide(lists)
  proof same_merge(items, outcome, base, ours, theirs, with_items(outcome, items, ours, theirs))
  with_items(outcome, items, ours, theirs)
}

// Merges as `merge` does, and then follows the choices. Each moves, restores or removes only its
// own item, which must be a conflict, a move or an addition. It takes O(n log n) time.
pub fn settle<T: Key + Copy>(base: [T], ours: [T], theirs: [T], choices: [Choice<T>]) -> Merge<T>
    fails Duplicate | BadChoice {
  // A repeat in a list is reported first. Otherwise it fails just at the first bad choice.
  claim (fails Duplicate) == (has_repeat(base) or has_repeat(ours) or has_repeat(theirs))
  claim if merge(base, ours, theirs) returns plain {
    request = Request { base, ours, theirs, choices, plain }
    succeeds == request.has_no_fault_before(choices.size)
      and if fails BadChoice(bad) {
        request.fault_at(bad.index) == bad.fault and request.has_no_fault_before(bad.index)
      }
  }

  // No choices give the plain merge, and the moves are always that one's.
  claim if succeeds and merge(base, ours, theirs) returns plain {
    result.our_moves == plain.our_moves
      and result.their_moves == plain.their_moves
      and if choices.is_empty() { result == plain }
  }

  // A choice moves, restores or removes only its own item.
  claim if succeeds { not has_repeat(result.order) }
  claim if succeeds and merge(base, ours, theirs) returns plain {
    request = Request { base, ours, theirs, choices, plain }
    request.has_right_items(result.order) and request.keeps_what_remains(result.order)
  }

  // An item that's placed afresh is between the same unmoved items as in the chosen list, unless it
  // went along with both its neighbors.
  claim if succeeds and merge(base, ours, theirs) returns plain {
    Request { base, ours, theirs, choices, plain }.places_afresh(result.order)
  }

  // Two items that go back are in the base's order, and two that are placed afresh from one list
  // are in its order, unless one went along with both its neighbors.
  claim if succeeds and merge(base, ours, theirs) returns plain {
    Request { base, ours, theirs, choices, plain }.keeps_chosen_orders(result.order)
  }

  // One list for every conflict, move and addition gives that list, less any items that were
  // dropped with no conflict.
  claim if succeeds and merge(base, ours, theirs) returns plain {
    Request { base, ours, theirs, choices, plain }.follows_one_list(result.order)
  }

  // Just the conflicts that are left are reported, each once, and with both its places.
  claim if succeeds and merge(base, ours, theirs) returns plain {
    Request { base, ours, theirs, choices, plain }.reports_the_rest(result)
  }

  claim if succeeds {
    not has_repeat(result.conflicts.map(conflict => conflict.item))
  }

  claim if succeeds {
    every conflict in result.conflicts {
      is_place_of(conflict.item, ours, conflict.ours)
        and is_place_of(conflict.item, theirs, conflict.theirs)
    }
  }

  numbering.Numbered { items, lists } = numbering.number(base, ours, theirs)
  picks = picks_of(choices, items)
  var outcome = decide(lists)

  spec plain = outcome
  spec merged = with_items(plain, items, ours, theirs)
  spec request = Request { base, ours, theirs, choices, plain: merged }
  prove if merge(base, ours, theirs) returns same { same == merged }
  proof same_faults(request, items, plain, picks)

  own_fates = fates_of(outcome, picks)
  fates = loosen(own_fates, outcome)
  outcome = apply_fates(outcome, fates)

  spec settled = with_items(outcome, items, ours, theirs)
  proof same_settling(request, items, plain, picks, own_fates, fates, outcome, settled)

  with_items(outcome, items, ours, theirs)
}

// Gives the conflicts of what `merge` or `settle` returned, with one entry for each block.
// Conflicts of one kind with the same mover share an entry if their items come one after another in
// the mover's list, and the other side has them so too or dropped them. Entries are in the order of
// their earliest conflicts. It takes O(n log n) time.
pub fn conflicts_by_block<T: Key + Copy>(merged: Merge<T>) -> List<BlockConflict<T>> {
  // Every item with a conflict is in exactly one entry, which has that conflict's kind, and no
  // other item is in any. `merge` and `settle` never report an item twice.
  claim every conflict in merged.conflicts {
    any entry in result {
      entry.kind == conflict.kind and entry.items.has(conflict.item)
    }
  }

  claim every entry in result {
    not entry.items.is_empty()
      and every item in entry.items { is_reported(item, entry.kind, merged) }
  }

  claim if reports_each_once(merged) { shows_each_once(result) }

  // Entries come in the order of their earliest conflicts.
  claim if reports_each_once(merged) { keeps_report_order(result, merged) }

  // Each entry has all the conflicts that belong together, and its places have just its items.
  claim every copies: Copies<T> {
    if copies.are_shown_by(merged) {
      every entry in result { copies.is_right(entry, merged) }
    }
  }

  our_moves = Set.of(merged.our_moves)
  keys = merged.conflicts.map(conflict => key_of(conflict, our_moves))
  found = entries_of(keys)
  shown = found.list.map(entry => {
    block_conflict(entry.kind, entry.members.map(member => merged.conflicts[member]))
  })

  prove every at, entry in found.list { shows_entry(shown[at], entry, merged) }
  proof same_entries(shown, found.list, keys, merged)
  shown
}

// The mover is our side for a `two_places`. Just one side moved the item of any other conflict.
fn key_of<T: Key + Copy>(conflict: Conflict<T>, our_moves: Set<T>) -> ConflictKey {
  Conflict { item, kind, ours, theirs } = conflict
  if kind == :two_places or our_moves.has(item) {
    ConflictKey { kind, mover: :ours, index: ours?.index, other_index: theirs?.index }
  } else {
    ConflictKey { kind, mover: :theirs, index: theirs?.index, other_index: ours?.index }
  }
}

fn block_conflict<T: Key + Copy>(kind: ConflictKind, members: [Conflict<T>]) -> BlockConflict<T> {
  claim result.kind == kind and result.items == members.map(conflict => conflict.item)
  claim surrounds(result.ours, members.map(conflict => conflict.ours))
  claim surrounds(result.theirs, members.map(conflict => conflict.theirs))

  BlockConflict {
    items: members.map(conflict => conflict.item),
    kind,
    ours: place_around(members.map(conflict => conflict.ours)),
    theirs: place_around(members.map(conflict => conflict.theirs)),
  }
}

fn place_around<T: Key + Copy>(places: [Place<T>?]) -> Place<T>? {
  claim surrounds(result, places)

  (some(some(first)), some(some(last))) = (places.first(), places.last()) else return none
  Place { index: first.index, after: first.after, before: last.before }
}

fn picks_of<T: Key + Copy>(choices: [Choice<T>], items: [T]) -> List<Pick> {
  claim are_picks(result, choices, items)

  var ids = Map<T, Id>()
  for id, item in items { ids[item] = id }
  choices.map(choice => Pick { id: ids.get(choice.item), list: choice.list })
}

// Replaces each id with its item. Taking the outcome apart frees what isn't needed, before the
// items are copied.
fn with_items<T: Key + Copy>(
  take outcome: Outcome,
  items: [T],
  ours: [T],
  theirs: [T],
) -> Merge<T> {
  require outcome.id_count == items.size

  Outcome { sides, order, findings, our_moves, their_moves, .. } = take outcome
  Merge {
    order: order.ids.map(id => items[id]),
    conflicts: findings.map(finding => Conflict {
      item: items[finding.id],
      kind: finding.kind,
      ours: place_in(ours, sides.ours.list.indexes[finding.id]),
      theirs: place_in(theirs, sides.theirs.list.indexes[finding.id]),
    }),
    our_moves: our_moves.map(id => items[id]),
    their_moves: their_moves.map(id => items[id]),
  }
}

fn place_in<T: Key + Copy>(list: [T], found: Size?) -> Place<T>? {
  index = try found
  Place { index, after: list.get(index - 1), before: list.get(index + 1) }
}
