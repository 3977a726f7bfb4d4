// Finds where a block of theirs mustn't be split, because we have a nested item in it. That item
// has to stay between its two hosts, and take our own block there with it.

import ./agreement { Placer }
import ./nesting { Nesting }
import ./numbering { Id, Listing }
import ./sweeping { Neighbors }

// A visitor is a nested item of ours that isn't settled. Its span is what they have between its
// hosts, and `has_visitor` marks its left host. It's pinned along with both hosts, and so is all of
// a block of theirs that was itself sent inside another.
pub data Pins { has_visitor: List<Bool>, is_spanned: List<Bool>, is_pinned: List<Bool> }

internal fn find_pins(theirs: Listing, nesting: Nesting, placers: [Placer]) -> Pins {
  var has_visitor = List.filled(placers.size, false)
  var is_pinned = nesting.theirs.hosts.map(found => found is not none), spans = List<Span>()
  for id, found in nesting.ours.hosts {
    Neighbors { left, right } = found else continue
    if placers[id] != :theirs or not nesting.ours.is_nested[id] { continue }
    has_visitor[left] = true
    for each in [left, id, right] { is_pinned[each] = true }
    (a, b) = (theirs.index(left), theirs.index(right))
    spans.push(Span { after: min(a, b), before: max(a, b) })
  }

  is_covered = covered(spans, theirs.ids.size)
  is_spanned = theirs.indexes.map(found => found is some(index) and is_covered[index])
  Pins { has_visitor, is_spanned, is_pinned }
}

// Whether these items of theirs have to stay, and not go along with their neighbors.
internal fn Pins.hold(self, left: Id, ids: [Id], right: Id) -> Bool {
  (@is_spanned[left] or @is_spanned[right]) and ids.any(id => @is_pinned[id])
}

data Span { after: Size, before: Size }

// Marks the indexes that are inside any of the spans.
fn covered(spans: [Span], size: Size) -> List<Bool> {
  var reaches = List<Size>.filled(size, 0)
  for span in spans { reaches[span.after] = max(reaches[span.after], span.before) }

  var marks = List<Bool>(), furthest: Size = 0
  for at, reach in reaches {
    marks.push(at < furthest)
    furthest = max(furthest, reach)
  }

  marks
}
