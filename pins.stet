// Finds where a block of theirs mustn't be split, because we have a nested item in it. That item
// has to stay between its two hosts, and take our own block there with it. splitting.stet says
// how this fits in.

import ./agreement { Placer, is_agreement }
import ./changes { Sides }
import ./nesting { Nesting }
import ./numbering { Id }
import ./sweeping { is_anchor }

// A visitor is a nested item of ours that isn't agreed. What they have between its hosts is
// enclosed, and `has_visitor` marks its left host. It's pinned along with both hosts, and so is all
// of a block of theirs that was itself sent inside another.
pub data Pins { has_visitor: List<Bool>, is_enclosed: List<Bool>, is_pinned: List<Bool> }

internal fn find_pins(sides: Sides, nesting: Nesting, placers: [Placer]) -> Pins {
  proved require is_agreement(sides, nesting, placers)
  claim are_pins(result, sides, nesting, placers)

  theirs = sides.theirs.list
  visits = visits_of(sides, nesting, placers)
  var has_visitor = List.filled(placers.size, false)
  var is_pinned = nesting.theirs.hosts.map(found => found is not none)
  for at, visit in visits {
    invariant has_visitor.size == placers.size and every id, mark in has_visitor {
      mark == any earlier in 0..at { visits[earlier].left == id }
    }

    invariant is_pinned.size == placers.size
      and (every id, found in nesting.theirs.hosts { found is none or is_pinned[id] })
      and every earlier in 0..at {
        is_pinned[visits[earlier].left]
          and is_pinned[visits[earlier].id]
          and is_pinned[visits[earlier].right]
      }

    has_visitor[visit.left] = true
    is_pinned[visit.left] = true
    is_pinned[visit.id] = true
    is_pinned[visit.right] = true
  }

  intervals = visits.map(visit => {
    (a, b) = (theirs.index(visit.left), theirs.index(visit.right))
    Interval { after: min(a, b), before: max(a, b) }
  })

  is_covered = covered(intervals, theirs.ids.size)
  is_enclosed = theirs.indexes.map(found => found is some(index) and is_covered[index])
  prove every id, mark in is_enclosed {
    mark == any visit in visits { theirs.is_between(visit.left, id, visit.right) }
  }

  Pins { has_visitor, is_enclosed, is_pinned }
}

// A visitor and its hosts.
data Visit { left: Id, id: Id, right: Id }

fn visits_of(sides: Sides, nesting: Nesting, placers: [Placer]) -> List<Visit> {
  proved require is_agreement(sides, nesting, placers)
  claim every visit in result {
    nesting.ours.hosts.get(visit.id) is some(some(pair))
      and pair.left == visit.left
      and pair.right == visit.right
      and sides.theirs.list.holds(visit.left)
      and sides.theirs.list.holds(visit.right)
  }

  claim every id, placer in placers {
    if placer == :theirs and nesting.ours.is_nested[id] {
      any visit in result { visit.id == id }
    }
  }

  var visits = List<Visit>()
  for id, placer in placers {
    if placer == :theirs and nesting.ours.is_nested[id] and nesting.ours.hosts[id] is some(pair) {
      visits.push(Visit { left: pair.left, id, right: pair.right })
    }
  }

  visits
}

// Whether these items of theirs have to stay, and not go along with their neighbors.
internal fn Pins.hold(self, left: Id, ids: [Id], right: Id) -> Bool {
  proved require left < @is_enclosed.size and right < @is_enclosed.size
  proved require every id in ids { id < @is_pinned.size }
  claim result == @holds(left, ids, right)

  (@is_enclosed[left] or @is_enclosed[right]) and ids.any(id => @is_pinned[id])
}

data Interval { after: Size, before: Size }

// Marks the indexes that are inside any of the intervals.
fn covered(intervals: [Interval], size: Size) -> List<Bool> {
  proved require every interval in intervals { interval.after < size }
  claim result.size == size
  claim every index, mark in result {
    mark == any interval in intervals { interval.after < index < interval.before }
  }

  var reaches = List<Size>.filled(size, 0)
  for at, interval in intervals {
    invariant every earlier in 0..at {
      reaches[intervals[earlier].after] >= intervals[earlier].before
    }

    invariant every index, reach in reaches {
      reach == 0 or any each in intervals { each.after == index and each.before == reach }
    }

    reaches[interval.after] = max(reaches[interval.after], interval.before)
  }

  var marks = List<Bool>(), furthest: Size = 0
  for at, reach in reaches {
    invariant every earlier in 0..at { reaches[earlier] <= furthest }
    invariant furthest == 0
      or any interval in intervals { interval.after < at and interval.before == furthest }

    marks.push(at < furthest)
    furthest = max(furthest, reach)
  }

  marks
}

// The claims above are written in terms of these definitions, which are never compiled.

pub spec fn Pins.holds(self, left: Int, ids: [Id], right: Int) -> Bool {
  (@is_enclosed.get(left) == true or @is_enclosed.get(right) == true)
    and any id in ids { @is_pinned.get(id) == true }
}

pub spec fn are_pins(pins: Pins, sides: Sides, nesting: Nesting, placers: [Placer]) -> Bool {
  Pins { has_visitor, is_enclosed, is_pinned } = pins
  count = placers.size
  has_visitor.size == count
    and is_enclosed.size == count
    and is_pinned.size == count
    and (every id, found in nesting.theirs.hosts { found is none or is_pinned.get(id) == true })
    and (every id, mark in is_enclosed { not (mark and is_anchor(id, sides.theirs, sides.ours)) })
    and every id, found in nesting.ours.hosts {
      if found is some(pair) {
        (if placers.get(id) == :theirs and nesting.ours.is_nested.get(id) == true {
          has_visitor.get(pair.left) == true and is_pinned[id]
        })
          and if has_visitor.get(pair.left) == true {
            is_pinned[pair.left]
              and is_pinned.get(pair.right) == true
              and every each, mark in is_enclosed {
                mark or not sides.theirs.list.is_between(pair.left, each, pair.right)
              }
          }
      }
    }
}
