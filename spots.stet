// Finds where an item goes when it's placed afresh, among what remains of a merged order.

import ./landmarks { Gap, gaps }
import ./nearest { nearest_after, nearest_before }
import ./numbering { Id, Listing }

// How many of the remaining items come before an item.
pub type Spot = Size

// Gives the spot of each id that `chosen` has and `remaining` doesn't. An item's home is its
// stretch of the chosen list, from one unmoved item to the next.
internal fn spots_of(chosen: Listing, remaining: Listing, is_unmoved: [Bool]) -> List<Spot> {
  id_count = is_unmoved.size
  homes = gaps(chosen, is_unmoved, remaining)
  stretches = gaps(remaining, is_unmoved, remaining)
  remains = List.filled_by(id_count, id => remaining.has(id))
  lefts = nearest_before(chosen, remains)
  rights = nearest_after(chosen, remains)

  // The unmoved items are among these, so a search for one stops at the edge of an item's home.
  is_at_home = List.filled_by(id_count, id => remains[id] and stretches[id] == homes[id])
  earlier = nearest_before(chosen, is_at_home)
  later = nearest_after(chosen, is_at_home)

  List.filled_by(id_count, id => {
    spot_along(lefts[id], rights[id], homes[id], remaining, stretches, is_unmoved)
      else spot_at_home(earlier[id], later[id], remaining, is_unmoved)
  })
}

// An item goes along with its neighbors if they're both inside one stretch that isn't its home.
fn spot_along(
  left: Id?,
  right: Id?,
  home: Gap,
  remaining: Listing,
  stretches: [Gap],
  is_unmoved: [Bool],
) -> Spot? {
  (a, b) = (try left, try right)
  if is_unmoved[a] or is_unmoved[b] { return none }
  if stretches[a] != stretches[b] or stretches[a] == home { return none }
  min(remaining.index(a), remaining.index(b)) + 1
}

// If `later` is an unmoved item, or there's none, the spot before it is the end of the home.
fn spot_at_home(earlier: Id?, later: Id?, remaining: Listing, is_unmoved: [Bool]) -> Spot {
  if earlier is some(id) and not is_unmoved[id] { return remaining.index(id) + 1 }
  if later is some(id) { remaining.index(id) } else { remaining.ids.size }
}
