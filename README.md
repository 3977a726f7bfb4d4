# reorder
A Stet package that merges two independently rearranged copies of a list of unique items, such as an agenda or a playlist. It finds the fewest items that each side moved, ties those to their new neighbors, and combines the results. You get one order, and the moves that contradict each other.

Add it to your project with `stet add PATH/TO/THIS/FOLDER local/reorder`.

```stet
import local/reorder

fn main() {
  base = ["welcome", "budget", "hiring", "roadmap", "lunch"]
  ours = ["welcome", "hiring", "roadmap", "budget", "lunch"]
  theirs = ["welcome", "hiring", "roadmap", "lunch", "budget", "drinks"]

  merged = reorder.merge(base, ours, theirs)
  Console.print(merged.order.join(", "))
  for conflict in merged.conflicts {
    if conflict.ours is some(our_place) and conflict.theirs is some(their_place) {
      Console.print("{conflict.item}: ours at {our_place.index}, theirs at {their_place.index}")
    } else {
      Console.print("{conflict.item}: moved by one side, and dropped by the other")
    }
  }
}
```
```
welcome, hiring, roadmap, budget, lunch, drinks
budget: ours at 3, theirs at 4
```
demo/main.stet is a longer example.

## The call
`merge(base, ours, theirs)` takes items of any type that can be copied and be a Map's key. It compares whole items, so if their contents get edited too, merge their ids. It fails with `Duplicate` if a list has the same item twice. It takes O(n log n) time, which is a few seconds for a million items.

| The result's field | What it has |
|-|-|
| `order` | The merged list: every item that neither side dropped. |
| `our_moves`, `their_moves` | The items that each side moved. Additions aren't moves. |
| `conflicts` | At most one for each item. Each has the `item`, its `kind`, and its place in `ours` and in `theirs`. A place has the item's `index` in that list, and the items that it comes just `after` and just `before`. It's none if that side dropped the item. |

| A conflict's kind | What happened | What `order` has |
|-|-|-|
| `two_places` | Both sides moved or added the item, to different places. | The item at our place. To favor the other side, swap `ours` and `theirs`. |
| `moved_and_dropped` | One side moved the item, and the other dropped it. | It leaves the item out. |
| `crossed` | One side moved the item between two others, and the other side's moves took one of those across it. | The item where its side put it, or with those two if they moved together. |

NOTES.md says how the finer points are decided.

## What's proved
For every call that returns, with items that are Ints, bytes or Texts:
- It fails if a list has a repeated item, and never otherwise.
- Every surviving item appears exactly once, and nothing else appears.
- If only one side changed anything, the result is that side's list, with no conflicts.
- Each side's moves explain its list, and no fewer would.
- Items that neither side moved keep their relative order.
- An item that both sides moved or added is reported if they have it on different sides of an unmoved item. If they both placed two items, in opposite orders, at least one is reported.
- An item that was moved and dropped is reported.
- Each conflict shows where its item really is in both lists.

## What's only tested
- Where moved and added items land when both sides changed something, and that blocks stay together.
- That `crossed` moves and the other cases of `two_places` are reported, and that nothing else is.
- Which item is blamed when several explanations are equally short.
- That a merge ends without a panic. Some indexes are checked at run time.

tests/rules.tests checks the rules on every two copies of a four-item list, and on generated edits of longer ones. test/large.stet merges lists of a million items.
