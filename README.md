# reorder
A Stet package that merges two independently rearranged copies of a list of unique items, such as an agenda or a playlist. It finds the fewest items that each side moved, ties those to their new neighbors, and combines the results. You get one order, and the moves that contradict each other.

Add it to your project with `stet add PATH/TO/THIS/FOLDER local/reorder`.

```stet
import local/reorder

fn main() {
  base = ["welcome", "budget", "hiring", "roadmap", "lunch"]
  ours = ["welcome", "hiring", "roadmap", "budget", "lunch"]
  theirs = ["welcome", "hiring", "roadmap", "lunch", "budget", "drinks"]

  merged = reorder.merge(base, ours, theirs)
  Console.print(merged.order.join(", "))
  for conflict in merged.conflicts {
    if conflict.ours is some(our_place) and conflict.theirs is some(their_place) {
      Console.print("{conflict.item}: ours at {our_place.index}, theirs at {their_place.index}")
    } else {
      Console.print("{conflict.item}: moved by one side, and dropped by the other")
    }
  }
}
```
```
welcome, hiring, roadmap, budget, lunch, drinks
budget: ours at 3, theirs at 4
```
demo/main.stet is a longer example.

## The call
`merge(base, ours, theirs)` takes items of any type that can be copied and be a Map's key. It compares whole items, so if their contents get edited too, merge their ids. It fails with `Duplicate` if a list has the same item twice. It takes O(n log n) time, which is a few seconds for a million items.

| The result's field | What it has |
|-|-|
| `order` | The merged list: every item that neither side dropped. |
| `our_moves`, `their_moves` | The items that each side moved. Additions aren't moves. |
| `conflicts` | At most one for each item. Each has the `item`, its `kind`, and its place in `ours` and in `theirs`. A place has the item's `index` in that list, and the items that it comes just `after` and just `before`. It's none if that side dropped the item. |

| A conflict's kind | What happened | What `order` has |
|-|-|-|
| `two_places` | Both sides moved or added the item, to different places. | The item at our place. To favor the other side, swap `ours` and `theirs`. |
| `moved_and_dropped` | One side moved the item, and the other dropped it. | It leaves the item out. |
| `crossed` | One side moved the item between two others, and the other side's moves took one of those across it. | The item where its side put it, or between those two if they moved together and were reversed. |

An item goes along with its two neighbors when the other side moves them together, and that isn't a conflict unless a moved item's neighbors were reversed. Nor is it one if both sides put the item in the same place between them. NOTES.md says how the finer points are decided.

## Limits
Each letter here is an item.

- Conflicts are judged by the moves that the result names, so one that only another equally short explanation would show isn't reported. With the base `abcdefg`, ours `abecfdg` and theirs `acbedfg`, both sides may have moved d, to different places, but they're said to have moved e past it, so the merge is `acbefdg`, with no conflict.
- Swapping the copies can change whether a move is `crossed`. With the base `abcde`, ours `dcabe` and theirs `ecdba`, the merge is `dceba` and e is `crossed`, but swapped it's `edcba`, with no conflict.

## What's proved
The claims are on `merge` in reorder.stet, and rules.stet defines their terms. They're proved for items that are Ints or Texts. "Moved" always means as `our_moves` and `their_moves` say.

- A merge always ends, and doesn't panic. It fails if a list has a repeated item, and never otherwise.
- Every surviving item appears exactly once, and nothing else appears.
- If only one side changed anything, or the two copies are equal, the result is that list, with no conflicts.
- Each side's moves explain its list, and no fewer would.
- Items that neither side moved keep their relative order.
- The items that a side moved or added are in its order, among themselves and the unmoved items. One is excused only if the other side placed both its neighbors in one block, and it ends up between those two. Those are the items around its block, or around a part of it that ends at an item that was sent to two places. An item that was sent to two places counts as ours.
- A block that a side moved or added ends up between its two neighbors, if the other side has them in one block. That isn't proved where a block of theirs is split at a disputed item, or has one as a neighbor, or where the other side's block was itself sent inside another.
- A block that a side moved or added stays in order, and nothing gets inside it but what NOTES.md allows. That isn't proved of what comes just before an item that both sides have there, in a block that went along with its neighbors. A block of theirs closes up around an item that was sent to two places, unless they put part of the block between that item and another, and we have those two in one block.
- These items are reported, each once, and no others are:
  - as `two_places`, one that both sides moved or added, unless it has one place. It has if either of these holds:
    - Both sides have it between the same unmoved items, and on the same side of all else that both have there. And if one side put it between two items that the other moved together, the other has it between those too.
    - One side put it between two items that the other moved together, and the other has it between those too, on the same side of all else that both have there. If its block is one of a circle that were each sent inside the next, that has to hold from both sides.
  - as `moved_and_dropped`, one that was moved and doesn't survive
  - as `crossed`, one that only one side moved, and that survives but isn't after its left neighbor and before its right one. Those are the nearest survivors that its side didn't move or add.
- Each conflict shows where its item really is in both lists.

The proofs assume what Stet's own libraries claim, and that memory doesn't run out. They don't cover hashing or comparing your own type of item. Some indexes are still checked at run time, and your release's report lists them, though they're proved never to fail.

## What's only tested
- Which items are blamed when several explanations are equally short.
- That an item goes along with a block that was itself sent inside another, or with a disputed item, and just where between its neighbors it lands.
- What gets in just before an item that both sides put inside a moved block.
- How our items and theirs are ordered when they're sent between the same two unmoved items, beyond the rules above.
- The order of the conflicts and of the moves, and the indexes in a `Duplicate`.
- Items of other types, and the time that a merge takes.

tests/rules.tests checks the rules, and compares the whole order with the plain model in tests/model.tests, on every two copies of a four-item list, on 20,000 edits of longer ones, and on 20,000 merges around a moved block. tests/blame.tests checks the blame on every two copies of a five-item list. test/large.stet merges lists of a million items, and slow/importer.sh releases a program that uses the package. The gate leaves that one out, so run it by hand after a change.
