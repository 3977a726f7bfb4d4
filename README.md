# reorder
A Stet package that merges two independently rearranged copies of a list of unique items, such as an agenda or a playlist. It finds the fewest items that each side moved, ties those to their new neighbors, and combines the results. You get one order, and the moves that contradict each other, which you can then settle one by one.

Add it to your project with `stet add PATH/TO/THIS/FOLDER local/reorder`.

```stet
import local/reorder

fn main() {
  base = ["welcome", "budget", "hiring", "roadmap", "lunch"]
  ours = ["welcome", "hiring", "roadmap", "budget", "lunch"]
  theirs = ["welcome", "hiring", "roadmap", "lunch", "budget", "drinks"]

  merged = reorder.merge(base, ours, theirs)
  Console.print(merged.order.join(", "))
  for conflict in merged.conflicts {
    if conflict.ours is some(our_place) and conflict.theirs is some(their_place) {
      Console.print("{conflict.item}: ours at {our_place.index}, theirs at {their_place.index}")
    } else {
      Console.print("{conflict.item}: moved by one side, and dropped by the other")
    }
  }
}
```
```
welcome, hiring, roadmap, budget, lunch, drinks
budget: ours at 3, theirs at 4
```
demo/main.stet is a longer example.

## Merging
`merge(base, ours, theirs)` takes items of any type that can be copied and be a Map's key. It compares whole items, so if their contents get edited too, merge their ids. It fails with `Duplicate` if a list has the same item twice. It takes O(n log n) time, which is a few seconds for a million items.

| The result's field | What it has |
|-|-|
| `order` | The merged list: every item that neither side dropped. |
| `our_moves`, `their_moves` | The items that each side moved. Additions aren't moves. |
| `conflicts` | At most one for each item. Each has the `item`, its `kind`, and its place in `ours` and in `theirs`. A place has the item's `index` in that list, and the items that it comes just `after` and just `before`. It's none if that side dropped the item. |

| A conflict's kind | What happened | What `order` has |
|-|-|-|
| `two_places` | Both sides moved or added the item, to different places. | The item at our place. |
| `moved_and_dropped` | One side moved the item, and the other dropped it. | It leaves the item out. |
| `crossed` | One side moved the item between two others, and the other side's moves took one of those across it. | The item where its side put it, or between those two if they moved together and were reversed. |

An item goes along with its two neighbors when the other side moves them together, and that isn't a conflict unless a moved item's neighbors were reversed. Nor is it one if both sides put the item in the same place between them. But an item that their side moved can be `crossed` when it goes along with a `two_places` item to our place. NOTES.md says how the finer points are decided.

## Settling a conflict
`settle(base, ours, theirs, choices)` returns what `merge` does, with your choices followed, and also takes O(n log n) time. A choice names an `item`, and the `list` that's right about it: `:ours`, `:theirs` or `:base`. This goes on from the example above:

```stet
  settled = reorder.settle(base, ours, theirs, [reorder.Choice { item: "budget", list: :theirs }])
  Console.print(settled.order.join(", "))
  Console.print("{settled.conflicts.size} conflicts")
```
```
welcome, hiring, roadmap, lunch, budget, drinks
0 conflicts
```

The item must be one that `merge` reports as a conflict or names as a move, or one that either side added. So you can undo an undisputed move or addition too. The call fails with `BadChoice` at the first choice that names any other item, or an earlier choice's. That has the choice's `index`, and its `fault`, which is `nothing_to_settle` or `repeated`. A `Duplicate` is reported ahead of that. Otherwise the order of the choices doesn't matter.

- If one side didn't move, add or drop the item, choosing the base means choosing that side.
- If the chosen list lacks the item, it's left out.
- If the chosen side moved or added it, and the merge has it, it stays put, unless the choice is theirs for a `two_places`, or another choice takes an item of its *span* out of the merge's order. The span runs between the nearest survivors on either side of it that its side didn't move or add, and includes both. An item that's taken out only for its own span doesn't count.
- Otherwise it's placed afresh, even if a side dropped it. It goes between the same unmoved items as in the chosen list, unless it goes along with both its neighbors. NOTES.md gives the exact spot.

Items that go back, because their chosen list didn't move or add them, come in the base's order. Those that are placed afresh from one list come in its order. If you choose one list for every conflict and every move, those items and the unmoved ones come in that list's order. Each of these leaves out an item that went along with both its neighbors. Choose that list for every addition as well, and you get the list itself, less any items that were dropped with no conflict.

The moves are the plain merge's, and an item with a choice isn't reported. The other conflicts remain, except that `crossed` is judged again on the settled order. So a move that's back between its neighbors is no longer reported, and one that a choice has crossed is. A `two_places` is reported until it has its own choice, even if another choice has given it the chosen order, since it's still a disagreement that nobody has ruled on. With the base `ab`, ours `axyb` and theirs `ayxb`, where each letter is an item, theirs for x gives `ayxb`, with y still `two_places`.

A choice overrides these rules of a merge, which have their numbers from NOTES.md:

| The rule | What a choice can do |
|-|-|
| Just the items that neither side dropped appear (1). | Bring back an item that a side dropped, or remove one that a side added. |
| If only one side changed anything, or both made the same changes, you get that list (2). | Undo one of its moves or additions. |
| An item that was sent to two places goes to ours, and every conflict is reported (4, 7). | Send its item elsewhere, and end the report of it, even if it isn't between its neighbors. |
| A block stays together, and a side's items keep that side's order (6, 8). | Take its item out of a block or out of that order, or put it inside a block. |
| An item goes along with two neighbors that moved together (11). | Move the item without them, or one of them without the item. |

## Showing conflicts by block
`conflicts_by_block(merged)` takes what `merge` or `settle` returned, and gives one entry for each disputed block, in place of a conflict for each of its items. It takes O(n log n) time. This is demo/by_block.stet:

```stet
import local/reorder

fn describe(place: reorder.Place<Str>?) -> Text {
  found = place else return "dropped"
  "between {found.after else "the start"} and {found.before else "the end"}"
}

fn main() {
  base = ["welcome", "budget", "hiring", "legal", "demo", "lunch", "poll", "roadmap", "wrap-up"]
  ours = ["welcome", "demo", "lunch", "poll", "roadmap", "budget", "hiring", "legal", "wrap-up"]
  theirs = ["welcome", "demo", "lunch", "poll", "roadmap", "wrap-up", "budget", "hiring", "legal"]

  merged = reorder.merge(base, ours, theirs)
  for entry in reorder.conflicts_by_block(merged) {
    Console.print("{entry.items.join(", ")}: {entry.kind.name}")
    Console.print("  ours: {describe(entry.ours)}")
    Console.print("  theirs: {describe(entry.theirs)}")
  }
}
```
```
budget, hiring, legal: two_places
  ours: between roadmap and wrap-up
  theirs: between wrap-up and the end
```

A conflict's *mover* is our side for a `two_places`, and otherwise the side that moved its item. Conflicts of one kind with the same mover make one entry if their items come one after another in the mover's list, and the other side either has them one after another in the same order, or dropped them. Any other conflict is an entry by itself. Entries come in the order of their earliest conflicts in `conflicts`.

| A `BlockConflict`'s field | What it has |
|-|-|
| `items` | The entry's items, in the mover's order. |
| `kind` | The kind of their conflicts. |
| `ours`, `theirs` | A place, with the `index` and `after` of the first item in that side's list, and the `before` of the last. Just the entry's items are between those two. It's none if that side dropped the items. |

A choice still names one item, so to settle an entry, give a choice for each of its `items`.

## Limits
Each letter here is an item.

- A choice moves only its own item. An addition with no choice never moves, and an undisputed one is never reported, so it can be left where nobody put it. With the base `abcdefghij`, ours `adefbcghij` and theirs `adefghibxcj`, theirs for b and c gives `adefxghibcj`, with x at the place that you rejected. To bring x along, choose theirs for it too, which gives `adefghibxcj`.
- An item goes along with two additions beside it even when its move is undone. With the base `abcdefg`, ours `abcxdyefg` and theirs `edcabgf`, the base for c, d, e and g gives `ydxabcefg`, where d is still between x and y.
- Conflicts are judged by the moves that the result names, so one that only another equally short explanation would show isn't reported. With the base `abcdefg`, ours `abecfdg` and theirs `acbedfg`, both sides may have moved d, to different places, but they're said to have moved e past it, so the merge is `acbefdg`, with no conflict.
- Where both sides send items to one place, and their ties to its neighbors favor neither, theirs go first if both copies have all of theirs before all of ours. In other cases, a merge can reverse a pair that all three lists agree on, with no conflict. With the base `abcdefghijk`, ours `abcdekfghij` and theirs `bcdeaghifjk`, a is tied to g and k isn't, so the merge is `bcdekaghifj`, with k before a.
- Swapping the copies can change whether a move is `crossed`. With the base `abcde`, ours `dcabe` and theirs `ecdba`, the merge is `dceba` and e is `crossed`, but swapped it's `edcba`, with no conflict.

## What's proved
The claims are on `merge`, `settle` and `conflicts_by_block` in reorder.stet, and rules.stet, choice_rules.stet and by_block_rules.stet define their terms. They're proved for items that are Ints or Texts.

- *Moved* always means as `our_moves` and `their_moves` say, which may not be what a person dragged. If you drag three items past two, it's the two that moved.
- A *survivor* is an item that neither side dropped. It's *unmoved* if neither side moved or added it, and *disputed* if it's reported as `two_places`.
- A *block* is a run of survivors that one side moved or added, next to each other in its list. It may be a single item. Its *neighbors* are the survivors just before and after it there.
- A disputed item counts as part of our block, and their block closes up around it. But theirs is *split* there if part of it went along with that item: they put the part between that item and another, we have those two in one block, and it ends up between them.

Of `merge`:
- A merge always ends, and doesn't panic. It fails if a list has a repeated item, and never otherwise.
- Every surviving item appears exactly once, and nothing else appears.
- If only one side changed anything, or the two copies are equal, the result is that list, with no conflicts.
- Each side's moves explain its list, and no fewer would.
- Items that neither side moved keep their relative order.
- The items that a side moved or added keep that side's order, among themselves and the unmoved items. The exception is a block, or a part of a split one, that went along with its neighbors: the other side has both in one block, and it ends up between them.
- A block ends up between its two neighbors, if the other side has them in one block. That isn't proved where a block of theirs is split, or for a part that has a disputed neighbor. Nor is it where the other side's block was itself sent inside another, or either neighbor is in a part that went along.
- A block stays together and in order, except where it's split. All that can get inside it is what the other side put between two of its items, or in a block with one of them, and what goes along with those. What gets in just before an item that both sides put inside a moved block is only tested.
- These items are reported, each once, and no others are:
  - as `two_places`, one that both sides moved or added, unless they agree on its place in one of these ways:
    - Both sides have it between the same unmoved items, and on the same side of all else that both have there. And if one side put it between two items that the other moved together, the other has it between those too.
    - One side put it between two items that the other moved together, and the other has it between those too, on the same side of all else that both have there. If its block is one of a circle that were each sent inside the next, that has to hold from both sides.
  - as `moved_and_dropped`, one that one side moved and the other dropped
  - as `crossed`, one that only one side moved, and that survives but isn't after its left neighbor and before its right one. Those are the nearest survivors that its side didn't move or add. An item that only one side added is never reported, even if it's parted from both.
- Each conflict shows where its item really is in both lists.

Of `settle`:
- It always ends, and doesn't panic. It fails with `Duplicate` if a list has a repeated item. Otherwise it fails just if there's a bad choice, and gives the first one's fault and index.
- No choices give just the plain merge's result, and the moves are always the plain merge's.
- No item appears twice. One with a choice appears just if the chosen list has it, and any other just if the plain merge has it.
- The items that have no choice, or that stay put, are in the plain merge's order.
- An item that's placed afresh ends up between the same unmoved items as in the chosen list, unless it goes along with its neighbors. Here those are the nearest items on either side of it in that list that the plain merge has and no choice takes out. It goes along, and ends up between them, just if both were moved or added, and both are now in one other stretch between unmoved items.
- Two items that go back are in the base's order, and two that are placed afresh from one list are in its order, unless one goes along with its two neighbors, as above.
- Choosing one list for every conflict, move and addition gives that list, less any items that were dropped with no conflict.
- An item with a choice isn't reported. Any other is reported as `two_places` or `moved_and_dropped` just if the plain merge reports it so, and as `crossed` just if the rule above holds of the settled order. None is reported twice, and each conflict shows where its item really is in both lists.

Of `conflicts_by_block`, given what `merge` or `settle` returned:
- It always ends, and doesn't panic. That's so even for a `Merge` that you built yourself.
- Every item with a conflict is in exactly one entry, once, and that entry has the conflict's kind. No other item is in any, and no entry is empty.
- An entry's items have one mover, and come one after another in the mover's list. Two conflicts of one kind and one mover whose items are next to each other there are in the same entry, if the other side has them next to each other in that order too, or has neither.
- An entry's place for a side has just the entry's items between its two neighbors, in the entry's order, starting at its index. It's none just if that list has none of them.
- Entries come in the order of their earliest conflicts.

The proofs assume what Stet's own libraries claim, and that memory doesn't run out. They don't cover hashing or comparing your own type of item. Some indexes are still checked at run time, and your release's report lists them, though they're proved never to fail.

## What's only tested
- Which items are blamed when several explanations are equally short.
- That an item goes along with a block that was itself sent inside another, or with a disputed item, and just where between its neighbors it lands.
- What gets in just before an item that both sides put inside a moved block.
- How our items and theirs are ordered when they're sent between the same two unmoved items, beyond the rules above. That includes theirs going first when both copies have them first.
- Just where an item that's placed afresh lands, between those unmoved items or neighbors, and the order of those that get one spot, beyond the rules above.
- That choosing one list for every conflict and every move puts those items and the unmoved ones in that list's order, apart from any that went along with both its neighbors.
- That the order of the choices doesn't matter.
- The order of the conflicts and of the moves, and the indexes in a `Duplicate`.
- Items of other types, and the time that each call takes.

tests/rules.tests checks the rules, and compares the whole order with the plain model in tests/model.tests, on every two copies of a four-item list, on 20,000 edits of longer ones, on 20,000 merges around a moved block, and on 10,000 around a block with several disputed items. tests/blame.tests checks the blame on every two copies of a five-item list. tests/choice_model.tests compares the whole result of `settle` with a plain model, for all choices on every two copies of a three-item list, and for random ones on 40,000 longer merges. It also chooses each list for everything, on those merges and on every two copies of a four-item list. tests/by_block_model.tests compares the entries with a plain model, after merging and after random choices, on every two copies of a four-item list and on 20,000 longer merges. test/large.stet runs all three calls on lists of a million items, and slow/importer.sh releases a program that uses the package. The gate leaves that one out, so run it by hand after a change.
