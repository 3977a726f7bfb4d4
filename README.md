# reorder
Two people each take a copy of a list, such as an agenda or a playlist, and rearrange it, adding and dropping a few items as well. This Stet package merges their copies into one order. It works out who moved what, keeps items that moved together in one block, and reports the moves that contradict each other, so that you can settle them.

## Merging two copies and settling a conflict
Add the package to your project with `stet add PATH/TO/THIS/FOLDER local/reorder`. The first build of a program that imports it can take minutes, and later ones are quick.

Give `merge` the original list, which is called the base, and the two copies, which are called ours and theirs. No list may have the same item twice. To settle a conflict, give `settle` the same three lists, and say which of them is right about the item.

```stet
import local/reorder

fn main() {
  base = ["welcome", "budget", "hiring", "roadmap", "lunch"]
  ours = ["welcome", "hiring", "roadmap", "budget", "lunch"]
  theirs = ["welcome", "hiring", "roadmap", "lunch", "budget", "drinks"]

  merged = reorder.merge(base, ours, theirs)
  Console.print("Merged: {merged.order.join(", ")}")
  for conflict in merged.conflicts {
    Console.print("Conflict: {conflict.item} ({conflict.kind.name})")
    if conflict.ours is some(place) { Console.print("  We have it at index {place.index}.") }
    if conflict.theirs is some(place) { Console.print("  They have it at index {place.index}.") }
  }

  settled = reorder.settle(base, ours, theirs, [reorder.Choice { item: "budget", list: :theirs }])
  Console.print("Settled: {settled.order.join(", ")}")
  Console.print("Conflicts left: {settled.conflicts.size}")
}
```
```
Merged: welcome, hiring, roadmap, budget, lunch, drinks
Conflict: budget (two_places)
  We have it at index 3.
  They have it at index 4.
Settled: welcome, hiring, roadmap, lunch, budget, drinks
Conflicts left: 0
```
Both sides moved the budget, so the merge puts it at our place and reports it. The choice then sends it to theirs. This program is demo/first.stet, and demo/main.stet is a longer one.

## What a merge promises
These four promises are proved, for lists of Ints or Texts:

1. Every item that neither side dropped appears exactly once, and nothing else appears.
2. If only one side changed anything, the result is that side's list.
3. Items that neither side moved keep their relative order.
4. An item that the two sides sent to different places is always reported, with both places.

The package sees only the lists, so *moved* means the fewest moves that explain a copy, which may not be what a person dragged. [Limits](#limits) shows where that can surprise you, and [One place or two](#one-place-or-two) says when two places count as different.

It's also proved that a choice moves, restores or removes only its own item. The exact order of items that are sent to one place, and the time that a call takes, are only tested. [What's proved](#whats-proved) and [What's only tested](#whats-only-tested) have the full lists.

## What `merge` returns
`merge(base, ours, theirs)` takes items of any type that can be copied and be a Map's key. It compares whole items, so if their contents get edited too, merge their ids. It fails with `Duplicate` if a list has the same item twice. Like the other two calls, it takes O(n log n) time, which is a few seconds for a million items.

| The result's field | What it has |
|-|-|
| `order` | This is the merged list. |
| `our_moves`, `their_moves` | These are the items that each side moved. Additions aren't moves. |
| `conflicts` | There's at most one for each item. Each has the `item`, its `kind`, and its place in `ours` and in `theirs`. A place has the item's `index` in that list, and the items that it comes just `after` and just `before`. It's none if that side dropped the item. |

| A conflict's kind | What happened | What `order` has |
|-|-|-|
| `two_places` | Both sides moved or added the item, to different places. | It has the item at our place. |
| `moved_and_dropped` | One side moved the item, and the other dropped it. | It leaves the item out. |
| `crossed` | One side moved the item between two others, and the other side's moves took one of those across it. | It has the item where its side put it, or between those two if they moved together and were reversed. |

If one side puts an item between two others, and the other side moves those two together, the item *goes along* with them.

## What `settle` does
`settle(base, ours, theirs, choices)` returns what `merge` does, with your choices followed. A choice names an `item`, and the `list` that's right about it, which is `:ours`, `:theirs` or `:base`. The item follows that list, or is left out if that list lacks it, and it's no longer reported. [How a choice is followed](#how-a-choice-is-followed) has the details. Each call starts again from the three lists, so pass all the choices that you've made so far, in any order.

You can choose for any item that either side moved or added, whether or not it has a conflict, so a choice can also undo a move or an addition. If you choose one list for all of those items, you get that list, less any items that were dropped with no conflict.

The call fails with `BadChoice` at the first choice that names any other item, or the same item as an earlier choice. The failure has that choice's `index`, and its `fault`, which is `nothing_to_settle` or `repeated`. A `Duplicate` is reported ahead of that.

## Showing conflicts by block
When several items were dragged together, each has its own conflict. `conflicts_by_block(merged)` takes what `merge` or `settle` returned, and gives one *entry* for each such block instead. This is demo/by_block.stet:

```stet
import local/reorder

fn describe(place: reorder.Place<Str>?) -> Text {
  found = place else return "dropped"
  "between {found.after else "the start"} and {found.before else "the end"}"
}

fn main() {
  base = ["welcome", "budget", "hiring", "legal", "demo", "lunch", "poll", "roadmap", "wrap-up"]
  ours = ["welcome", "demo", "lunch", "poll", "roadmap", "budget", "hiring", "legal", "wrap-up"]
  theirs = ["welcome", "demo", "lunch", "poll", "roadmap", "wrap-up", "budget", "hiring", "legal"]

  merged = reorder.merge(base, ours, theirs)
  for entry in reorder.conflicts_by_block(merged) {
    Console.print("{entry.items.join(", ")}: {entry.kind.name}")
    Console.print("  ours: {describe(entry.ours)}")
    Console.print("  theirs: {describe(entry.theirs)}")
  }
}
```
```
budget, hiring, legal: two_places
  ours: between roadmap and wrap-up
  theirs: between wrap-up and the end
```

An entry is a `BlockConflict`, which has the `items`, the `kind` of their conflicts, and their place in `ours` and in `theirs`. A choice still names one item, so to settle an entry, give a choice for each of its `items`.

## Limits
In these examples, each letter is an item.

A merge can surprise you in these ways:
- Dragging three items past two counts as moving the two, so a dispute over the three may not be reported. With the base `abcdefghijkl`, ours `aefbcdghijkl` and theirs `aefghijkbcdl`, both sides dragged `bcd`, but we're said to have moved e and f. So the merge is their list, with no conflict.
- Conflicts are judged by the moves that the result names, so one that only another equally short explanation would show isn't reported. With the base `abcdefg`, ours `abecfdg` and theirs `acbedfg`, both sides may have moved d, to different places, but they're said to have moved e past it, so the merge is `acbefdg`, with no conflict.
- An addition can be parted from its neighbors, or land between reversed ones, with no conflict. If we add budget-qa just after budget, and they move budget later in the day, budget-qa stays behind. With the base `abcdefgh`, ours `axbcdefgh` and theirs `cdeafghb`, the merge is `xcdeafghb`, with x beside neither a nor b. With the base `abcdefghij`, ours `abxcdefghij` and theirs `efghijcdab`, it's `efghijcxdab`, with x after c and before b.
- Where both sides send items to one place, and their ties to its neighbors favor neither, theirs go first if both copies have all of theirs before all of ours. In other cases, a merge can reverse a pair that all three lists agree on, with no conflict. With the base `abcdefghijk`, ours `abcdekfghij` and theirs `bcdeaghifjk`, a is tied to g and k isn't, so the merge is `bcdekaghifj`, with k before a.
- Swapping the copies can change whether a move is `crossed`. With the base `abcde`, ours `dcabe` and theirs `ecdba`, the merge is `dceba` and e is `crossed`, but swapped it's `edcba`, with no conflict.
- Merging the same copy in again, against the old base, can change the result. The base `abc`, ours `bac` and theirs `cab` give `bca`, and then `abc`, `bca` and `cab` give `cba`.
- If blocks were sent inside each other in a long chain of circles, they all close up at once to keep the merge fast, so part of one may stay behind though it could have gone along with an item that was sent to two places.

A choice can surprise you in these ways:
- Choosing the side that already has its way ends the report, and may change nothing. To get the place that's shown, choose that list for the neighbors that moved too. With the base `abcdefghij`, ours `adefbcghij` and theirs `abcdeghifj`, the merge is `adebcghifj`, with b and c `crossed`. Ours for b and c gives the same order, and ours for b, c and f gives `adefbcghij`. With the base `abcdefgh`, ours `fgbaecdh` and theirs `efgabh`, b has two places, and either side's choice for it leaves the merge as `fgabeh`. Ours for a and b gives `fgbaeh`.
- A choice moves only its own item. An addition with no choice never moves, and an undisputed one is never reported, so it can be left where nobody put it. With the base `abcdefghij`, ours `adefbcghij` and theirs `adefghibxcj`, theirs for b and c gives `adefxghibcj`, with x at the place that you rejected. To bring x along, choose theirs for it too, which gives `adefghibxcj`.
- An item goes along with two additions beside it even when its move is undone. With the base `abcdefg`, ours `abcxdyefg` and theirs `edcabgf`, the base for c, d, e and g gives `ydxabcefg`, where d is still between x and y.

## The fine points
You don't need these to use the package. NOTES.md has the remaining rules, such as just where an item lands.

### Words
- A *survivor* is an item that neither side dropped. It's *unmoved* if neither side moved or added it, and *disputed* if it's reported as `two_places`.
- A *block* is a run of survivors that one side moved or added, next to each other in its list. It may be a single item. Its *neighbors* are the survivors just before and after it there.
- A disputed item counts as part of our block, and their block *closes up* around it. But theirs is *split* there if a *part* of it went along with that item: they put the part between that item and another, we have those two in one block, and it ends up between them.
- Blocks make a *circle* if each was sent inside the next, and the last inside the first.

### One place or two
An item that both sides moved or added has one place in either of these cases, and otherwise it's disputed. What only one side put next to it makes no difference.
- It's *agreed* if both sides have it between the same unmoved items, and on the same side of all else that both have there. If one side put it between two items that the other moved together, the other must have it between those too.
- It's *nested* if one side put it between two items that the other moved together, and the other has it between those too, whichever of them comes first, on the same side of all else that both have there. If its block is in a circle, that has to hold from both sides.

### When a move is `crossed`
An item that only one side moved is `crossed` if it survives, but isn't after its left neighbor and before its right one. Here those are the nearest survivors that its side didn't move or add. So an item that goes along with those two is `crossed` only if the other side reversed them, but one of theirs can be `crossed` when it goes along with a disputed item to our place. An item that only one side added is never reported.

### How a choice is followed
- If one side didn't move, add or drop the item, choosing the base means choosing that side.
- If the chosen list lacks the item, it's left out.
- If the chosen side moved or added it, and the merge has it, it *stays put*, unless the choice is theirs for a `two_places`, or another choice takes an item of its *span* out of the merge's order. The span runs between the nearest survivors on either side of it in the chosen list that its side didn't move or add, and includes both. An item that's taken out only for its own span doesn't count.
- Otherwise it's *placed afresh*, even if a side dropped it. It goes between the same unmoved items as in the chosen list, unless it goes along with both its neighbors.

An item *goes back* if its chosen list has it, and didn't move or add it. Items that go back come in the base's order, and those that are placed afresh from one list come in its order. If you choose one list for every conflict and every move, those items and the unmoved ones come in that list's order. None of that covers an item that went along with both its neighbors.

The moves are the plain merge's, and an item with a choice isn't reported. The other conflicts remain, except that `crossed` is judged again on the settled order. So a move that's back between its neighbors is no longer reported, and one that a choice has crossed is. A `two_places` is reported until it has its own choice, even if another choice has given it the chosen order, since it's still a disagreement that nobody has ruled on. With the base `ab`, ours `axyb` and theirs `ayxb`, where each letter is an item, theirs for x gives `ayxb`, with y still `two_places`.

A choice overrides these rules of a merge, which have their numbers from NOTES.md:

| The rule | What a choice can do |
|-|-|
| Just the items that neither side dropped appear (1). | Bring back an item that a side dropped, or remove one that a side added. |
| If only one side changed anything, or both made the same changes, you get that list (2). | Undo one of its moves or additions. |
| An item that was sent to two places goes to ours, and every conflict is reported (4, 7). | Send its item elsewhere, and end the report of it, even if it isn't between its neighbors. |
| A block stays together, and a side's items keep that side's order (6, 8). | Take its item out of a block or out of that order, or put it inside a block. |
| An item goes along with two neighbors that moved together (11). | Move the item without them, or one of them without the item. |

### How conflicts make an entry
A conflict's *mover* is our side for a `two_places`, even of an item that both sides added, and otherwise the side that moved its item. Conflicts of one kind with the same mover make one entry if their items come one after another in the mover's list, and the other side either has them one after another in the same order, or dropped them. Any other item between them parts them, even one that doesn't survive.

An entry's items are in the mover's order. Its place for a side has the `index` and `after` of the first item in that side's list, and the `before` of the last, or is none if that side dropped them. Entries come in the order of their earliest conflicts in `conflicts`.

## What's proved
The claims are on `merge`, `settle` and `conflicts_by_block` in reorder.stet, and rules.stet, choice_rules.stet and by_block_rules.stet define their terms. They're proved for items that are Ints or Texts. *Moved* always means as `our_moves` and `their_moves` say.

This is proved of `merge`:
- A merge always ends, and doesn't panic. It fails if a list has a repeated item, and never otherwise.
- Every surviving item appears exactly once, and nothing else appears.
- If only one side changed anything, or the two copies are equal, the result is that list, with no conflicts.
- Each side's moves explain its list, and no fewer would.
- Items that neither side moved keep their relative order.
- The items that a side moved or added keep that side's order, among themselves and the unmoved items. The exception is a block, or a part of a split one, that went along with its neighbors: the other side has both in one block, and it ends up between them.
- A block ends up between its two neighbors, if the other side has them in one block. That isn't proved where a block of theirs is split, or for a part that has a disputed neighbor. Nor is it where the other side's block was itself sent inside another, or either neighbor is in a part that went along.
- A block stays together and in order, except where it's split. All that can get inside it is what the other side put between two of its items, or in a block with one of them, and what goes along with those. What gets in just before an item that both sides put inside a moved block is only tested.
- Just these items are reported, each once: as `two_places`, one that both sides moved or added and that's neither agreed nor nested; as `moved_and_dropped`, one that one side moved and the other dropped; and as `crossed`, one that meets [the rule for that](#when-a-move-is-crossed).
- Each conflict shows where its item really is in both lists.

This is proved of `settle`:
- It always ends, and doesn't panic. It fails with `Duplicate` if a list has a repeated item. Otherwise it fails just if there's a bad choice, and gives the first one's fault and index.
- No choices give just the plain merge's result, and the moves are always the plain merge's.
- No item appears twice. One with a choice appears just if the chosen list has it, and any other just if the plain merge has it.
- The items that have no choice, or that stay put, are in the plain merge's order.
- An item that's placed afresh ends up between the same unmoved items as in the chosen list, unless it goes along with its neighbors. Here those are the nearest items on either side of it in that list that the plain merge has and no choice takes out. It goes along, and ends up between them, just if both were moved or added, and both are now in one other stretch between unmoved items.
- Two items that go back are in the base's order, and two that are placed afresh from one list are in its order, unless one goes along with its two neighbors, as above.
- Choosing one list for every conflict, move and addition gives that list, less any items that were dropped with no conflict.
- An item with a choice isn't reported. Any other is reported as `two_places` or `moved_and_dropped` just if the plain merge reports it so, and as `crossed` just if it meets the rule for `crossed` in the settled order. None is reported twice, and each conflict shows where its item really is in both lists.

This is proved of `conflicts_by_block`, given what `merge` or `settle` returned:
- It always ends, and doesn't panic. That's so even for a `Merge` that you built yourself.
- Every item with a conflict is in exactly one entry, once, and that entry has the conflict's kind. No other item is in any, and no entry is empty.
- An entry's items have one mover, and come one after another in the mover's list. Two conflicts of one kind and one mover whose items are next to each other there are in the same entry, if the other side has them next to each other in that order too, or has neither.
- An entry's place for a side has just the entry's items between its two neighbors, in the entry's order, starting at its index. It's none just if that list has none of them.
- Entries come in the order of their earliest conflicts.

The proofs assume what Stet's own libraries claim, and that memory doesn't run out. They don't cover hashing or comparing your own type of item. Some indexes are still checked at run time, and your release's report lists them, though they're proved never to fail.

## What's only tested
These are tested, and not proved:
- Which items are blamed when several explanations are equally short.
- That an item goes along with a block that was itself sent inside another, or with a disputed item, and just where between its neighbors it lands.
- What gets in just before an item that both sides put inside a moved block.
- How our items and theirs are ordered when they're sent between the same two unmoved items, beyond the rules above. That includes theirs going first when both copies have them first.
- Just where an item that's placed afresh lands, between those unmoved items or neighbors, and the order of those that get one spot, beyond the rules above.
- That choosing one list for every conflict and every move puts those items and the unmoved ones in that list's order, apart from any that went along with both its neighbors.
- That the order of the choices doesn't matter.
- The order of the conflicts and of the moves, and the indexes in a `Duplicate`.
- Items of other types, and the time that each call takes.

tests/rules.tests checks the rules, and compares the whole order with the plain model in tests/model.tests, on every two copies of a four-item list, on 20,000 edits of longer ones, on 20,000 merges around a moved block, and on 10,000 around a block with several disputed items. tests/blame.tests checks the blame on every two copies of a five-item list. tests/choice_model.tests compares the whole result of `settle` with a plain model, for all choices on every two copies of a three-item list, and for random ones on 40,000 longer merges. It also chooses each list for everything, on those merges and on every two copies of a four-item list. tests/by_block_model.tests compares the entries with a plain model, after merging and after random choices, on every two copies of a four-item list and on 20,000 longer merges.

## Finding your way in the code
reorder.stet has the three calls. They number the items (numbering.stet), and work on the numbers from there.
- A merge follows `decide` in outcome.stet. It finds each side's moves (changes.stet), and the nested and agreed items (nesting.stet, agreement.stet). Then weave.stet builds the order, and conflicts.stet finds what it couldn't honor.
- To build the order, splitting.stet decides where their blocks are split, arrangement.stet works out what carries what, and slots.stet gives each item a key to sort by. They work on *pieces*, which are what's left of a block when it's cut at its agreed and nested items.
- Settling starts in choices.stet and ends in settling.stet, and entries.stet groups the conflicts by block.
- The lemmas are in proofs/.

The tests are in several places, because Stet treats those differently:
- A .tests file beside a module tests that module, and can see its private names.
- tests/ has the tests that see only what a caller sees, along with the plain models.
- test/ is where `stet test --scripts` looks for programs to build and run. test/large.stet runs all three calls on lists of a million items.
- slow/importer.sh releases a program that uses the package. It's too slow for the gate in .ci/run, so run it by hand after a change.
