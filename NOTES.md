# Notes

## Open questions
- Does closing up also apply to a disputed item at the very end of their block, where nothing is split off? It's taken to, so a part that doesn't go along with that item is tied to the next survivor instead. `abcdef`, `acfbdew`, `decabf` gives `deacfbw`, with a and b tied to e. Leaving them tied to c would give `dewacfb`.
- May a long chain of circles close at once, as "Where items land" says? That keeps the time to O(n log n), and a block is still split only where a part goes along. But a part there may stay though it could have gone. Only lists that were built for it have reached this.

## Rules that must always hold
Of a plain merge:

1. Every surviving item appears exactly once, and nothing else appears.
2. If only one of us changed anything, we get that person's list, with no conflicts.
3. Items that neither of us moved stay in their original order.
4. If we sent an item to two different places, we're told, and shown both places.
5. Nobody is said to have moved more items than it takes to explain their list.
6. A block that I moved or added together stays together and in order, apart from what may get inside it (below). A block of theirs loses an item that was sent to two places, and closes up around it. It's split there only if the part beside that item goes along with it, because we have both of that part's neighbors in one block.
7. An item that only I moved ends up between the neighbors that I gave it, or I'm told. Those are the nearest surviving items that I didn't move or add.
8. The items that I moved or added are in my order, among themselves and among the unmoved items, apart from any that went along with both their neighbors. An item that was sent to two places counts as ours.
9. If we made the same changes, we get that list, with no conflicts.
10. We're told of no conflict that didn't happen, and of no item twice.
11. A merge of lists with no repeats always gives an answer.
12. What I put between two items goes with them when the other side moves them together, even if both of us have part of that block in the same place. The exceptions are blocks that were each sent inside the other, and a block that's split at a disputed item.

Of a merge with choices:

13. A choice moves, restores or removes only its own item. Every other survivor appears exactly once, in the plain merge's order, and no choices give just the plain merge's result.
14. An item that's placed afresh appears once, between the same unmoved items as in the list that I chose, unless it went along with both its neighbors.
15. We're still told of every conflict that we haven't settled, and of none that's gone.
16. Two items that go back are in the base's order, and two that are placed afresh from one list are in its order, unless one went along with both its neighbors. An item goes back if its chosen list has it, and didn't move or add it.
17. If I choose the same list for every conflict and every move, those items and the unmoved ones come in that list's order, apart from any that went along with both its neighbors.
18. If I choose one list for every conflict, move and addition, I get that list, less any items that were dropped with no conflict.

Of the conflicts by block, after merging or settling:

19. Every item with a conflict is in exactly one entry, which has that conflict's kind, and no other item is in any.
20. An entry's place for a side has just the entry's items between its two neighbors, in the entry's order.

## Other rules
Who moved what:
- If a list has several equally short explanations, as a swap of two neighbors does, the one that's chosen blames the most items that the other side dropped, or moved by any of its own shortest explanations. If that leaves a choice, it keeps the items that are latest in the side's list, comparing from the end.
- Conflicts are judged by the two explanations that were chosen. Other pairs aren't tried.

One place or two:
- Both sides have an item in the same place if it's between the same two unmoved items, and on the same side of everything else that both have there. What only one side put next to it makes no difference.
- But if one side put it between two neighbors that the other side has in one block, its place goes with those two. It has one place if the other side has it between them as well, whichever of them comes first, and on the same side of everything else that both have between them. That's so even if their block was sent inside another.
- If blocks were sent inside each other in a circle, an item in one of them has one place only if that's so from both sides.
- An item that was sent to two places goes where our side put it.
- An item that one side dropped and the other moved is left out, and reported with its proposed place, so that the caller can put it back.
- An item that only one side added is never a conflict.
- Conflicts come in the base's order, followed by those over added items, in our order.

Where items land:
- An item follows its new neighbors only if the other side has both of them in one block. Otherwise it stays where it was put. If it's a moved item, and is then no longer between its neighbors, it's reported.
- An item that goes along with its neighbors lands just after whichever of them comes first. If two land after the same one, the one that's later in its own list goes first.
- A moved item that goes along with two neighbors that its side didn't move or add isn't `crossed`, unless the other side also reversed those two, which takes each of them across it. One that goes along with a disputed item is `crossed` if that takes it from between the neighbors of rule 7.
- An item that has one place inside a moved block keeps its place in each side's block. What the other side put after it lands just after it. What that side put before it lands just after the first neighbor, behind any other block that lands there.
- Their block isn't split between such an item's neighbors if that would part it from either of them, or if their block was itself sent inside another. It closes up there instead.
- If two blocks were each sent inside the other, theirs stays where it was put and carries ours, and the moves that this breaks are reported as `crossed`. Likewise, part of their block doesn't go along with a disputed item that it carries, and so the block closes up around that item.
- In a longer circle, it's the last of their blocks or parts that stays. So a block that closes up can make a new circle, and close another. If that's still going on after four rounds, the new circle's whole tangle closes at once: no part of a block there goes along with another block there. A block leads to any that it, or a part of it, was sent inside, and a tangle is blocks that all lead to each other.
- What may get inside a block is what the other side put between two of its items, or beside an item that both sides sent to the same place. So may whatever goes along with those, or is inside their block there, which may be an item of the block's own side. Pushing such an item out would part it from its own neighbors.
- Different items that are sent to the same place don't conflict. A side's go first if they're tied more tightly to the item before that place, or the other side's to the item after it. A tie is tightest to an item that was moved or added along with them, and there's none to an item that has gone elsewhere. The order isn't chosen to avoid a conflict.
- If the ties favor neither side's items, it goes by those of them that both copies have, leaving aside any that only went along with them. A disputed item counts as ours. If each side has some, and both copies have all of theirs before all of ours, theirs go first. Otherwise ours do. Blocks stay whole.
- If an item's new neighbor was dropped, it's tied to the next surviving item along. So is an item of theirs whose neighbor was sent to two places, unless it goes along with that one (rule 6).

Choices:
- A choice may name any item that either side moved or added, disputed or not. An addition with no choice never moves, and an undisputed one is never reported.
- If one side didn't move, add or drop an item, choosing the base for it means choosing that side.
- If the chosen list lacks the item, it's left out. If the chosen side moved or added it, and the plain merge has it, it stays put, unless the choice is theirs for a `two_places`. Otherwise it's placed afresh, even if a side dropped it.
- An item that would stay put has a span in its chosen list, from the nearest earlier survivor that its side didn't move or add to the nearest such later one, with both included. Where there's none, it runs to that end of the list. If the rule above takes any item of the span out of the plain merge's order, this item is placed afresh too. One that's taken out only for this reason doesn't count in another's span, and nor does one that the plain merge had left out already.
- All that's to be left out or placed afresh is taken out first. The unmoved items cut what remains into stretches, and the chosen list alike. An item's home is the stretch where the chosen list has it, and its neighbors are the nearest remaining items on either side of it there. The first of these that fits gives its spot:
  1. If it has two neighbors, neither is an unmoved item, and both are now in one stretch that isn't its home, it goes just after whichever now comes first.
  2. Just after the nearest earlier item of the chosen list that's inside its home, both in that list and in what remains.
  3. Just before the nearest such later item.
  4. At the end of its home.
- Items have the same spot whenever they go between the same two remaining items, whichever of those rules led there.
- Of two items that are placed afresh, one must precede the other if it's earlier in a list that's chosen for both, or if both go back and it's earlier in the base.
- Once the spots are found, an item takes the earlier spot of any that it must precede, until none changes. The items that go along with their neighbors take no part in that.
- At one spot, every item comes after those there that must precede it. Where that leaves a choice of which is next, ours goes first, then theirs, then the base's.
- A `two_places` is reported until it has its own choice, even if another choice has given it the chosen order. Only `crossed` is judged again.

Conflicts by block:
- A conflict's mover is our side for a `two_places`, even of an item that both sides added, and otherwise the side that moved its item.
- Conflicts of one kind with the same mover make one entry if their items come one after another in the mover's list, and either come one after another in the same order in the other side's list, or that side dropped them. Any other item between them in either list parts them, even one that doesn't survive.
- A side's place has the `index` and `after` of the entry's first item, and the `before` of its last. It's none if that side dropped them.
- Entries come in the order of their earliest conflicts in the result.
