# Notes
There are no open questions about the spec. README.md defines the words that are used here.

## Rules that must always hold
Of a plain merge:

1. Every surviving item appears exactly once, and nothing else appears.
2. If only one of us changed anything, or we made the same changes, we get that list, with no conflicts.
3. Items that neither of us moved stay in their original order.
4. If we sent an item to two different places, we're told, and shown both places.
5. Nobody is said to have moved more items than it takes to explain their list.
6. A block that I moved or added together stays together and in order, apart from what may get inside it (below). A block of theirs loses an item that was sent to two places, and closes up around it. It's split there only if the part beside that item goes along with it, because we have both of that part's neighbors in one block.
7. An item that only I moved ends up between the neighbors that I gave it, or I'm told. Those are the nearest surviving items that I didn't move or add.
8. The items that I moved or added are in my order, among themselves and among the unmoved items, apart from any that went along with both their neighbors. An item that was sent to two places counts as ours.
9. We're told of no conflict that didn't happen, and of no item twice.
10. A merge of lists with no repeats always gives an answer.
11. What I put between two items goes with them when the other side moves them together, even if both of us have part of that block in the same place. The exceptions are blocks that were each sent inside the other, and a block that's split at a disputed item.

Of a merge with choices:

12. A choice moves, restores or removes only its own item. Every other survivor appears exactly once, in the plain merge's order, and no choices give just the plain merge's result.
13. An item that's placed afresh appears once, between the same unmoved items as in the list that I chose, unless it went along with both its neighbors.
14. We're still told of every conflict that we haven't settled, and of none that's gone.
15. Two items that go back are in the base's order, and two that are placed afresh from one list are in its order, unless one went along with both its neighbors. An item goes back if its chosen list has it, and didn't move or add it.
16. If I choose the same list for every conflict and every move, those items and the unmoved ones come in that list's order, apart from any that went along with both its neighbors.
17. If I choose one list for every conflict, move and addition, I get that list, less any items that were dropped with no conflict.

Of the conflicts by block, after merging or settling:

18. Every item with a conflict is in exactly one entry, which has that conflict's kind, and no other item is in any.
19. An entry's place for a side has just the entry's items between its two neighbors, in the entry's order.

## Other rules
What's reported:
- **Blame.** If a list has several equally short explanations, as a swap of two neighbors does, the one that's chosen blames the most items that the other side dropped, or moved by any of its own shortest explanations. If that leaves a choice, it keeps the items that are latest in the side's list, comparing from the end.
- **The order of conflicts.** They come in the base's order, followed by those over added items, in our order.
- **Several repeats.** A `Duplicate` names the first list that has a repeat, of the base, ours and theirs, and the item whose second appearance there is earliest.

Where items land:
- **Going along.** An item goes along with its neighbors only if the other side has both in one block, and otherwise stays where it was put. If a neighbor was dropped, the next survivor counts instead. The item lands just after whichever of the two comes first. If two land after the same one, the one that's later in its own list goes first.
- **An item that both sides put in one place inside a moved block** keeps its place in each side's block. What the other side put after it lands just after it. What that side put before it lands just after the first neighbor, behind any other block that lands there.
- **Closing up.** Where their block closes up around a disputed item, even at the block's very end, what was beside that item is tied to the next survivor instead. So `abcdef`, `acfbdew`, `decabf` gives `deacfbw`, with a and b tied to e. The block also closes up between the neighbors of an item that both sides put in one place inside it, if a split would part that item from either of them, or if the block was itself sent inside another.
- **Circles.** If blocks or parts were sent inside each other in a circle, the last of theirs stays where it was put, and carries the rest, and any move that this breaks is `crossed`. So a part doesn't go along with a disputed item that it carries, and its block closes up there, which can make a new circle and close another. If that's still going on after four rounds, the new circle's whole tangle closes at once: no part of a block there goes along with another block there. A block leads to any that it, or a part of it, was sent inside, and a tangle is blocks that all lead to each other.
- **What may get inside a block** is what the other side put between two of its items, or beside an item that both sides sent to the same place. So may whatever goes along with those, or is inside their block there, which may be an item of the block's own side. Pushing such an item out would part it from its own neighbors.
- **Different items that are sent to one place** don't conflict. A side's go first if they're tied more tightly to the item before that place, or the other side's to the item after it. A tie is tightest to an item that was moved or added along with them, and there's none to an item that has gone elsewhere. If the ties favor neither, it goes by the items there that both copies have, leaving aside any that only went along, and counting a disputed one as ours. If each side has some, and both copies have all of theirs before all of ours, theirs go first. Otherwise ours do.

Where an item is placed afresh:
- **Its span** runs to the end of its list, on a side where there's no survivor to stop it. An item that the plain merge had left out already doesn't count as taken out of a span.
- **Its spot.** All that's to be left out or placed afresh is taken out first. The unmoved items cut what remains into stretches, and the chosen list alike. An item's home is the stretch where the chosen list has it, and its neighbors are the nearest remaining items on either side of it in that list. The first of these that fits gives its spot, and all that go between the same two remaining items have the same one:
  1. If it has two neighbors, neither is an unmoved item, and both are now in one stretch that isn't its home, it goes along, just after whichever now comes first.
  2. Just after the nearest earlier item of the chosen list that's inside its home, both in that list and in what remains.
  3. Just before the nearest such later item.
  4. At the end of its home.
- **Its turn.** One such item must precede another if it's earlier in a list that's chosen for both, or if both go back and it's earlier in the base. An item takes the earlier spot of any that it must precede, until none changes, and the items that go along take no part in that. At one spot, every item comes after those there that must precede it. Where that leaves a choice of which is next, ours goes first, then theirs, then the base's.
