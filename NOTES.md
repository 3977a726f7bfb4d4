# Notes

## Open questions
SPEC.md doesn't settle these, so each says what the package does today.

1. **Does an item survive if one side dropped it and the other moved it?** No. It's left out, and reported with its proposed place, so that the caller can put it back.
2. **Where does an item go if it was sent to two places?** Where our side put it. To favor the other side, swap the two copies.
3. **Does an item follow a new neighbor that the other side moved?** Only if both of its neighbors moved together, and then not always (see question 6). Otherwise it stays where it was put. If it's a moved item, and is then no longer between its neighbors, it's reported.
4. **May anything get inside a block that moved together?** Only what the other side put between two of the block's items, or beside an item that both sides sent to the same place, and whatever goes along with those by question 3, which may be an item of the block's own side. Pushing such an item out would part it from its own neighbors.
5. **Was an item "sent to two places" if that depends on how the lists are explained?** Only if the two explanations that were chosen say so, which are the ones in `our_moves` and `their_moves`. Each side's is chosen by itself (see the first of the other rules), and other pairs aren't tried. So a doubtful case can go unreported. With the base `abcdefg`, ours `abecfdg` and theirs `acbedfg`, both sides may have moved d, to different places. But they're said to have moved e past it, so the merge is `acbefdg`, with no conflict.
6. **Should an item follow its neighbors if both sides have part of their block in the same place?** It needn't today. Carrying stops at an item that has the same place on both sides, if that's one of the neighbors or is between them. It stops too where their block is split (rule 6). With the base `abcdefg`, ours `axbcdefgs` and theirs `cdefgasb`, both sides added s at the end, so the merge is `xcdefgasb`. A moved x is reported if it isn't between its neighbors, but an added one isn't. The alternative is `cdefgaxsb`.
7. **Is an item in two places if both sides have it between the same two, and one side moved those?** Yes, since the sides have it among different unmoved items. With the base `abcdefg`, ours `axbcdefg` and theirs `cdefgaxb`, the merge is `cdefgaxb`, and x is reported, with the same neighbors in both places. The alternative is to report nothing.
8. **Should items that were sent to the same place be ordered so as to avoid a conflict?** They aren't, so swapping the two copies can change whether there is one. With the base `abcde`, ours `dcabe` and theirs `ecdba`, the merge is `dceba`, and e is `crossed`. Swapped, it's `edcba`, with no conflict.

## Rules that must always hold
1. Every surviving item appears exactly once, and nothing else appears.
2. If only one of us changed anything, we get that person's list, with no conflicts.
3. Items that neither of us moved stay in their original order.
4. If we sent an item to two different places, we're told, and shown both places.
5. Nobody is said to have moved more items than it takes to explain their list.
6. A block that I moved or added together stays together and in order (but see question 4). A block of theirs loses an item that was sent to two places, and closes up around it. It's split there only if the part beside that item goes along with it, because we have both of that part's neighbors in one block.
7. An item that only I moved ends up between the neighbors that I gave it, or I'm told. Those are the nearest surviving items that I didn't move or add.
8. The items that I moved or added are in my order, among themselves and among the unmoved items, apart from any that went along with both their neighbors (question 3). An item that was sent to two places counts as ours.
9. If we made the same changes, we get that list, with no conflicts.
10. We're told of no conflict that didn't happen (but see question 7), and of no item twice.
11. A merge of lists with no repeats always gives an answer.

## Other rules
- If a list has several equally short explanations, as a swap of two neighbors does, the one that's chosen blames the most items that the other side dropped, or moved by any of its own shortest explanations. If that leaves a choice, it keeps the items that are latest in the side's list, comparing from the end. This brings out many doubtful conflicts, but not all (question 5).
- Both sides have an item in the same place if it's between the same two unmoved items, and on the same side of everything else that both have there. What only one side put next to it makes no difference. But if one side put it between two items that the other moved together, its place goes with those two, so the other side has to have it between them as well.
- Different items that are sent to the same place don't conflict. Ours go first, unless theirs are tied more tightly to the item before that place, or ours to the item after it. A tie is tightest to an item that was moved or added along with them, and there's none to an item that has gone elsewhere.
- An item that goes along with its neighbors lands just after whichever of them comes first. If two land after the same one, the one that's later in its own list goes first.
- If an item's new neighbor was dropped, it's tied to the next surviving item along. So is an item of theirs whose neighbor was sent to two places, unless it goes along with that one (rule 6).
- An item that only one side added is never a conflict.
- If two blocks were each sent inside the other, theirs stays where it was put and carries ours, and the moves that this breaks are reported as `crossed`.
- Conflicts come in the base's order, followed by those over added items, in our order.
