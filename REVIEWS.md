# Reviews

## 2027-01-07, at 1239e36
**No bug found.**

### What was tried
A separate program imported the package, and its answers were compared with checks written from SPEC.md, README.md and NOTES.md.
- `merge`, on 540,000 random pairs of edited lists of up to 20 items, and on every two orders of a six-item list. Between them, these checked the blame when explanations tie, going along with neighbors, copies that agree on all that they share, and swapping the copies.
- `settle`, against a new model, on 271,000 shuffled lists of choices: random ones, and one list for an entry, for every conflict, or for everything.
- `conflicts_by_block`, against a new model, on 531,000 of those results. The ticket's cases and README.md's limits give their stated answers.
- Empty lists, repeats, bad choices and a hand-built `Merge`. Items that are empty or look-alike text, optionals, tuples, lists, records, or Ints that differ only in their high bits.
- A million items, in six shapes, some with many ties. No call took 2 s, and four times the items took about four to ten times as long.

### For the owner to decide
These follow the written rules, but could hurt a user. The worst come first. Each letter is an item, and the lists are the base, ours and theirs.

1. **A block that we each dragged to a different place may not be reported.** `abcdefghijkl`, `aefbcdghijkl`, `aefghijkbcdl` gives their list, with no conflict. We dragged three items past two, so the fewest moves say that we moved e and f. README.md's limit on equally short explanations is a rarer case of the same loss: `abcdefg`, `abecfdg`, `acbedfg` gives `acbefdg`, with no conflict.
2. **Settling an entry can leave an addition where nobody put it, with no warning.** `abcdefghij`, `adefbcghij`, `adefghibxcj` gives one entry, `bc`. Theirs for b and c gives `adefxghibcj`, with no conflict: their x stays at our rejected place. A choice for x fails with `nothing_to_settle`, so no choices give their list. Undoing a move does it too: `abcdefg`, `axbcdefg`, `cdefgab`, with ours for a and b, gives `abcdefgx`. README.md's limit says that an addition stays behind, but its example leaves it in the stretch where its own side put it.
3. **Choosing the mover for a `crossed` entry can end the report and change nothing.** In the ticket's case 4, `abcdefghij`, `adefbcghij`, `abcdeghifj`, our place for `bc` is shown as after f. Ours for b and c gives `adebcghifj`, with no conflict. That place also takes ours for f, which has no conflict to show.
4. **An undone move can land far from its place in the base.** `abcdefg`, `abcxdyefg`, `edcabgf`, with the base for c, d, e and g, gives `ydxabcefg`, with no conflict. An earlier ticket accepted this.
5. **An entry's places can mislead.** `abcdefghijkl`, `adefbcghijkl`, `adbefghijkcl` shows their `bc` as between d and l, though seven items part b from c. `ab`, `axyb`, `ayxb` shows the same place twice. Even a single item can have the same neighbors twice: `abcd`, `dbac`, `cdba` reports b as `two_places`, after d and before a on both sides, and gives `dbca`.
6. **A plain merge can part an addition from both its neighbors, with no warning.** `abcdefgh`, `axbcdefgh`, `cdeafghb` gives `xcdeafghb`.
7. **Which organizer is "ours" can decide whether there's a conflict.** `abcde`, `dcabe`, `ecdba` has e `crossed`, and swapped it has none. An earlier ticket accepted this.
8. **Two rules in NOTES.md disagree.** `abcdefghijk`, `adefbcghijk`, `adefghibkcj` gives `adefbkcghij`, with b and c `two_places`, and k `crossed`. Rule 7 asks for that, since k is no longer between i and j. But "A moved item that goes along isn't `crossed`" excepts only reversed neighbors, and k went along with b and c, unreversed. The report looks right, and that sentence too wide.

## 2027-01-07, a second review, at 03d9527
**One bug found.** Each letter is an item, and the lists are the base, ours and theirs.

### Bug: their block is split at a disputed item, though no part of it goes along
They move `abc` to the end. Both sides add x and y: we put them between b and c, and they put one on either side of `bc`. The program rightly reports x and y as `two_places`, and leaves `bc` where they put it. So no part of their block went along with x or y, and rule 6 of NOTES.md says that it closes up: "It's split there only if the part beside that item goes along with it". But a is treated as parted from `bc`:

| What goes wrong | The lists | The right order | What `merge` gives |
|-|-|-|-|
| Our z, added between a and b, is left far from both, and isn't reported. That breaks rule 12. | `abcdefg`, `azbxycdefg`, `defgaxbcy` | `defgazbxyc` | `zdefgabxyc` |
| Our z, added at the very end, lands inside their block, and isn't reported. That breaks rule 6, and SPEC.md's "keeping blocks that moved together intact". | `abcdefg`, `abxycdefgz`, `defgaxbcy` | `defgzabxyc` | `defgazbxyc` |
| Our f, moved between a and b, is left behind, and is reported as `crossed`. By rule 12 it goes along, with no conflict. | `abcdefgh`, `afbxycdegh`, `defghaxbcy` | `deghafbxyc` | `fdeghabxyc` |

- Each gives the right answer if their list ends in `axybc`, which changes only their losing place for y.
- Settling doesn't mend it. In the first row, ours for x and y gives `zdefgabxyc`, and theirs gives `zdefgaxbcy`, both with no conflict.
- The disputed items can be moves: `abcdefghijkl`, `azbghcdefijkl`, `defijklagbch` gives `zdefijklabghc`, and should give `defijklazbghc`.
- Neither of rule 12's exceptions fits. It's `xy` and `bc` that were each sent inside the other, and z is in neither. And rule 6 doesn't allow the split.
- No claim is false. They leave out any block that "may be split", as README.md defines that, whether or not a part of it went along.

### What was tried
A separate program imported the package. The bug was seen there, and again in a test on a clean clone.
- The parts of rules 6 and 12 that aren't proved, checked from their words with no model, on 8 million merges of up to 16 base items. That found the bug, with about 40 hits.
- Every two drags of one to three items, on lists of up to nine, and each drag against a drop of its items. Where the fewest moves count the whole block, sending it to two places always gave one entry.
- 231,000 merges, for what both copies agree on but the result doesn't have, and for merging a result again.
- 100,000 merges, and a settling of each, with one thing changed: each item doubled, an item that both sides dropped, or 5,000 of them side by side in one list. The merges were also given one more addition.
- Settling 77,000 merges one entry at a time, as an organizer would. All ended, within seven rounds.
- 69 of the project's tests as JavaScript and as Wasm, both demos, and an unoptimized build on 200,000 items.
- A million shuffled texts that share their first 200 bytes. No call took 4 s, and the whole program peaked at 3.3 GB.

### For the owner to decide
These follow the written rules, but could hurt a user. They're numbered on from the last review's.

9. **An addition can split a pair that all three lists have together, with no warning.** `abcdefghij`, `abxcdefghij`, `efghijcdab` gives `efghijcxdab`. We put x after b and before c, and it ends up after c and before b.
10. **A run that both copies have can be torn apart.** `abcdefg`, `agbcdef`, `cdefagb` gives `gcdefab`, though both have `agb`. It reports a and g as `crossed`, with g after a and before b on both sides. Choosing each one's mover ends the reports and changes nothing.
11. **Choosing ours for a `two_places` can give their place.** `abcdefgh`, `fgbaecdh`, `efgabh` shows b before a in ours, and after a in theirs. Either choice gives `fgabeh`, with no conflict. This is gap 3, for another kind of conflict.
12. **An order that all three lists agree on can be reversed, with no warning.** `abcdefgh`, `abcdhefg`, `bcdaefgh` gives `bcdhaefg`, with h before a, since ours go first at one place.
13. **Merging the same copy in again can change the result, with no warning.** `abc`, `bac`, `cab` gives `bca`, and then `abc`, `bca`, `cab` gives `cba`.
