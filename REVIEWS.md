# Reviews

## 2027-01-07, at 1239e36
**No bug found.**

### What was tried
A separate program imported the package, and its answers were compared with checks written from SPEC.md, README.md and NOTES.md.
- `merge`, on 540,000 random pairs of edited lists of up to 20 items, and on every two orders of a six-item list. Between them, these checked the blame when explanations tie, going along with neighbors, copies that agree on all that they share, and swapping the copies.
- `settle`, against a new model, on 271,000 shuffled lists of choices: random ones, and one list for an entry, for every conflict, or for everything.
- `conflicts_by_block`, against a new model, on 531,000 of those results. The ticket's cases and README.md's limits give their stated answers.
- Empty lists, repeats, bad choices and a hand-built `Merge`. Items that are empty or look-alike text, optionals, tuples, lists, records, or Ints that differ only in their high bits.
- A million items, in six shapes, some with many ties. No call took 2 s, and four times the items took about four to ten times as long.

### For the owner to decide
These follow the written rules, but could hurt a user. The worst come first. Each letter is an item, and the lists are the base, ours and theirs.

1. **A block that we each dragged to a different place may not be reported.** `abcdefghijkl`, `aefbcdghijkl`, `aefghijkbcdl` gives their list, with no conflict. We dragged three items past two, so the fewest moves say that we moved e and f. README.md's limit on equally short explanations is a rarer case of the same loss: `abcdefg`, `abecfdg`, `acbedfg` gives `acbefdg`, with no conflict.
2. **Settling an entry can leave an addition where nobody put it, with no warning.** `abcdefghij`, `adefbcghij`, `adefghibxcj` gives one entry, `bc`. Theirs for b and c gives `adefxghibcj`, with no conflict: their x stays at our rejected place. A choice for x fails with `nothing_to_settle`, so no choices give their list. Undoing a move does it too: `abcdefg`, `axbcdefg`, `cdefgab`, with ours for a and b, gives `abcdefgx`. README.md's limit says that an addition stays behind, but its example leaves it in the stretch where its own side put it.
3. **Choosing the mover for a `crossed` entry can end the report and change nothing.** In the ticket's case 4, `abcdefghij`, `adefbcghij`, `abcdeghifj`, our place for `bc` is shown as after f. Ours for b and c gives `adebcghifj`, with no conflict. That place also takes ours for f, which has no conflict to show.
4. **An undone move can land far from its place in the base.** `abcdefg`, `abcxdyefg`, `edcabgf`, with the base for c, d, e and g, gives `ydxabcefg`, with no conflict. An earlier ticket accepted this.
5. **An entry's places can mislead.** `abcdefghijkl`, `adefbcghijkl`, `adbefghijkcl` shows their `bc` as between d and l, though seven items part b from c. `ab`, `axyb`, `ayxb` shows the same place twice. Even a single item can have the same neighbors twice: `abcd`, `dbac`, `cdba` reports b as `two_places`, after d and before a on both sides, and gives `dbca`.
6. **A plain merge can part an addition from both its neighbors, with no warning.** `abcdefgh`, `axbcdefgh`, `cdeafghb` gives `xcdeafghb`.
7. **Which organizer is "ours" can decide whether there's a conflict.** `abcde`, `dcabe`, `ecdba` has e `crossed`, and swapped it has none. An earlier ticket accepted this.
8. **Two rules in NOTES.md disagree.** `abcdefghijk`, `adefbcghijk`, `adefghibkcj` gives `adefbkcghij`, with b and c `two_places`, and k `crossed`. Rule 7 asks for that, since k is no longer between i and j. But "A moved item that goes along isn't `crossed`" excepts only reversed neighbors, and k went along with b and c, unreversed. The report looks right, and that sentence too wide.
