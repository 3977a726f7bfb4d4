// Examples of plain merges. Each letter is an item.

import ./helpers { summary }

fn outcome(base: Str, ours: Str, theirs: Str) -> Text {
  summary(merge(base.bytes, ours.bytes, theirs.bytes))
}

// The outcome, which mustn't change if the two copies are swapped.
fn either_way(base: Str, ours: Str, theirs: Str) -> Text {
  text = outcome(base, ours, theirs)
  expect outcome(base, theirs, ours) == text
  text
}

test "it says who moved what" {
  base: List<Text> = ["welcome", "budget", "hiring", "roadmap", "lunch", "questions"]
  ours: List<Text> = ["budget", "hiring", "welcome", "roadmap", "lunch", "questions"]
  theirs: List<Text> = ["welcome", "budget", "hiring", "questions", "roadmap", "lunch", "drinks"]
  merged = merge(base, ours, theirs)
  expect merged.order == ["budget", "hiring", "welcome", "questions", "roadmap", "lunch", "drinks"]
  expect merged.our_moves == ["welcome"]
  expect merged.their_moves == ["questions"]
}

test "a list with a repeated item is refused" {
  expect merge([1, 2], [2, 1], [2, 1, 2]) fails Duplicate { list: :theirs, first: 0, second: 2 }
}

test "of several repeats, it names the first list's, at the earliest second appearance" {
  expect outcome("aba", "aa", "bb") fails Duplicate { list: :base, first: 0, second: 2 }
  expect outcome("ab", "baab", "bb") fails Duplicate { list: :ours, first: 1, second: 2 }
}

test "lists may be empty" {
  expect outcome("", "", "") == ""
  expect outcome("", "ab", "cd") == "abcd"
  expect outcome("abc", "", "cxab") == "x, c moved_and_dropped"
}

test "both sides' additions and drops are applied" {
  expect outcome("abcde", "axbce", "bcdye") == "xbcye"
}

test "a change that both sides made is applied once" {
  expect outcome("abcde", "bcxad", "bcxad") == "bcxad"
}

test "blocks that were sent to the same place don't mix, and ours goes first" {
  expect outcome("abcdefgh", "cdeabfgh", "abcdeghf") == "cdeabghf"
}

test "theirs goes first if both copies have its items before ours" {
  expect either_way("abcdefgh", "abcdhefg", "bcdaefgh") == "bcdahefg"

  // Only one copy has x, which stays inside its block.
  expect either_way("abcdefghijkl", "abcdefklghij", "cdefaxbghijkl") == "cdefaxbklghij"

  // Their n only goes along with our k and l, so it has no say.
  expect either_way("nmabcdefghijkl", "nmabcdeklfghij", "mbcdeafghijknl") == "mbcdeaknlfghij"
}

test "ours still goes first if the copies disagree, only one has an item, or the ties say so" {
  expect outcome("abcdefghij", "abdefcghij", "bcdefaghij") == "bdefcaghij"
  expect outcome("abcdefgh", "abcdhefg", "abcdxefgh") == "abcdhxefg"
  expect outcome("abcdefghijk", "abcdekfghij", "bcdeaghifjk") == "bcdekaghifj"
}

test "an item whose neighbor was dropped is tied to the next one along" {
  expect outcome("abcdef", "bcdaef", "abcf") == "bcaf"
}

test "an item stays beside the neighbor that didn't move" {
  expect outcome("abcde", "abcdex", "eabcd") == "eabcdx"

  // Our y is tied only to c, and their x to both a and c.
  expect outcome("abcdef", "abycdef", "axcdefb") == "axycdefb"
}

test "a block stays whole when both sides moved part of it" {
  expect outcome("abcde", "bcxade", "bcayde") == "bcxayde"
}

test "an item that was sent to two places is reported with both" {
  merged = merge([1, 2, 3, 4, 5], [2, 3, 1, 4, 5], [2, 3, 4, 5, 1])
  expect merged.order == [2, 3, 1, 4, 5]
  expect merged.conflicts == [
    Conflict {
      item: 1,
      kind: :two_places,
      ours: Place { index: 2, after: 3, before: 4 },
      theirs: Place { index: 4, after: 5, before: none },
    },
  ]
}

test "every item of a block that was sent to two places is reported" {
  expect outcome("abcdefgh", "cdeabfgh", "cdefghab") == "cdeabfgh, a two_places, b two_places"
}

test "a block of theirs closes up around an item that was sent to two places" {
  // They moved a, b and c to the end. We sent b elsewhere, and added y at the end.
  expect outcome("abcdefghi", "acdbefghiy", "defghiabc") == "dbefghiyac, b two_places"

  // It still carries what we put inside it.
  expect outcome("abcdefghi", "aycdbefghi", "defghiabc") == "dbefghiayc, b two_places"

  // And it still goes along with its own neighbors.
  expect outcome("abcdefg", "cdetfgab", "axtybcdefg") == "cdetfgaxyb, t two_places"
}

test "a block of theirs closes up if the part beside a disputed item doesn't go along with it" {
  // Their b and c can't go along with x and y, which we put between those two.
  expect outcome("abcdefg", "azbxycdefg", "defgaxbcy") == "defgazbxyc, x two_places, y two_places"
  expect outcome("abcdefg", "abxycdefgz", "defgaxbcy") == "defgzabxyc, x two_places, y two_places"
  expect outcome("abcdefgh", "afbxycdegh", "defghaxbcy") == "deghafbxyc, x two_places, y two_places"
  expect outcome("abcdefghijkl", "azbghcdefijkl", "defijklagbch")
    == "defijklazbghc, g two_places, h two_places"

  // Nor can a and b go along with c and f, so they're tied to e instead of c.
  expect outcome("abcdef", "acfbdew", "decabf") == "deacfbw, b crossed, c two_places"

  // Their s still goes along with y and w.
  expect outcome("abcdefg", "azbxywcdefg", "defgaxbcysw")
    == "defgazbxyswc, x two_places, y two_places, w two_places"
}

test "an item that both sides put between the same two has one place, though one side moved those" {
  expect either_way("abcdefg", "axbcdefg", "cdefgaxb") == "cdefgaxb"
  expect either_way("abcdefgh", "adbcefgh", "cefghadb") == "cefghadb"
  merged = merge("abcdefgh".bytes, "adbcefgh".bytes, "cefghadb".bytes)
  expect merged.our_moves == "d".bytes and merged.their_moves == "adb".bytes

  // The two may be reversed, or be sent inside another block.
  expect either_way("abcdefg", "axbcdefg", "cdefgbxa") == "cdefgbxa"
  expect either_way("abpqrcdstu", "pqrcxdstuab", "acxdbpqrstu") == "pqrstuacxdb"
}

test "such an item keeps its place in each side's block" {
  expect either_way("abcdefg", "axzbcdefg", "cdefgayxb") == "cdefgayxzb"
  expect either_way("abcdefg", "azxbcdefg", "cdefgayxb") == "cdefgazyxb"
  expect either_way("abcdefg", "avxzbcdefg", "cdefgbxa") == "cdefgbvxza"
  expect either_way("abcdefg", "axvyzbcdefg", "cdefgaxwyb") == "cdefgaxvwyzb"

  // Both w and z land after b, and w doesn't part z from x.
  expect either_way("abcdefgh", "awbzxcdefgh", "defghbxca") == "defghbwzxca"
}

test "it has two places if the other side has it elsewhere, or in another order" {
  expect outcome("abcdefg", "axybcdefg", "cdefgayxb") == "cdefgaxyb, x two_places, y two_places"
  expect outcome("abcdefg", "axybcdefg", "cdefgbyxa") == "cdefgbxya, x two_places, y two_places"
  expect outcome("abcdefg", "axbcdefg", "cdefgabx") == "cdefgaxb, x two_places"
}

test "if two blocks were each sent inside the other, it has to be inside both" {
  expect outcome("abpqrstcd", "pqrstcaxbd", "acxdbpqrst") == "caxbdpqrst, c crossed, d crossed"
  expect outcome("abpqrstcd", "pqrstcaxbd", "axcdbpqrst")
    == "caxbdpqrst, c crossed, d crossed, x two_places"
}

test "a block that's split at a disputed item keeps such an item between its neighbors" {
  expect outcome("abcdefg", "axpqbcdefg", "cdefgaxqwpb")
    == "cdefgaxpwqb, p two_places, q two_places"

  // They put a between k and t, which we have in one block, but a stays with x and b.
  expect outcome("abcdefgkh", "ktaxbcdefgh", "cdefgkatxbh") == "ktcdefgaxbh, t two_places"
}

test "what they put inside a block that was sent to two places goes with it to ours" {
  expect outcome("abcdefgh", "cdeabfgh", "cdefghaxb") == "cdeaxbfgh, a two_places, b two_places"
}

test "an item that both sides added in different places is reported" {
  expect outcome("abc", "xabc", "abcx") == "xabc, x two_places"
  expect outcome("ab", "axyb", "ayxb") == "axyb, x two_places, y two_places"
}

test "a nudge by one place conflicts with a move of either item" {
  expect outcome("abcdef", "acbdef", "acdefb") == "acbdef, b two_places"
  expect outcome("abcdef", "acbdef", "abdefc") == "acbdef, c two_places"
  expect outcome("abc", "bac", "acb") == "bac, b two_places"
}

test "an item that was moved and dropped is left out and reported" {
  merged = merge([1, 2, 3], [2, 3], [2, 3, 1])
  expect merged.order == [2, 3]
  expect merged.conflicts == [
    Conflict {
      item: 1,
      kind: :moved_and_dropped,
      ours: none,
      theirs: Place { index: 2, after: 3, before: none },
    },
  ]

  expect outcome("abcd", "dabc", "abc") == "abc, d moved_and_dropped"
  expect outcome("abcd", "abc", "abc") == "abc"
}

test "a move is reported if the other side took its neighbor across it" {
  // We put a between c and d, and they put c after d.
  expect outcome("abcdefg", "bcadefg", "abdefgc") == "badefgc, a crossed"

  // We put a between f and g. Their f went the other way, so a is still between them.
  expect outcome("abcdefgh", "bcdefagh", "abfcdegh") == "bfcdeagh"

  // We put a just after f, and they put f just after a.
  expect outcome("abcdefgh", "bcdefagh", "afbcdegh") == "fbcdeagh, f crossed"
}

test "two items that were each sent to the other are both reported" {
  expect outcome("xabcy", "abcxy", "xyabc") == "yabcx, x crossed, y crossed"
}

test "an item goes along when both its neighbors moved together" {
  expect outcome("abcdefg", "axbcdefg", "cdefgab") == "cdefgaxb"
  expect outcome("abcdefgh", "ahbcdefg", "cdefabgh") == "cdefahbg"

  // It's still between them if they were reversed.
  expect outcome("abcde", "abxcde", "edcba") == "edcxba"

  // Our x goes along with their c and d, which go along with our a and b.
  expect outcome("abpqrcdstu", "pqrcxdstuab", "acdbpqrstu") == "pqrstuacxdb"
}

test "a moved item that goes along is still crossed if its neighbors were reversed" {
  expect either_way("abcdefgh", "ahbcdefg", "cdefbagh") == "cdefbhag, h crossed"
  expect either_way("abcdefghij", "ahbcdefgijs", "cdefghijbsa") == "cdefgijbhsa, h crossed"
}

test "a moved item that goes along with a disputed one is crossed if it leaves its neighbors" {
  // Their k goes with b and c, and so is no longer between i and j.
  expect outcome("abcdefghijk", "adefbcghijk", "adefghibkcj")
    == "adefbkcghij, b two_places, c two_places, k crossed"
}

test "an item goes along even if it passed nothing but its neighbors' block" {
  // We put a between c and d, and they moved b, c and d to the end.
  expect outcome("abcdefgh", "bcadefgh", "aefghbcd") == "efghbcad"
  expect outcome("abcdefgh", "aefghbcd", "bcadefgh") == "efghbcad"
}

test "an item that was sent into a block, and also to where the block was, is reported" {
  // One side put x between a and b. The other moved those to the end, and put x between p and q.
  expect outcome("pabqrstx", "paxbqrst", "pxqrstab") == "pqrstaxb, x two_places"
  expect outcome("pabqrstx", "pxqrstab", "paxbqrst") == "pxqrstab, x two_places"
  expect outcome("pabqrst", "paxbqrst", "pxqrstab") == "pqrstaxb, x two_places"
}

test "an item goes along though both sides have part of its neighbors' block in one place" {
  expect outcome("abcdefg", "axbcdefg", "cdefgasb") == "cdefgaxsb"

  // Both sides sent d, or s, to the end.
  expect either_way("abcdefghi", "abfghicde", "abcxefghid") == "abfghicxde"
  expect either_way("abcdefg", "axbcdefgs", "cdefgasb") == "cdefgaxsb"
  expect either_way("abcdefghij", "ahbcdefgijs", "cdefghijasb") == "cdefgijahsb"
}

test "an item lands just after its first neighbor, though both sides have that one in one place" {
  // They moved a and b to the front, and we moved c, d and e to the end, which comes to the same.
  expect either_way("cdeabfg", "axbfgcde", "aybcde") == "axybcde"
}

test "the order within a gap isn't chosen to avoid a conflict" {
  expect outcome("abcde", "dcabe", "ecdba") == "dceba, e crossed"
  expect outcome("abcde", "ecdba", "dcabe") == "edcba"
}

test "an item stays where it was put if its neighbors moved apart" {
  expect outcome("pqrabstu", "pqraxbstu", "apqrstub") == "apqrxstub"
}

test "a block doesn't open for an item that has only one neighbor in it" {
  expect outcome("pqabrstuv", "pqaxbrstuv", "bpqrstuvay") == "bpqxrstuvay"
}

test "blocks that were each sent into the other are reported" {
  expect outcome("abpqrstcd", "pqrstcabd", "acdbpqrst") == "cabdpqrst, c crossed, d crossed"
}

test "dragging three items past two counts as moving the two, which can hide a dispute" {
  (base, ours, theirs) = ("abcdefghijkl", "aefbcdghijkl", "aefghijkbcdl")
  expect outcome(base, ours, theirs) == "aefghijkbcdl"
  merged = merge(base.bytes, ours.bytes, theirs.bytes)
  expect merged.our_moves == "ef".bytes and merged.their_moves == "bcd".bytes
}

test "an addition can be parted from its neighbors, or land between reversed ones, unreported" {
  base = ["welcome", "keynote", "budget", "hiring", "roadmap", "lunch", "demo", "close"]
  ours = [
    "welcome", "keynote", "budget", "budget-qa", "hiring", "roadmap", "lunch", "demo", "close",
  ]
  theirs = ["welcome", "keynote", "hiring", "roadmap", "lunch", "demo", "budget", "close"]
  merged = merge(base, ours, theirs)
  expect merged.order
    == ["welcome", "keynote", "budget-qa", "hiring", "roadmap", "lunch", "demo", "budget", "close"]
  expect merged.conflicts == []

  expect outcome("abcdefgh", "axbcdefgh", "cdeafghb") == "xcdeafghb"
  expect outcome("abcdefghij", "abxcdefghij", "efghijcdab") == "efghijcxdab"
}

test "merging the same copy in again, against the old base, can change the result" {
  expect outcome("abc", "bac", "cab") == "bca"
  expect outcome("abc", "bca", "cab") == "cba"
}

data Talk { room: Int, title: Text }

test "items can be borrowed text, or records" {
  expect merge("a\nb\nc".lines(), "c\na\nb".lines(), "a\nb\nx\nc".lines()).order
    == ["c", "a", "b", "x"]

  (opening, closing) = (Talk { room: 1, title: "Opening" }, Talk { room: 1, title: "Closing" })
  expect merge([closing, opening], [opening, closing], [closing, opening]).order
    == [opening, closing]
}

test "a block stays whole when one of its items ends up where the other side has it anyway" {
  // We moved y and r together, and their x doesn't come between them.
  expect outcome("pqabrstu", "pqyrabstu", "pqxrstuab") == "pqxyrstuab"
}
