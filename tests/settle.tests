// Examples of settling conflicts by choice. Each letter is an item.

import reorder { BadChoice, Choice, Duplicate, settle }
import ../helpers { summary }

data Copies { base: Text, ours: Text, theirs: Text }

fn copies(base: Str, ours: Str, theirs: Str) -> Copies { Copies { base, ours, theirs } }

fn Copies.given(self, choices: [Choice<u8>]) -> Text {
  summary(settle(@base.bytes, @ours.bytes, @theirs.bytes, choices))
}

fn ours_for(item: u8) -> Choice<u8> { Choice { item, list: :ours } }
fn theirs_for(item: u8) -> Choice<u8> { Choice { item, list: :theirs } }
fn base_for(item: u8) -> Choice<u8> { Choice { item, list: :base } }

test "an item that was sent to two places goes where the chosen list has it" {
  lists = copies("abcdefgh", "acdebfgh", "acdefgbh")
  expect lists.given([]) == "acdebfgh, b two_places"
  expect lists.given([ours_for('b')]) == "acdebfgh"
  expect lists.given([theirs_for('b')]) == "acdefgbh"
  expect lists.given([base_for('b')]) == "abcdefgh"
}

test "an item that was moved and dropped can be brought back, or left out" {
  lists = copies("abcdefgh", "acdebfh", "acdegfh")
  expect lists.given([]) == "acdefh, b moved_and_dropped, g moved_and_dropped"
  expect lists.given([theirs_for('g'), ours_for('b')]) == "acdebgfh"
  expect lists.given([base_for('b'), ours_for('g')]) == "abcdefh"
}

test "each item of a disputed block needs its own choice" {
  lists = copies("abcdefghij", "adefbcghij", "adefghibcxj")
  expect lists.given([theirs_for('b'), theirs_for('c')]) == "adefghibcxj"
  expect lists.given([theirs_for('c')]) == "adefbghicxj, b two_places"

  // That's so even if one choice gives both items their order.
  expect copies("ab", "axyb", "ayxb").given([theirs_for('x')]) == "ayxb, y two_places"
}

test "an item rejoins the chosen side's addition, and the other side's stays behind" {
  lists = copies("abcdefghij", "acdebyfghzij", "acdefghbxij")
  expect lists.given([theirs_for('b')]) == "acdeyfghzbxij"
}

test "a chosen item goes along with its neighbors, and the base removes an addition" {
  lists = copies("abcdefg", "cdefgabx", "axbcdefg")
  expect lists.given([]) == "cdefgabx, x two_places"
  expect lists.given([theirs_for('x')]) == "cdefgaxb"
  expect lists.given([base_for('x')]) == "cdefgab"
}

test "a move that's back between its neighbors is no longer reported" {
  lists = copies("abcdefgh", "abcdghef", "abcefdgh")
  expect lists.given([]) == "abcghefd, d crossed, g crossed, h crossed"
  expect lists.given([ours_for('d')]) == "abcdghef"
  expect lists.given([base_for('d')]) == "abcdghef"
  expect lists.given([theirs_for('d')]) == "abcghefd, g crossed, h crossed"
}

test "choosing the side that has its way may change nothing, without its neighbors that moved" {
  crossed = copies("abcdefghij", "adefbcghij", "abcdeghifj")
  expect crossed.given([]) == "adebcghifj, b crossed, c crossed"
  expect crossed.given("bc".bytes.map(ours_for)) == "adebcghifj"
  expect crossed.given("bcf".bytes.map(ours_for)) == "adefbcghij"

  disputed = copies("abcdefgh", "fgbaecdh", "efgabh")
  expect disputed.given([]) == "fgabeh, b two_places"
  expect disputed.given([each(ours_for('b'), theirs_for('b'))]) == "fgabeh"
  expect disputed.given("ab".bytes.map(ours_for)) == "fgbaeh"
}

test "an undisputed move can be undone, and a move which that crosses is reported" {
  lists = copies("abcdefgh", "ahbcdefg", "cdefabgh")
  expect lists.given([]) == "cdefahbg"
  expect lists.given([ours_for('b')]) == "bcdefahg, h crossed"
  expect lists.given([ours_for('b'), theirs_for('h')]) == "bcdefagh"

  settled = settle(lists.base.bytes, lists.ours.bytes, lists.theirs.bytes, [ours_for('b')])
  expect settled.our_moves == "h".bytes and settled.their_moves == "ab".bytes
}

test "in one spot, ours go first, then theirs, and then the base's" {
  // Each of these goes at the end of the stretch between d and f.
  lists = copies("abcdefghi", "bcdifghe", "bcdafgh")
  expect lists.given([base_for('e'), theirs_for('a'), ours_for('i')]) == "bcdiaefgh"

  // Their a goes just after x, which is the end of that stretch too.
  after_x = copies("abcdefghi", "bcdifghe", "bcdxafgh")
  expect after_x.given([base_for('e'), theirs_for('a'), ours_for('i')]) == "bcdxiaefgh"
}

test "two undone moves come back in the base's order" {
  lists = copies("abcdefgh", "acdebfgh", "abdefgch")
  expect lists.given([base_for('b'), base_for('c')]) == "abcdefgh"
  expect lists.given([theirs_for('b'), ours_for('c')]) == "abcdefgh"
}

test "an undone block keeps its order, though the other side dropped its first item" {
  choices = [base_for('b'), base_for('c')]
  expect copies("abcdefgh", "adefbcgh", "acdefgh").given(choices) == "abcdefgh"
  expect copies("abcdefgh", "adefbcgh", "acxdefgh").given(choices) == "abcxdefgh"
}

test "an item takes the earlier spot of one that it must precede" {
  lists = copies("abcdefghij", "acxdefbghij", "abydefghcij")
  expect lists.given([base_for('b'), base_for('c')]) == "abcxydefghij"
}

test "in one spot, ours go first only when nothing there must precede them" {
  (base, ours) = ("abcdefghij", "acdefgbhj")
  choices = [base_for('b'), base_for('c'), theirs_for('i')]
  expect copies(base, ours, "abidefghcj").given(choices) == "abcidefghj"
  expect copies(base, ours, "aibdefghcj").given(choices) == "aibcdefghj"
}

test "an item that goes along with its neighbors is excused from the base's order" {
  lists = copies("abcdefg", "abcxdyefg", "edcabgf")
  expect lists.given([]) == "eydxcabgf"
  expect lists.given("cdeg".bytes.map(base_for)) == "ydxabcefg"
}

test "the neighbors that it goes along with are in the side's list, if the base means that side" {
  lists = copies("abcdefghij", "abcwdefxghyij", "afghibcdej")
  expect lists.given("fghi".bytes.map(base_for)) == "axghybcwdefij"
}

test "a move that would stay put is placed afresh if a neighbor that it was given is taken out" {
  lists = copies("abcdefgh", "ahbcdefg", "cdefabgh")
  expect lists.given("abh".bytes.map(ours_for)) == "ahbcdefg"

  // Without a choice, it never moves.
  expect lists.given("ab".bytes.map(ours_for)) == "abcdefhg, h crossed"
}

test "so is one whose block has an item that's taken out" {
  lists = copies("abcdefgh", "fgabcdeh", "abfdgceh")
  expect lists.given([]) == "fdgabceh, d crossed, f two_places, g two_places"
  expect lists.given("dfg".bytes.map(theirs_for)) == "abfdgceh"
}

test "an addition comes along with a settled block only if it has a choice too" {
  lists = copies("abcdefghij", "adefbcghij", "adefghibxcj")
  expect lists.given("bc".bytes.map(theirs_for)) == "adefxghibcj"
  expect lists.given("bcx".bytes.map(theirs_for)) == "adefghibxcj"
  expect lists.given("bcx".bytes.map(ours_for)) == "adefbcghij"
}

test "an undisputed addition stays put, unless its span loses an item or the list lacks it" {
  lists = copies("abcdefg", "axbcdefg", "cdefgab")
  expect lists.given([ours_for('x')]) == "cdefgaxb"
  expect lists.given("abx".bytes.map(ours_for)) == "axbcdefg"
  expect lists.given([each(theirs_for('x'), base_for('x'))]) == "cdefgab"
  expect lists.given([ours_for(each('c', 'q'))]) fails BadChoice {
    fault: :nothing_to_settle,
    index: 0,
  }
}

test "what both sides added in one place can be kept or removed" {
  lists = copies("ab", "axb", "axb")
  expect lists.given([theirs_for('x')]) == "axb"
  expect lists.given([base_for('x')]) == "ab"
}

test "a choice is refused if its item has nothing to settle, or already has a choice" {
  lists = copies("abcdefgh", "acdebfgh", "acdefgbh")
  expect lists.given([theirs_for('b'), ours_for(each('a', 'q'))]) fails BadChoice {
    fault: :nothing_to_settle,
    index: 1,
  }

  expect lists.given([theirs_for('b'), theirs_for('b')]) fails BadChoice {
    fault: :repeated,
    index: 1,
  }
}

test "a repeat in a list is reported ahead of a bad choice" {
  lists = copies("abcdefgh", "acdebfgha", "acdefgbh")
  choices = [theirs_for('b'), each(ours_for('a'), ours_for('q'), theirs_for('b'))]
  expect lists.given(choices) fails Duplicate { list: :ours, first: 0, second: 8 }
}

test "a bad choice's message says which fault it is, and where" {
  expect BadChoice { fault: :nothing_to_settle, index: 1 }.text()
    == "the choice at index 1 names an item with nothing to settle"
  expect BadChoice { fault: :repeated, index: 2 }.text()
    == "the choice at index 2 names the same item as an earlier one"
}

test "a choice can name borrowed text" {
  (base, ours, theirs) = ("a\nb\nc".lines(), "b\nc\na".lines(), "b\nc".lines())
  expect settle(base, ours, theirs, [Choice { item: "a", list: :ours }]).order == ours
}
