import ./choices { fates_of }
import ./helpers { Picked, picked }
import ./numbering { Source }

// Each letter is an item. This gives the chosen ones that stay put.
fn staying(base: Str, ours: Str, theirs: Str, choices: [(u8, Source)]) -> Text {
  Picked { items, plain, picks } = picked(base, ours, theirs, choices)
  fates = loosen(fates_of(plain, picks), plain)
  ids = picks.filter_map(pick => pick.id).filter(id => fates[id] is :stays_put(_))
  ids.map(id => items[id]).utf8_lossy()
}

test "a span includes both its ends" {
  (base, ours, theirs) = ("abcdefgh", "ahbcdefg", "cdefabgh")
  expect staying(base, ours, theirs, [('h', :ours)]) == "h"
  expect staying(base, ours, theirs, [('h', :ours), (each('a', 'b'), :ours)]) == ""
}

test "it stops at the nearest survivor that its side kept, or else at the list's end" {
  expect staying("abcdefgh", "abhcdefg", "bcdefagh", [('h', :ours), ('a', :ours)]) == "h"
  expect staying("abcdefgh", "abhcdefg", "cdefagh", [('h', :ours), ('a', :ours)]) == ""
  expect staying("abcdefgh", "ghabcdef", "abcdefgh", [('h', :ours), ('g', :base)]) == ""
}

test "an item that's left out breaks a span, but not if the plain merge lacked it already" {
  expect staying("abcde", "aexbcd", "abcxde", [('e', :ours), ('x', :base)]) == ""
  expect staying("abcdefg", "afgbcde", "abcdef", [('f', :ours), ('g', each(Source.all))]) == "f"
}

test "an item that's taken out only for its own span doesn't break another" {
  // Our j is beside a, which they moved, and their e is beside j.
  (base, ours, theirs) = ("abcdefghij", "ajbcdefghi", "bcdafghije")
  expect staying(base, ours, theirs, [('a', :ours), ('j', :ours), ('e', :theirs)]) == "e"
  expect staying(base, ours, theirs, [('j', :theirs), ('e', :theirs)]) == ""
}
