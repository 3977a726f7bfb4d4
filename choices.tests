import ./helpers { Picked, picked }

// Each letter is an item. This gives the fate of each chosen one.
fn fates(base: Str, ours: Str, theirs: Str, choices: [(u8, Source)]) -> List<Fate> {
  Picked { plain, picks, .. } = picked(base, ours, theirs, choices)
  found = fates_of(plain, picks)
  picks.filter_map(pick => found[try pick.id])
}

test "an item is left out if the chosen list lacks it" {
  expect fates("abcd", "bcda", "bcd", [('a', :theirs)]) == [:left_out]
  expect fates("abc", "xabc", "abcx", [('x', :base)]) == [:left_out]
}

test "an item stays put if the merge has it where the chosen side sent it" {
  expect fates("abcd", "bcad", "bcda", [('a', :ours)]) == [:stays_put(:ours)]
  expect fates("abcd", "abcd", "bcda", [('a', :theirs)]) == [:stays_put(:theirs)]
  side: Source = each(:ours, :theirs)
  expect fates("abcd", "bcda", "bcda", [('a', side)]) == [:stays_put(side)]
}

test "any other item is placed afresh, even if a side dropped it" {
  expect fates("abcd", "bcad", "bcda", [('a', :theirs)]) == [:afresh(:theirs)]
  expect fates("abcd", "abcd", "bcda", [('a', :ours)]) == [:afresh(:ours)]
  expect fates("abcd", "bcda", "bcd", [('a', :ours)]) == [:afresh(:ours)]
  expect fates("abcd", "bcda", "bcd", [('a', :base)]) == [:afresh(:base)]
}

test "choosing the base means choosing a side that left the item alone" {
  expect fates("abcd", "abcd", "bcda", [('a', :base)]) == [:afresh(:ours)]
  expect fates("abcd", "bcda", "abcd", [('a', :base)]) == [:afresh(:theirs)]
}

test "an undisputed addition stays put if the chosen list has it" {
  expect fates("abcde", "xbcday", "xabcde", [('x', :theirs), ('y', :ours)])
    == [:stays_put(:theirs), :stays_put(:ours)]
  expect fates("abcde", "xbcday", "xabcde", [('x', :base), ('y', :theirs)])
    == [:left_out, :left_out]
}

test "an item that's unmoved, only dropped or unknown can't be chosen" {
  item: u8 = each('b', 'e', 'q')
  expect fates("abcde", "xbcday", "xabcde", [('a', :ours), (item, :ours)]) fails BadChoice {
    fault: :nothing_to_settle,
    index: 1,
  }
}

test "the first bad choice is the one that's reported" {
  expect fates("abcd", "bcda", "abcd", [
    ('a', :ours),
    ('a', :theirs),
    ('b', :ours),
  ]) fails BadChoice { fault: :repeated, index: 1 }
  expect fates("abcd", "bcda", "abcd", [('b', :ours), ('b', :ours)]) fails BadChoice {
    fault: :nothing_to_settle,
    index: 0,
  }
}
