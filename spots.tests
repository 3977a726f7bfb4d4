// Each letter is an item, and the capitals are the unmoved ones. This puts x among what remains.
fn with_x(chosen: Str, remaining: Str) -> Text {
  is_unmoved = List.filled_by(128, id => u8(id) is 'A'..='Z')
  spot = spots_of(listing(chosen), listing(remaining), is_unmoved)['x']
  "{remaining[..spot]}x{remaining[spot..]}"
}

fn listing(letters: Str) -> Listing { Listing.of(letters.bytes.map(letter => Id(letter)), 128) }

test "an item goes along with two neighbors that are in another stretch, just after the first" {
  expect with_x("ApxqB", "ABprq") == "ABpxrq"
  expect with_x("ApxqB", "qrpAB") == "qxrpAB"

  // An item that doesn't remain isn't a neighbor.
  expect with_x("ApyxzqB", "ABpq") == "ABpxq"
}

test "it stays at home if its neighbors parted, or one is unmoved, or it has only one" {
  expect with_x("ApxqB", "pABq") == "pAxBq"
  expect with_x("ApxB", "ABp") == "AxBp"
  expect with_x("xpA", "Ap") == "xAp"
}

test "at home, it follows the nearest earlier item that's still there" {
  expect with_x("ApxqB", "AqprB") == "AqpxrB"
  expect with_x("AopqxB", "AporBq") == "ApxorBq"
}

test "failing that, it goes just before the nearest later one" {
  expect with_x("AxpqrB", "AsrqBp") == "AsrxqBp"
}

test "failing that, it goes at the end of its home" {
  expect with_x("pAxBq", "ApqrB") == "ApqrxB"
  expect with_x("Ax", "Apq") == "Apqx"
  expect with_x("x", "") == "x"
}
