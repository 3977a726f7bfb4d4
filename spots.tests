import ./helpers { is_unique, listing }

// Each letter is an item, and the capitals are the unmoved ones. This puts x among what remains.
fn with_x(chosen: Str, remaining: Str) -> Text {
  require is_unique(chosen) and is_unique(remaining)
  require chosen.bytes.filter(is_capital) == remaining.bytes.filter(is_capital)

  is_unmoved = List.filled_by(256, id => is_capital(u8(id)))
  spot = landings_of(listing(chosen), listing(remaining), is_unmoved)['x'].spot
  concat([remaining.bytes[..spot], "x", remaining.bytes[spot..]]).utf8_lossy()
}

fn is_capital(letter: u8) -> Bool { letter is 'A'..='Z' }

test "an item goes along with two neighbors that are in another stretch, just after the first" {
  expect with_x("ApxqB", "ABprq") == "ABpxrq"
  expect with_x("ApxqB", "qrpAB") == "qxrpAB"

  // An item that doesn't remain isn't a neighbor.
  expect with_x("ApyxzqB", "ABpq") == "ABpxq"
}

test "it stays at home if its neighbors parted, or one is unmoved, or it has only one" {
  expect with_x("ApxqB", "pABq") == "pAxBq"
  expect with_x("ApxB", "ABp") == "AxBp"
  expect with_x("xpA", "Ap") == "xAp"
}

test "at home, it follows the nearest earlier item that's still there" {
  expect with_x("ApxqB", "AqprB") == "AqpxrB"
  expect with_x("AopqxB", "AporBq") == "ApxorBq"
}

test "failing that, it goes just before the nearest later one" {
  expect with_x("AxpqrB", "AsrqBp") == "AsrxqBp"
}

test "failing that, it goes at the end of its home" {
  expect with_x("pAxBq", "ApqrB") == "ApqrxB"
  expect with_x("Ax", "Apq") == "Apqx"
  expect with_x("x", "") == "x"
}
