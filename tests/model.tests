// Works out the whole merged order from NOTES.md, by searching and inserting in plain lists. It
// uses none of the package's code.

import ./lists { precedes }

// One side's list, its surviving items, those whose place it chose, and those that it lost to the
// other side's choice. Its guests have one place, inside a block of the other side's.
pub data Proposal {
  list: List<u8>,
  survivors: List<u8>,
  placed: List<u8>,
  lost: List<u8>,
  guests: List<u8> = [],
}

// Items that one side put next to each other, none of them agreed or a guest. `follows` is the
// nearest agreed item before them. If they go along with their neighbors, they land just after
// `ahead`.
data Piece { items: List<u8>, left: u8?, right: u8?, follows: u8?, lean: Int, ahead: u8? }

// `agreed` has the items that both sides have in the same place.
pub fn expected_order(ours: Proposal, theirs: Proposal, agreed: [u8]) -> List<u8> {
  our_pieces = ours.pieces(theirs, agreed)
  (riders, staying) = riders_and_rest(ours, theirs, agreed)
  var order = List<u8>()
  for anchor in [none] + agreed.map(item => some(item)) {
    if anchor is some(item) { order.push(item) }
    here = staying.filter(piece => piece.follows == anchor).sorted_by(piece => piece.lean)
    for tied in here.chunks_by(piece => piece.lean) {
      by_us = tied.filter(piece => our_pieces.has(piece)).flat_map(piece => piece.items)
      by_them = tied.filter(piece => not our_pieces.has(piece)).flat_map(piece => piece.items)
      is_theirs_first = do_both_have_in_order(by_them, by_us, ours.list, theirs.list)
      order.append(if is_theirs_first { by_them + by_us } else { by_us + by_them })
    }
  }

  with_riders(order, riders)
}

// A piece stays where it was put if it would be carried by itself. One that's beside a guest has to
// go with it.
fn riders_and_rest(ours: Proposal, theirs: Proposal, agreed: [u8]) -> (List<Piece>, List<Piece>) {
  pieces = ours.pieces(theirs, agreed) + theirs.pieces(ours, agreed)
  guests = ours.guests + theirs.guests
  var riders = List<Piece>(), staying = List<Piece>()
  for piece in pieces.sorted_by(piece => not piece.is_beside(guests)) {
    if piece.ahead is some(ahead) and not with_riders(piece.items, riders).has(ahead) {
      riders.push(piece)
    } else {
      staying.push(piece)
    }
  }

  (riders, staying)
}

// Whether both copies have some of the first items and some of the second, and all in that order.
fn do_both_have_in_order(firsts: [u8], seconds: [u8], ours: [u8], theirs: [u8]) -> Bool {
  common = ours.filter(item => theirs.has(item))
  pairs = firsts
    .flat_map(a => seconds.map(b => (a, b)))
    .filter(((a, b)) => common.has(a) and common.has(b))
  not pairs.is_empty() and pairs.all(((a, b)) => precedes(ours, a, b) and precedes(theirs, a, b))
}

fn Piece.is_beside(self, items: [u8]) -> Bool { items.any(item => @left == item or @right == item) }

// Their proposal, without the items that they lost. One stays if it's a neighbor of a piece that
// was sent into one of our blocks, as a whole, and such a piece goes along with it.
pub fn Proposal.closed_up(self, ours: Proposal, agreed: [u8]) -> Proposal {
  var theirs = @split_beside(@pieces(ours, agreed).filter(piece => piece.ahead is not none))
  loop {
    (riders, _) = riders_and_rest(ours, theirs, agreed)
    closed = theirs.split_beside(riders)
    if closed == theirs { return closed }
    theirs = closed
  }
}

fn Proposal.split_beside(self, pieces: [Piece]) -> Proposal {
  whole = pieces.filter(piece => not piece.is_beside(@placed))
  survivors =
    @survivors.filter(item => not @lost.has(item) or whole.any(piece => piece.is_beside([item])))
  Proposal { ..self, survivors }
}

fn Proposal.pieces(self, other: Proposal, agreed: [u8]) -> List<Piece> {
  @survivors
    .split_where(item => agreed.has(item) or @guests.has(item) or not @placed.has(item))
    .filter(items => not items.is_empty())
    .map(items => {
      start = @survivors.find(items[0]) else panic("a piece is part of the list")
      left = copy @survivors[..start].last()
      right = copy @survivors[start + items.size..].first()
      follows = copy @survivors[..start].last_where(item => agreed.has(item))
      lean = @tie(right, agreed) - @tie(left, agreed)
      piece = Piece { items, left, right, follows, lean, ahead: none }
      Piece { ..piece, ahead: @landing(piece, other, agreed) }
    })
}

fn Proposal.landing(self, piece: Piece, other: Proposal, agreed: [u8]) -> u8? {
  // The other side's guests that can't stay where they are without their neighbors.
  visitors = other.guests.filter(item => not agreed.has(item))
  if not piece.is_beside(@placed) {
    if visitors.any(guest => @would_tear(piece, guest, other)) { return none }
    return other.first_in_one_block(try piece.left, try piece.right, [])
  }

  if not piece.is_beside(@guests) { return none }
  (left, right) = try @neighbors(piece.items[0])
  must_go = @stretch(left, right).any(item => @guests.has(item) and not agreed.has(item))
  first = try other.first_in_one_block(left, right, if must_go { other.lost } else { [] })
  if piece.left is some(guest) and @guests.has(guest) { guest } else { first }
}

// Whether the piece, by going along with a lost item, would part this guest of the other side's
// from its neighbors, or split a block that has to take all three somewhere.
fn Proposal.would_tear(self, piece: Piece, guest: u8, other: Proposal) -> Bool {
  (left, right) = other.neighbors(guest) else panic("a guest has neighbors")
  is_sent = @neighbors(guest) is some((a, b)) and other.first_in_one_block(a, b, []) is not none
  piece.is_beside(@stretch(left, right).filter(item => @lost.has(item)))
    and (is_sent or piece.items.any(item => [left, guest, right].has(item)))
}

// The nearest survivors that this side didn't move or add.
pub fn Proposal.neighbors(self, item: u8) -> (u8, u8)? {
  at = try @survivors.find(item)
  placed = @placed + @lost
  left = try @survivors[..at].last_where(each => not placed.has(each))
  (left, try @survivors[at..].first_where(each => not placed.has(each)))
}

// The survivors from one of these to the other.
fn Proposal.stretch(self, a: u8, b: u8) -> [u8] {
  (some(one), some(other)) = (@survivors.find(a), @survivors.find(b)) else return []
  @survivors[min(one, other)..max(one, other) + 1]
}

// A tie to an item that was placed along with the piece counts for more than two others.
fn Proposal.tie(self, neighbor: u8?, agreed: [u8]) -> Int {
  item = neighbor else return 1
  if not agreed.has(item) { 0 } else if @placed.has(item) { 10 } else { 1 }
}

// Whichever of the two comes first, if this side placed them both, and all that's between them but
// what's ignored.
fn Proposal.first_in_one_block(self, a: u8, b: u8, ignored: [u8]) -> u8? {
  stretch = @stretch(a, b)
  if stretch.all(item => @placed.has(item) or ignored.has(item)) { stretch.first() } else { none }
}

// Of the riders that land after one item, the last goes first.
fn with_riders(items: [u8], riders: [Piece]) -> List<u8> {
  items.flat_map(item => {
    landing = riders.filter(piece => piece.ahead == item).reversed()
    [item] + landing.flat_map(piece => with_riders(piece.items, riders))
  })
}
