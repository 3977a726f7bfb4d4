// Works out the whole merged order from NOTES.md, by searching and inserting in plain lists. It
// uses none of the package's code.

// One side's surviving items, and those of them whose place it chose.
pub data Proposal { survivors: List<u8>, placed: List<u8> }

// Items that one side put next to each other, none of which has the same place on both sides.
// `follows` is the nearest item before them that does. If they go along with their neighbors, they
// land just after `ahead`.
data Run { items: List<u8>, left: u8?, right: u8?, follows: u8?, lean: Int, ahead: u8? }

// `settled` has the items that both sides have in the same place.
pub fn expected_order(ours: Proposal, theirs: Proposal, settled: [u8]) -> List<u8> {
  runs = ours.runs(theirs, settled) + theirs.runs(ours, settled)

  // A run stays where it was put if it would be carried by itself.
  var riders = List<Run>(), staying = List<Run>()
  for run in runs {
    if run.ahead is some(ahead) and not with_riders(run.items, riders).has(ahead) {
      riders.push(run)
    } else {
      staying.push(run)
    }
  }

  var order = List<u8>()
  for anchor in [none] + settled.map(item => some(item)) {
    if anchor is some(item) { order.push(item) }
    for run in staying.filter(run => run.follows == anchor).sorted_by(run => run.lean) {
      order.extend(run.items)
    }
  }

  with_riders(order, riders)
}

// Their proposal, without the items that they lost. One stays if it's a neighbor of a run that was
// sent into one of ours.
pub fn Proposal.without(self, lost: [u8], ours: Proposal, settled: [u8]) -> Proposal {
  sent = @runs(ours, settled).filter(run => run.ahead is not none)
  survivors = @survivors.filter(item => {
    not lost.has(item) or sent.any(run => run.left == item or run.right == item)
  })

  Proposal { survivors, placed: @placed }
}

fn Proposal.runs(self, other: Proposal, settled: [u8]) -> List<Run> {
  @survivors
    .split_where(item => settled.has(item) or not @placed.has(item))
    .filter(items => not items.is_empty())
    .map(items => {
      start = @survivors.find(items[0]) else panic("a run is part of the list")
      left = copy @survivors[..start].last()
      right = copy @survivors[start + items.size..].first()
      follows = copy @survivors[..start].last_where(item => settled.has(item))
      lean = @tie(right, settled) - @tie(left, settled)
      is_whole_block = not @placed.any(item => left == item or right == item)
      ahead = if is_whole_block { other.first_in_one_block(left, right) } else { none }
      Run { items, left, right, follows, lean, ahead }
    })
}

// A tie to an item that was placed along with the run counts for more than two others.
fn Proposal.tie(self, neighbor: u8?, settled: [u8]) -> Int {
  item = neighbor else return 1
  if not settled.has(item) { 0 } else if @placed.has(item) { 10 } else { 1 }
}

// Whichever of the two comes first, if this side placed them both and all that's between them.
fn Proposal.first_in_one_block(self, left: u8?, right: u8?) -> u8? {
  (a, b) = (try @survivors.find(try left), try @survivors.find(try right))
  stretch = @survivors[min(a, b)..max(a, b) + 1]
  if stretch.all(item => @placed.has(item)) { stretch[0] } else { none }
}

// Of the riders that land after one item, the last goes first.
fn with_riders(items: [u8], riders: [Run]) -> List<u8> {
  items.flat_map(item => {
    landing = riders.filter(run => run.ahead == item).reversed()
    [item] + landing.flat_map(run => with_riders(run.items, riders))
  })
}
