// Works out the whole merged order from NOTES.md, by searching and inserting in plain lists. It
// uses none of the package's code.

// One side's surviving items, and those of them whose place it chose.
pub data Proposal { survivors: List<u8>, placed: List<u8> }

// Items that one side put next to each other, none of which has the same place on both sides.
// `follows` is the nearest item before them that does.
data Run { items: List<u8>, left: u8?, right: u8?, follows: u8?, lean: Int }

// `settled` has the items that both sides have in the same place.
pub fn expected_order(ours: Proposal, theirs: Proposal, settled: [u8]) -> List<u8> {
  runs = ours.runs(settled) + theirs.runs(settled)

  // The index of the run that each one goes along with.
  var carriers = List<Int?>.filled(runs.size, none)
  for index, run in runs {
    carrier = runs.find_where(other => run.is_sent_into(other)) else continue
    if outermost(carriers, carrier) != index { carriers[index] = carrier }
  }

  var order = List<u8>()
  for anchor in [none] + settled.map(item => some(item)) {
    if anchor is some(item) { order.push(item) }
    here = List
      .filled_by(runs.size, index => index)
      .filter(index => carriers[index] is none and runs[index].follows == anchor)
    for index in here.sorted_by(index => runs[index].lean) {
      order.append(with_passengers(index, runs, carriers))
    }
  }

  order
}

// Their proposal, without the items that they lost. One stays if it's a neighbor of a run that was
// sent into one of ours.
pub fn Proposal.without(self, lost: [u8], ours: Proposal, settled: [u8]) -> Proposal {
  our_runs = ours.runs(settled)
  sent = @runs(settled).filter(run => our_runs.any(other => run.is_sent_into(other)))
  survivors = @survivors.filter(item => {
    not lost.has(item) or sent.any(run => run.left == item or run.right == item)
  })

  Proposal { survivors, placed: @placed }
}

fn Proposal.runs(self, settled: [u8]) -> List<Run> {
  @survivors
    .split_where(item => settled.has(item) or not @placed.has(item))
    .filter(items => not items.is_empty())
    .map(items => {
      start = @survivors.find(items[0]) else panic("a run is part of the list")
      left = copy @survivors[..start].last()
      right = copy @survivors[start + items.size..].first()
      follows = copy @survivors[..start].last_where(item => settled.has(item))
      Run { items, left, right, follows, lean: @tie(right, settled) - @tie(left, settled) }
    })
}

// A tie to an item that was placed along with the run counts for more than two others.
fn Proposal.tie(self, neighbor: u8?, settled: [u8]) -> Int {
  item = neighbor else return 1
  if not settled.has(item) { 0 } else if @placed.has(item) { 10 } else { 1 }
}

fn Run.is_sent_into(self, other: Run) -> Bool {
  @left is some(left) and @right is some(right) and other.items.has(left) and other.items.has(right)
}

fn outermost(carriers: [Int?], index: Int) -> Int {
  if carriers[index] is some(carrier) { outermost(carriers, carrier) } else { index }
}

// Each passenger goes just after whichever of its neighbors comes first.
fn with_passengers(index: Int, runs: [Run], carriers: [Int?]) -> List<u8> {
  var items = copy runs[index].items
  for passenger, run in runs {
    if carriers[passenger] != index { continue }
    at = items.find_where(item => run.left == item or run.right == item) else panic("it has both")
    items = concat([items[..at + 1], with_passengers(passenger, runs, carriers), items[at + 1..]])
  }

  items
}
