// README.md's first example. Two organizers send the budget to different places, and theirs wins.

import reorder

fn main() {
  base = ["welcome", "budget", "hiring", "roadmap", "lunch"]
  ours = ["welcome", "hiring", "roadmap", "budget", "lunch"]
  theirs = ["welcome", "hiring", "roadmap", "lunch", "budget", "drinks"]

  merged = reorder.merge(base, ours, theirs)
  Console.print("Merged: {merged.order.join(", ")}")
  for conflict in merged.conflicts {
    Console.print("Conflict: {conflict.item} ({conflict.kind.name})")
    if conflict.ours is some(place) { Console.print("  We have it at index {place.index}.") }
    if conflict.theirs is some(place) { Console.print("  They have it at index {place.index}.") }
  }

  settled = reorder.settle(base, ours, theirs, [reorder.Choice { item: "budget", list: :theirs }])
  Console.print("Settled: {settled.order.join(", ")}")
  Console.print("Conflicts left: {settled.conflicts.size}")
}
