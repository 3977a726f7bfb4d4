// README.md's example of conflicts by block. Two organizers drag the same three talks to different
// places.

import reorder

fn describe(place: reorder.Place<Str>?) -> Text {
  found = place else return "dropped"
  "between {found.after else "the start"} and {found.before else "the end"}"
}

fn main() {
  base = ["welcome", "budget", "hiring", "legal", "demo", "lunch", "poll", "roadmap", "wrap-up"]
  ours = ["welcome", "demo", "lunch", "poll", "roadmap", "budget", "hiring", "legal", "wrap-up"]
  theirs = ["welcome", "demo", "lunch", "poll", "roadmap", "wrap-up", "budget", "hiring", "legal"]

  merged = reorder.merge(base, ours, theirs)
  for entry in reorder.conflicts_by_block(merged) {
    Console.print("{entry.items.join(", ")}: {entry.kind.name}")
    Console.print("  ours: {describe(entry.ours)}")
    Console.print("  theirs: {describe(entry.theirs)}")
  }
}
