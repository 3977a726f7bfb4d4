// Two organizers each rearrange the same agenda, and disagree about where the budget goes.

import reorder { Choice, Conflict, Place }

fn describe(place: Place<Text>?) -> Text {
  found = place else return "dropped it"
  match (found.after, found.before) {
    (some(after), some(before)) => "has it between {after} and {before}"
    (some(_), none) => "has it last"
    (none, _) => "has it first"
  }
}

fn print_conflict(conflict: Conflict<Text>) {
  problem = match conflict.kind {
    :two_places => "was sent to two places"
    :moved_and_dropped => "was both moved and dropped"
    :crossed => "was moved next to something that then moved away"
  }

  Console.print("Conflict: {conflict.item} {problem}.")
  Console.print("  Ann {describe(conflict.ours)}.")
  Console.print("  Bo {describe(conflict.theirs)}.")
}

fn main() {
  base: List<Text> = [
    "welcome", "budget", "demo", "feedback", "hiring", "legal", "lunch", "roadmap", "wrap-up",
  ]
  ann: List<Text> = [
    "welcome", "hiring", "budget", "legal", "lunch", "roadmap", "demo", "feedback", "wrap-up",
  ]
  bo: List<Text> = [
    "welcome", "demo", "poll", "feedback", "hiring", "lunch", "roadmap", "wrap-up", "budget",
  ]

  merged = reorder.merge(base, ann, bo)
  Console.print("Ann moved: {merged.our_moves.join(", ")}")
  Console.print("Bo moved: {merged.their_moves.join(", ")}")
  Console.print("Agenda: {merged.order.join(", ")}")
  for conflict in merged.conflicts { print_conflict(conflict) }

  settled = reorder.settle(base, ann, bo, [Choice { item: "budget", list: :theirs }])
  Console.print("Bo's way: {settled.order.join(", ")}")
}
