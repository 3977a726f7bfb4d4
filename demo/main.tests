import system { FakeLog, FakeStdout }

test "the poll goes along with the demo, and the budget is disputed" {
  var stdout = FakeStdout.new()
  code = with Console = edit stdout, Log = FakeLog.new() { main() }
  expect code == 0
  expect stdout.out.utf8_lossy().lines() == [
    "Ann moved: budget, demo, feedback",
    "Bo moved: budget",
    "Agenda: welcome, hiring, budget, lunch, roadmap, demo, poll, feedback, wrap-up",
    "Conflict: budget was sent to two places.",
    "  Ann has it between hiring and legal.",
    "  Bo has it last.",
    "Bo's way: welcome, hiring, lunch, roadmap, demo, poll, feedback, wrap-up, budget",
  ]
}
