import system { FakeLog, FakeStdout }

test "the first example prints what README.md shows" {
  var stdout = FakeStdout.new()
  code = with Console = edit stdout, Log = FakeLog.new() { main() }
  expect code == 0
  expect stdout.out.utf8_lossy().lines() == [
    "Merged: welcome, hiring, roadmap, budget, lunch, drinks",
    "Conflict: budget (two_places)",
    "  We have it at index 3.",
    "  They have it at index 4.",
    "Settled: welcome, hiring, roadmap, lunch, budget, drinks",
    "Conflicts left: 0",
  ]
}
