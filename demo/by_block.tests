import system { FakeLog, FakeStdout }

test "three talks that were sent to two places are shown as one entry" {
  var stdout = FakeStdout.new()
  code = with Console = edit stdout, Log = FakeLog.new() { main() }
  expect code == 0
  expect stdout.out.utf8_lossy().lines() == [
    "budget, hiring, legal: two_places",
    "  ours: between roadmap and wrap-up",
    "  theirs: between wrap-up and the end",
  ]
}
