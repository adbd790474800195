import system { FakeLog, FakeStdout }

test "the robot can't turn in its aisle, but it can at the crossing" {
  var stdout = FakeStdout.new()
  code = with Console = edit stdout, Log = FakeLog.new() { main() }
  expect code == 0
  printed = stdout.out.utf8_lossy()
  expect printed.lines().filter(line => line.contains(" at (")) == [
    "Driving ahead at (15, 13) is clear.",
    "Turning left at (15, 13) is blocked by cell (7, 6).",
    "Turning left at (38, 13) is clear.",
  ]
}
