import system { FakeLog, FakeStdout }

test "both maps are balanced, unless the budget is too small" {
  var stdout = FakeStdout.new()
  code = with Console = edit stdout, Log = FakeLog.new() { main() }
  printed = stdout.out.utf8_lossy()
  expect code == 0
  expect printed.starts_with("A calm day: balanced, with a crossing weight of 24\n  A")
  expect printed.contains("A storm in the east: balanced")
  expect printed.contains("on a budget of 6: NOT balanced") and printed.contains("It costs 6 to")
  expect printed.contains("on a budget of 16: balanced")
}
