import system { FakeLog, FakeStdout }

test "the demo spends its budget and reaches the fireflies" {
  var stdout = FakeStdout.new()
  code = with Console = edit stdout, Log = FakeLog.new() { main() }
  expect code == 0
  output = stdout.out.utf8_lossy()
  expect output.starts_with("Budget 0: 384 bytes, 115 steps\nBudget 2: 386 bytes, 43 steps\n")
  expect output.ends_with("  > Free the fireflies.\n\nThe end, in 4 steps.\n")
}
