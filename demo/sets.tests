import system { FakeLog, FakeStdout }

test "the demo counts the cycles in each set" {
  var stdout = FakeStdout.new()
  code = with Console = edit stdout, Log = FakeLog.new() { main() }
  expect code == 0
  expect stdout.out.utf8_lossy().lines() == ["A B B B - B B B B -", "3 cycles", "4 cycles"]
}
