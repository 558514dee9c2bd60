import system { FakeLog, FakeStdout }

test "the demo prints the chosen verse, and a refusal" {
  var stdout = FakeStdout.new()
  code = with Console = edit stdout, Log = FakeLog.new() { main() }
  expect code == 0
  expect stdout.out.utf8_lossy().lines()
    == ["abbcde?ghhij", "the chosen frame isn't in the recording"]
}
