import system { FakeLog, FakeStdout }

test "the demo prints the tune's form" {
  var stdout = FakeStdout.new()
  code = with Console = edit stdout, Log = FakeLog.new() { main() }
  expect code == 0
  expect stdout.out.utf8_lossy().lines() == [
    "Form: A B A C B",
    "  A 0..12 is the representative",
    "  B 12..20 is the representative",
    "  A 20..34 repeats 0..12, with similarity 0.96",
    "  C 34..40 is heard once",
    "  B 40..49 repeats 12..20, with similarity 0.94",
    "Excerpt: [60, 62, 64, 60, 65, 64, 62, 55, 57, 59, 60, 55]",
  ]
}
