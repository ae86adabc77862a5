import system { FakeLog, FakeStdout }

test "the feed prints what README.md shows" {
  var stdout = FakeStdout.new()
  code = with Console = edit stdout, Log = FakeLog.new() { main() }
  expect code == 0
  expect stdout.out.utf8_lossy() == "rows [1, 3], which replace [0, 2]\n"
}
