import system { FakeLog, FakeStdout }

test "Ann and Cy share a statement, and Anna comes later" {
  var stdout = FakeStdout.new()
  code = with Console = edit stdout, Log = FakeLog.new() { main() }
  expect code == 0

  printed = stdout.out.utf8_lossy()
  expect printed.lines().map(line => line.cut(':').0) == ["rows [0, 3]", "rows [1]", "rows [2]"]
}
