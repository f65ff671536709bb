import system { FakeLog, FakeStdout }

test "the demo prints the harbor, and can't erase the border" {
  var stdout = FakeStdout.new()
  code = with Console = edit stdout, Log = FakeLog.new() { main() }
  printed = stdout.out.utf8_lossy()
  expect code == 0
  expect printed.contains("  ......~~~\n  ..##~~~~~\n  .###~~~~~\n  .......!~\n")
  expect printed.contains("because two of its coordinates share a cell")
}
