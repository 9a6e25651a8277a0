import system { FakeLog, FakeStdout }

test "the demo sends its picture, and outlives a bad link" {
  var stdout = FakeStdout.new()
  code = with Console = edit stdout, Log = FakeLog.new() { main() }
  printed = stdout.out.utf8_lossy()
  expect code == 0
  expect printed.contains("Detector 3 will be sent exactly")
  expect printed.count("One was dropped") == 1 and printed.count("came in") == 6
}
