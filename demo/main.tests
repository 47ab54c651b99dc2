import system { FakeLog, FakeStdout }

test "the demo follows an outage from its start to its end" {
  var stdout = FakeStdout.new()
  code = with Console = edit stdout, Log = FakeLog.new() { main() }
  expect code == 0
  output = stdout.out.utf8_lossy()
  rows = output.lines()
  expect rows[6].words().list().join(" ")
    == "3:00:00 720,000 2:00:00 1:59:50 to 2:00:00 - not draining"
  expect rows[8].ends_with("clears in 1:00:00 to 1:00:00")
  expect rows[11].ends_with("empty")
}
