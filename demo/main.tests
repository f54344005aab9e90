import system { FakeLog, FakeStdout }

test "the demo finds gravity, the filter's response and the untrustworthy answer" {
  var stdout = FakeStdout.new()
  code = with Console = edit stdout, Log = FakeLog.new() { main() }
  expect code == 0

  lines = stdout.out.utf8_lossy().lines().map(line => copy line)
  expect lines[0] == "Gravity is about 9.72 m/s^2."
  expect lines[3] == "1 V in gives 0.505 V out, at -72.2 degrees."
  expect lines[8].ends_with("about 0 good digits")
}
