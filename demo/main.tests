import system { FakeLog, FakeStdout }

test "the demo finds the harbor's rules, and ignores the temperature" {
  var stdout = FakeStdout.new()
  code = with Console = edit stdout, Log = FakeLog.new() { main() }
  printed = stdout.out.utf8_lossy()
  expect code == 0 and not printed.contains("temperature")
  expect printed.contains("if sky is fog then canceled")
  expect printed.contains("if sky is not fog and wind > 35.5 then canceled")
  expect printed.contains("In rain and a wind of 28: late")
}
