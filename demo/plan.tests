import system { FakeLog, FakeStdout }

test "the plan prints the answers that the README shows" {
  var stdout = FakeStdout.new()
  code = with Console = edit stdout, Log = FakeLog.new() { main() }
  printed = stdout.out.utf8_lossy()
  expect code == 0
  expect printed.lines() == [
    "10-year chance of passing 175: 18.441% (95% interval 2.8350% to 60.111%)",
    "10-year capacity for a 10% chance: 179.05 (95% interval 170.20 to 198.88)",
    "10-year capacity for a 10% chance: 212.98 (95% interval 203.31 to 234.01)",
  ]
}
