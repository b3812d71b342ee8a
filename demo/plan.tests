import system { FakeLog, FakeStdout }

test "the plan prints its chance, and then the capacities that the README quotes" {
  var stdout = FakeStdout.new()
  code = with Console = edit stdout, Log = FakeLog.new() { main() }
  printed = stdout.out.utf8_lossy()
  expect code == 0
  expect printed.lines() == [
    "10-year chance of passing 175: 18.857% (95% interval 3.0686% to 60.447%)",
    "10-year capacity for a 10% chance: 179.22 (95% interval 170.41 to 199.00)",
    "10-year capacity for a 10% chance: 213.50 (95% interval 203.96 to 234.40)",
    "10-year capacity for a 10% chance, in units of 25: 200.00 (95% interval 150.00 to 200.00)",
  ]
}
