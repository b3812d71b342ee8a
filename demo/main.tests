import system { FakeLog, FakeStdout }

test "the demo prints the evidence that the README shows, and then its levels" {
  var stdout = FakeStdout.new()
  code = with Console = edit stdout, Log = FakeLog.new() { main() }
  printed = stdout.out.utf8_lossy()
  expect code == 0
  expect printed.contains("69.233       119   0.136  -0.058   0.414  chosen\n")
  expect printed.lines().last_items(3) == [
    "1-year level: 98.641 (95% interval 92.805 to 108.35)",
    "10-year level: 136.45 (95% interval 117.33 to 196.44)",
    "50-year level: 170.85 (95% interval 132.53 to 332.64); warning: far beyond the record's length",
  ]
}
