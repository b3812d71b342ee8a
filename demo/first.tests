import system { FakeLog, FakeStdout }

const readme: [u8] = embed "../README.md"
const program: [u8] = embed "first.stet"

test "the README shows this program, as a user would import it, and all that it prints" {
  var stdout = FakeStdout.new()
  code = with Console = edit stdout, Log = FakeLog.new() { main() }
  as_a_user = program.utf8_lossy().replace("import extremes", "import local/extremes")
  expect code == 0
  expect readme.contains("```stet\n{as_a_user}```")
  expect readme.contains("```text\n{stdout.out.utf8_lossy()}```")
}
