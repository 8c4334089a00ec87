import system { FakeStdout }

const readme: [u8] = embed "../README.md"
const source: [u8] = embed "example.stet"

test "the README shows this program, and all that it prints" {
  var stdout = FakeStdout.new()
  code = with Console = edit stdout { main() }
  expect code == 0
  expect readme.contains(concat(["```stet\n", source, "```"]))
  expect readme.contains(concat(["```text\n", stdout.out, "```"]))
}
