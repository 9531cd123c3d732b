import system { FakeLog, FakeStdout }

test "the demo draws a book, and skips a step on the way back" {
  var stdout = FakeStdout.new()
  code = with Console = edit stdout, Log = FakeLog.new() { main() }
  expect code == 0
  output = stdout.out.utf8_lossy()
  expect output.contains("| list             |##| detail           |\n")
  expect output.contains("Back 2 steps: detail shows another item\n")
}
