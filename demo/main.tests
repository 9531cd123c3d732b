import system { FakeLog, FakeStdout }

test "the demo draws a book, and skips a step on the way back" {
  var stdout = FakeStdout.new()
  code = with Console = edit stdout, Log = FakeLog.new() { main() }
  expect code == 0
  output = stdout.out.utf8_lossy()
  expect output.contains("| list             |##| detail           |\n")
  expect output.contains("Back 2 steps: detail shows another item\n")
}

test "the demo drags a divider, and turns the device" {
  var stdout = FakeStdout.new()
  code = with Console = edit stdout, Log = FakeLog.new() { main() }
  expect code == 0
  output = stdout.out.utf8_lossy()
  expect output.contains("The list's divider is at 320, and goes from 280 to 740\n")
  expect output.contains("| list                   | | detail                    |\n")
  expect output.contains("| list              | | detail         |\n")
}
