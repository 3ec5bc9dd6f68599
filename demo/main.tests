import system { FakeLog, FakeStdout }

test "the demo finds the greener cell in one pass, and shows a refusal" {
  var stdout = FakeStdout.new()
  code = with Console = edit stdout, Log = FakeLog.new() { main() }
  printed = stdout.out.utf8_lossy()
  expect code == 0
  expect printed.contains("|     .::------===------::. .-=+*#%%%@@@@@@@%%%#*+=-.    |")
  expect printed.contains("|    .-=+*#%%%@@@@@@@%%%#*+=-. .::------===------::.     |")
  expect printed.contains("Passes: 1. Bytes of temporary arrays: 0.")
  expect printed.ends_with("subtract: the row axis has length 13, which doesn't fit length 5\n")
}
