import system { FakeLog, FakeStdout }

test "the demo prints what each edit moved" {
  var stdout = FakeStdout.new()
  with Console = edit stdout, Log = FakeLog.new() { main() }
  expect stdout.out.utf8_lossy().lines() == [
    "Add a note: moved 1,376 bytes, leaving 1,000,001 notes in rings of 4096",
    "Paste a phrase: moved 3,332 bytes, leaving 1,000,004 notes in rings of 4096",
    "Cut a passage: moved 800 bytes, leaving 995,908 notes in rings of 4096",
    "Keep the opening: moved 420 bytes, leaving 105 notes in rings of 32",
    "It ends with 63/80 72/127 74/80 76/80 77/80 64/80",
  ]
}
