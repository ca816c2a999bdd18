import system { FakeLog, FakeStdout }

test "the shore gets the records that the lost frame didn't touch" {
  var stdout = FakeStdout.new()
  code = with Console = edit stdout, Log = FakeLog.new() { main() }
  expect code == 0
  expect stdout.out.utf8_lossy().lines().filter_map(line => line.strip_prefix("  shore:   ")) == [
    "tick 0's record has status (8 bytes)",
    "tick 1's record has status (8 bytes)",
    "tick 2's record has status (8 bytes), vibration (100 bytes)",
    "missed 1 frame",
    "a record had bytes in a lost frame",
    "a record had bytes in a lost frame",
    "tick 7's record has status (8 bytes), vibration (60 bytes)",
  ]
}
