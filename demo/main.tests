import system { FakeLog, FakeStdout }

test "the night ends with the old volume removable and the edits kept" {
  var stdout = FakeStdout.new()
  code = with Console = edit stdout, Log = FakeLog.new() { main() }
  expect code == 0
  expect stdout.out.utf8_lossy().ends_with("""
    Dawn: 0 directories and 0 files to go, removable
    /papers/comet/log says: seeing 1.2, comet confirmed
    /nights has 30 nights, with 13 gone and 31 new

    """)
}
