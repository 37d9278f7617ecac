import system { FakeLog, FakeStdout }

test "the first and last tasks read the board from one frame" {
  var stdout = FakeStdout.new()
  code = with Console = edit stdout, Log = FakeLog.new() { main() }
  expect code == 0
  expect stdout.out.utf8_lossy().starts_with("""
    Task 0 reads hello at 8000000000000000, in frame 16000.
    Task 3999 reads hello at 8000000000f9f000, in frame 16000.
    """)
}
