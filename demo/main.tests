import system { FakeLog, FakeStdout }

test "the demo passes over the preview and the deleted file" {
  var stdout = FakeStdout.new()
  code = with Console = edit stdout, Log = FakeLog.new() { main() }
  expect code == 0
  expect stdout.out.utf8_lossy().lines() == [
    "Back: parser.c, line 120",
    "Back: main.c, line 68",
    "Back: nowhere to go",
    "Forward: parser.c, line 120",
    "Last edit: main.c, line 65",
  ]
}
