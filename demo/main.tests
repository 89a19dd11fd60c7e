import system { FakeLog, FakeStdout }

test "the shadow pass fetches less as the device allows more buffers" {
  var stdout = FakeStdout.new()
  code = with Console = edit stdout, Log = FakeLog.new() { main() }
  expect code == 0

  // Six boxes have 48 corners.
  printed = stdout.out.utf8_lossy()
  expect printed.lines().filter(line => line.contains("shadow")) == [
    "  shadow binds [0]: 48 vertices, 768 bytes a draw",
    "  shadow binds [0]: 48 vertices, 768 bytes a draw",
    "  shadow binds [0]: 48 vertices, 1728 bytes a draw",
  ]
}
