import system { FakeLog, FakeStdout }

test "the compact status is half the size, and its reading's tag is in the humidity" {
  var stdout = FakeStdout.new()
  code = with Console = edit stdout, Log = FakeLog.new() { main() }
  printed = stdout.out.utf8_lossy()
  lines = printed.lines()
  expect code == 0
  expect lines.has("     0    32  as declared") and lines.has("     0    16  compact")
  expect lines.has("    12     1      (hidden tag)") and lines.has("    12     1        humidity")
  expect lines.has("     2     1    kind") and lines.has("     8     8    wake_at, if kind is 129")
  expect lines.last() == "A faulty sensor sends [0, 0, 0, 0, 0, 0, 0, 0, 0, 0, 0, 0, 102, 0, 0, 0]"
}
