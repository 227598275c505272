import system { FakeLog, FakeStdout }

test "the demo ranks its suppliers" {
  var stdout = FakeStdout.new()
  code = with Console = edit stdout, Log = FakeLog.new() { main() }
  expect code == 0
  expect stdout.out.utf8_lossy().lines() == [
    "Acme can ship 2 kits. One of them:",
    "  1 x board",
    "  3 x bolt",
    "  2 x screw",
    "  1 x screw in place of bolt",
    "Cole stocks lead paint",
    "Birch lacks 2 x bolt",
    "Dale lacks 1 x board, lacks 2 x screw, lacks 4 x bolt",
  ]
}
