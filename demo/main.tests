import system { FakeLog, FakeStdout }

test "the race is scored" {
  var stdout = FakeStdout.new()
  code = with Console = edit stdout, Log = FakeLog.new() { main() }
  expect code == 0
  expect stdout.out.utf8_lossy().lines() == [
    "Add the second leg to every time: 51 compares, 51 writes",
    "Disqualify bib 13: 1 compare, 1 write",
    "Step through the juniors: 1 compare, 0 writes",
    "  bib 12, 2802 s",
    "  bib 14, 2767 s",
    "Find the fastest junior: 14 compares, 0 writes",
    "  bib 14, 2767 s",
    "Rank everyone: 34 compares, 0 writes",
    "  bib 15, 2551 s",
    "  bib 11, 2725 s",
    "  bib 14, 2767 s",
    "  bib 12, 2802 s",
  ]
}
