import system { FakeLog, FakeStdout }

test "every page is swapped back in, and compaction releases about half" {
  var stdout = FakeStdout.new()
  code = with Console = edit stdout, Log = FakeLog.new() { main() }
  expect code == 0
  expect stdout.out.utf8_lossy().lines() == [
    "1100 bytes: 11 slots across 3 pages",
    "2100 bytes: 15 slots across 8 pages",
    "2900 bytes: 7 slots across 5 pages",
    "Both apps are idle: 3000 blobs in 1524 pages",
    "The camera woke up: 1500 blobs in 1524 pages",
    "Compaction released 754 pages: 1500 blobs in 770 pages",
    "The map woke up: 0 blobs in 0 pages",
  ]
}
