import system { FakeLog, FakeStdout }

// Eight channels that never idle program 16,384 pages in 1,229 ms. Each page is then read, dropped
// by an abort, or the one that's past saving.
test "the demo keeps its channels busy, and accounts for every page" {
  var stdout = FakeStdout.new()
  code = with Console = edit stdout, Log = FakeLog.new() { main() }
  expect code == 0
  expect stdout.out.utf8_lossy().lines() == [
    "writing took 1229 ms: 4096 succeeded",
    "at the deadline, 2460 commands are blocked in 188 bytes each",
    "reading took 123 ms: 3849 succeeded, 1 failed, 246 aborted",
    "pages: 15399 read, 0 wrong, 984 dropped, 4 retries",
    "peak: 3276 commands, 16380 records, 188 bytes per blocked command",
  ]
}
