import sim
import system { FakeLog, FakeStdout }

test "the report is passed twice, and then runs" {
  sim.set_max_delay(0ms)
  var stdout = FakeStdout.new()
  code = with Console = edit stdout, Log = FakeLog.new() { main() }
  expect code == 0
  expect stdout.out.utf8_lossy().lines() == [
    "query 1 runs",
    "query 2 runs",
    "report waits: query 1 holds 1 connection",
    "report waits: query 2 holds 1 connection",
    "query 3 runs",
    "report runs",
    "report has its rows, and gives the connections back",
    "query 4 runs",
    "report is done with its 2 memory",
  ]
}
