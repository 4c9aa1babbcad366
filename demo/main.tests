import system { FakeLog, FakeStdout }

test "the burst is absorbed, and the overload is shed while answers stay prompt" {
  var stdout = FakeStdout.new()
  code = with Console = edit stdout, Log = FakeLog.new() { main() }
  expect code == 0
  expect stdout.out.utf8_lossy().lines() == [
    "       phase    answered    rejected median wait  overloaded",
    "      steady         200           0         0ms         0ms",
    "       burst           5           0         2ms         0ms",
    "        lull          45           0        25ms         0ms",
    "    overload        1000         980         0ms       888ms",
    "       quiet          10          10        11ms         9ms",
    "   recovered         200           0         0ms         0ms",
  ]
}
