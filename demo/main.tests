import system { FakeLog, FakeStdout }

test "the demo's bug stops assignment until the override" {
  var stdout = FakeStdout.new()
  code = with Console = edit stdout, Log = FakeLog.new() { main() }
  expect code == 0
  expect stdout.out.utf8_lossy().lines().last_items(4) == [
    "minute 73: [36523, 35350], p = 0.00068, alarmed",
    "ann stays out of the experiment: assignment has stopped, because the traffic split looks broken",
    "An operator finds that only the logging is at fault, and overrides the alarm.",
    "ann gets the old page, tagged as after an override",
  ]
}
