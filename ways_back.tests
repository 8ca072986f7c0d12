// What to do when true checks keep being rejected.
import json
import ./helpers { plan_of }
import ./ratio_alarm { Checkpoint, Monitor }

// A restart is all that README.md offers.
fn after_way_back(monitor: Monitor) -> Monitor {
  Monitor.restore(monitor.plan, json.decode<Checkpoint>(json.encode(monitor.checkpoint())))
}

test "after a check that was too high, the way back lets the true counts raise the alarm" {
  var monitor = Monitor.new(plan_of([500_000, 500_000]))
  _ = monitor.check([5_000, 5_000])
  _ = monitor.check([50_000, 50_000])
  before = monitor.checkpoint()
  expect monitor.check([20_000, 5_000]) fails :count_shrank(_)
  expect monitor.checkpoint() == before

  monitor = after_way_back(monitor)
  expect monitor.check([20_000, 5_000]) == :alarmed
}
