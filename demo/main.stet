// A checkout page is tested on a thousand users a minute. From the 30th minute, a bug loses 5% of
// the new page's users before they're logged.
import ratio_alarm { Arm, Monitor, Plan }

fn main() {
  arms = [Arm { name: "old", share: 500_000 }, Arm { name: "new", share: 500_000 }]
  var monitor = Monitor.new(Plan.new("checkout", arms, false_alarm_rate: 0.001))
  var logged = [0, 0]

  for minute in 1..=240 {
    for visitor in 0..1_000 {
      assignment = monitor.assign("user-{minute}-{visitor}")
      is_lost = minute >= 30 and assignment.arm == "new" and visitor % 20 == 0
      if not is_lost { logged[assignment.position] += 1 }
    }

    status = monitor.check(logged)
    if minute % 10 == 0 or status == :alarmed {
      Console.print("minute {minute}: {logged}, p = {monitor.p_value.to_fixed(5)}, {status}")
    }

    if status == :alarmed { break }
  }

  show_assignment(monitor, "ann")

  Console.print("An operator finds that only the logging is at fault, and overrides the alarm.")
  monitor.override_alarm("the users saw the right page, and their logs can be recovered")
  show_assignment(monitor, "ann")
}

fn show_assignment(monitor: Monitor, user: Str) {
  assignment = monitor.assign(user) catch halted {
    Console.print("{user} stays out of the experiment: {halted}")
    return
  }

  tag = if assignment.is_after_override { ", tagged as after an override" } else { "" }
  Console.print("{user} gets the {assignment.arm} page{tag}")
}
