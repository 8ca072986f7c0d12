#!/bin/sh
# Releases a program that uses most of the package, and one that reaches it through another package.
. test/importers.sh

start everything
release <<'END'
import json
import acme/ratio_alarm { Arm, Checkpoint, Monitor, Plan }

fn main() {
  arms = [Arm { name: "old", share: 990_000 }, Arm { name: "new", share: 10_000 }]
  plan = Plan.new("checkout", arms, 0.001)
  var monitor = Monitor.new(plan)
  monitor.ramp([500_000, 500_000])
  monitor.undo_ramp()
  _ = monitor.check_stages([[99, 1], [6_000, 5_000], [0, 0]])
  monitor = Monitor.restore(plan, json.decode<Checkpoint>(json.encode(monitor.checkpoint())))
  before = "{monitor.status()} in stage {monitor.stage()}"
  monitor.override_alarm("a crawler")
  Console.print("{before}, and then bo gets {monitor.assign("bo").arm}")
}
END
prints 'alarmed in stage 2, and then bo gets old'

start even
cat > even.stet <<'END'
pub module

import acme/ratio_alarm { Arm, Monitor, Plan }

pub fn verdict(counts: [Int]) -> Text {
  arms = [Arm { name: "a", share: 500_000 }, Arm { name: "b", share: 500_000 }]
  var monitor = Monitor.new(Plan.new("even", arms, 0.001) catch e { return "{e}" })
  status = monitor.check(counts) catch e { return "{e}" }
  "{status}"
}
END
quietly stet release

start indirect
quietly stet add "$work/even" acme/even
release <<'END'
import acme/even

fn main() { Console.print(even.verdict([5_300, 4_700])) }
END
prints 'alarmed'
