#!/bin/sh
# Which of the package's claims an importer can prove depends on which of its code that importer
# reaches. So for each public function, this releases a package that calls no other, and then a
# program that imports that package.
. test/importers.sh

# Each line is a function's name, and then a call of it.
cat > "$work/calls" <<'END'
Checkpoint.rewound _ = saved.rewound()
Monitor.assign _ = monitor.assign("ann") catch _ { return }
Monitor.assign_bucket _ = monitor.assign_bucket(7) catch _ { return }
Monitor.check _ = monitor.check([1, 2]) catch _ { return }
Monitor.check_stages _ = monitor.check_stages([[1, 2]]) catch _ { return }
Monitor.checkpoint _ = monitor.checkpoint()
Monitor.new monitor = Monitor.new(monitor.plan)
Monitor.override_alarm monitor.override_alarm("a crawler") catch _ { return }
Monitor.ramp monitor.ramp([1, 999_999]) catch _ { return }
Monitor.ramp_from monitor.ramp_from(0, [1, 999_999]) catch _ { return }
Monitor.restore monitor = Monitor.restore(monitor.plan, saved) catch _ { return }
Monitor.stage _ = monitor.stage()
Monitor.status _ = monitor.status()
Monitor.undo_ramp monitor.undo_ramp() catch _ { return }
Monitor.undo_ramp_from monitor.undo_ramp_from(0) catch _ { return }
Plan.new _ = Plan.new("other", monitor.plan.arms, 0.5) catch _ { return }
END

# The package and the program each have a claim that follows from Monitor's, so their releases have
# to prove those.
release_package() {
  start "$1/caller"
  cat > caller.stet <<END
pub module

import acme/ratio_alarm { Checkpoint, Monitor, Plan }

pub fn call(edit monitor: Monitor, saved: Checkpoint) {
  claim 0.0 <= monitor.p_value <= 1.0

  $2
}
END
  quietly stet check --fix  # This adds the `uses` that the override needs.
  quietly stet release
}

release_program() {
  start "$1/program"
  quietly stet add "$work/$1/caller" acme/caller
  if [ "$1" = Monitor.override_alarm ]; then
    sed -i "/^package acme.caller/a\\  may use ratio_alarm.$1" package.stet
  fi

  release <<'END'
import acme/caller
import acme/ratio_alarm { Arm, Checkpoint, Monitor, Plan }

fn p_value_after_call(take plan: Plan) -> F64 {
  claim 0.0 <= result <= 1.0

  saved = Checkpoint { name: "", arms: [], false_alarm_rate: 0.5, worst_counts: [], counts: [] }
  var monitor = Monitor.new(plan)
  caller.call(edit monitor, saved)
  monitor.p_value
}

fn main() {
  arms = [Arm { name: "a", share: 500_000 }, Arm { name: "b", share: 500_000 }]
  Console.print("{p_value_after_call(Plan.new("checkout", arms, 0.001))}")
}
END
  prints 1
}

while read -r name call; do
  echo "$name"
  release_package "$name" "$call"
  release_program "$name"
done < "$work/calls"

listed=$(cut -d ' ' -f 1 "$work/calls")
[ "$(public_names)" = "$listed" ] || { echo "a function isn't listed"; exit 1; }
