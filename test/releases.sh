#!/bin/sh
# Releases programs that import the package. An importer proves some of the package's claims again,
# by other rules, so the package's own proof doesn't show that it can be released.
set -e

package=$PWD
work=$(mktemp -d)
trap 'rm -rf "$work"' EXIT

quietly() { "$@" > "$work/log" 2>&1 || { cat "$work/log"; exit 1; }; }

# Goes to a new project named $1, which imports the package.
start() {
  mkdir "$work/$1"
  cd "$work/$1"
  cp "$package/package.stet" .
  quietly stet add "$package" acme/ratio_alarm
}

# Releases the program on standard input, which has to print $1.
prints() {
  mkdir src
  cat > src/main.stet
  quietly stet release
  output=$(out/main)
  [ "$output" = "$1" ] || { printf 'expected:\n%s\nbut got:\n%s\n' "$1" "$output"; exit 1; }
}

# Prints README.md's first example below the heading $1.
example() {
  sed -n "/^$1/,\$p" "$package/README.md" | awk '/^```/ { fences += 1; next } fences == 1'
}

start first
example '# ratio_alarm' | prints 'old
watching
alarmed
assignment has stopped, because the traffic split looks broken'

start ways_back
example '## When checks keep' | prints "arm old's count fell from 50000 to 20000
expected a row of counts for each of 2 stages, but got 1
alarmed"

start everything
prints 'alarmed in stage 2, and then bo gets old' <<'END'
import json
import acme/ratio_alarm { Arm, Checkpoint, Monitor, Plan }

fn main() {
  arms = [Arm { name: "old", share: 990_000 }, Arm { name: "new", share: 10_000 }]
  plan = Plan.new("checkout", arms, 0.001)
  var monitor = Monitor.new(plan)
  monitor.ramp([500_000, 500_000])
  monitor.undo_ramp()
  _ = monitor.check_stages([[99, 1], [6_000, 5_000], [0, 0]])
  monitor = Monitor.restore(plan, json.decode<Checkpoint>(json.encode(monitor.checkpoint())))
  before = "{monitor.status()} in stage {monitor.stage()}"
  monitor.override_alarm("a crawler")
  Console.print("{before}, and then bo gets {monitor.assign("bo").arm}")
}
END

start even
cat > even.stet <<'END'
pub module

import acme/ratio_alarm { Arm, Monitor, Plan }

pub fn verdict(counts: [Int]) -> Text {
  arms = [Arm { name: "a", share: 500_000 }, Arm { name: "b", share: 500_000 }]
  var monitor = Monitor.new(Plan.new("even", arms, 0.001) catch e { return "{e}" })
  status = monitor.check(counts) catch e { return "{e}" }
  "{status}"
}
END
quietly stet release

start indirect
quietly stet add "$work/even" acme/even
prints 'alarmed' <<'END'
import acme/even

fn main() { Console.print(even.verdict([5_300, 4_700])) }
END
