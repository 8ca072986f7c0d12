#!/bin/sh
# Runs README.md's programs as they're shown there, in projects that import the package.
. test/importers.sh

# An importer proves some of the package's claims again, by other rules, so the package's own proof
# doesn't show that this can be released.
start first
example '## Watching' | release
prints 'old
watching
alarmed
assignment has stopped, because the traffic split looks broken'

start ramping
example '## Ramping' | build
prints 'stage 0: oz new, gus old
stage 1: oz new, gus new
stage 2: oz new, gus old
watching'

start ways_back
example '## When checks keep' | build
prints "arm old's count fell from 50000 to 20000
expected a row of counts for each of 2 stages, but got 1
alarmed"

# The simulations are of demo/sharing.stet, so that has to be the same program.
start sharing
example '## Saving and sharing' | sed 's|^import acme/|import |' | diff - "$package/demo/sharing.stet"

# Its callers race on real cores, 200 times from nothing saved.
always_prints() { for _ in $(seq 200); do rm -f checkout.json; prints "$1"; done; }

example '## Saving and sharing' | build
always_prints 'after a restart: alarmed'

{ example '## Saving and sharing' | sed '/^fn main/,$d'; cat; } <<'END' | build
fn main() {
  arms = [Arm { name: "old", share: 500_000 }, Arm { name: "new", share: 500_000 }]
  plan = Plan.new("checkout", arms, false_alarm_rate: 0.001)
  with Experiment = load(plan), Turns = semaphore.Semaphore.new(1) {
    _ = cores.map([[100_000, 900_000], [200_000, 800_000]], shares => {
      saved(() => Experiment.ramp(shares))
    })

    restarted = load(plan)
    Console.print("{restarted.stage()} {restarted.checkpoint() == Experiment.checkpoint()}")
  }
}
END
always_prints '2 true'
