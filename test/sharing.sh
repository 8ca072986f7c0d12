#!/bin/sh
# Runs README.md's shared monitor as it's shown there, and then races its callers on real cores.
set -e

package=$PWD
app=$(mktemp -d)
trap 'rm -rf "$app"' EXIT
cd "$app"

quietly() { "$@" > log 2>&1 || { cat log; exit 1; }; }

mkdir src
cp "$package/package.stet" .
quietly stet add "$package" acme/ratio_alarm
awk '/^## Sharing/ { found = 1 } found && /^```/ { fences += 1; next } fences == 1' \
  "$package/README.md" > shown

# The simulations are of demo/sharing.stet, so that has to be the same program.
sed 's|^import acme/|import |' shown | diff - "$package/demo/sharing.stet"

# Runs src/main.stet 200 times with nothing saved, and each run has to print $1.
always_prints() {
  quietly stet build src/main.stet --dev -o program
  for try in $(seq 200); do
    rm -f checkout.json
    output=$(./program 2> log) || { cat log; exit 1; }
    [ "$output" = "$1" ] || { echo "try $try: expected '$1', but got '$output'"; exit 1; }
  done
}

cp shown src/main.stet
always_prints 'after a restart: alarmed'

sed '/^fn main/,$d' shown > src/main.stet
cat >> src/main.stet <<'END'
fn main() {
  arms = [Arm { name: "old", share: 500_000 }, Arm { name: "new", share: 500_000 }]
  plan = Plan.new("checkout", arms, false_alarm_rate: 0.001)
  with Experiment = load(plan), Turns = semaphore.Semaphore.new(1) {
    _ = cores.map([[100_000, 900_000], [200_000, 800_000]], shares => {
      saved(() => Experiment.ramp(shares))
    })

    restarted = load(plan)
    Console.print("{restarted.stage()} {restarted.checkpoint() == Experiment.checkpoint()}")
  }
}
END
always_prints '2 true'
