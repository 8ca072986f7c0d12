// Ramps ten arms 1,000 times to drawn shares. With a check of every stage, a restart and 100,000
// assignments, that has to take under 10 seconds.
import json
import random
import ratio_alarm { Arm, Checkpoint, Monitor, Plan }

const arms = 10

data Failed { what: Text }

fn main() {
  plan = Plan.new("ramps", List.filled_by(arms, at => Arm { name: "{at}", share: 100_000 }), 0.001)
  var monitor = Monitor.new(plan), rng = random.new(8)

  started = Clock.monotonic()
  for _ in 0..1_000 { monitor.ramp(draw_shares(edit rng)) }
  status = monitor.check_stages(monitor.shares_by_stage.map(row => row.map(share => share / 10)))
  restored = Monitor.restore(plan, json.decode<Checkpoint>(json.encode(monitor.checkpoint())))
  for id in 0..100_000 {
    if restored.assign("{id}").stage != 1_000 { fail Failed { what: "user {id}'s stage is wrong" } }
  }

  took = Clock.monotonic() - started
  Console.print("took {took}")
  if took >= 10s { fail Failed { what: "it took {took}" } }
  if status != :watching { fail Failed { what: "a sound split was {status}" } }

  var buckets = List.filled(arms, 0)
  for bucket in 0..1_000_000 {
    position = monitor.assign_bucket(bucket).position
    if restored.assign_bucket(bucket).position != position {
      fail Failed { what: "the restart moved bucket {bucket}" }
    }

    buckets[position] += 1
  }

  if buckets != monitor.shares_by_stage[1_000] {
    fail Failed { what: "the arms have {buckets}, not {monitor.shares_by_stage[1_000]}" }
  }
}

fn draw_shares(edit rng: random.Rng) -> List<Int> {
  var cuts = Set.of([0, 1_000_000])
  while cuts.size <= arms { cuts.add(rng.below(1_000_000)) }
  ends = cuts.keys().sorted()
  List.filled_by(arms, at => ends[at + 1] - ends[at])
}
