// Ramps ten arms 1,000 times to drawn shares. With a check of every stage, a restart and 100,000
// assignments, that has to take under 10 seconds. So do the ramps together with undoing them all.
import random
import ratio_alarm { Arm, Monitor, Plan }
import ./programs { Failed, restarted }

const arms = 10

fn main() {
  plan = Plan.new("ramps", List.filled_by(arms, at => Arm { name: "{at}", share: 100_000 }), 0.001)
  var monitor = Monitor.new(plan), rng = random.new(8)

  started = Clock.monotonic()
  for _ in 0..1_000 { monitor.ramp(draw_shares(edit rng)) }
  ramps_took = Clock.monotonic() - started
  status = monitor.check_stages(monitor.shares_by_stage.map(row => row.map(share => share / 10)))
  restored = restarted(monitor)
  for id in 0..100_000 {
    if restored.assign("{id}").stage != 1_000 { fail Failed { what: "user {id}'s stage is wrong" } }
  }

  took = Clock.monotonic() - started
  Console.print("took {took}")
  if took >= 10s { fail Failed { what: "it took {took}" } }
  if status != :watching { fail Failed { what: "a sound split was {status}" } }

  var buckets = List.filled(arms, 0)
  for bucket in 0..1_000_000 {
    position = monitor.assign_bucket(bucket).position
    if restored.assign_bucket(bucket).position != position {
      fail Failed { what: "the restart moved bucket {bucket}" }
    }

    buckets[position] += 1
  }

  if buckets != monitor.shares_by_stage[1_000] {
    fail Failed { what: "the arms have {buckets}, not {monitor.shares_by_stage[1_000]}" }
  }

  expect_all_undone(edit monitor, ramps_took)
}

fn expect_all_undone(edit monitor: Monitor, ramps_took: Duration) {
  started = Clock.monotonic()
  for _ in 0..1_000 { monitor.undo_ramp() }
  took = ramps_took + (Clock.monotonic() - started)
  Console.print("the ramps and the undos took {took}")
  if took >= 10s { fail Failed { what: "the ramps and the undos took {took}" } }

  restored = restarted(monitor)
  for bucket in 0..1_000_000 {
    positions = (monitor.assign_bucket(bucket).position, restored.assign_bucket(bucket).position)
    if positions != (bucket / 100_000, bucket / 100_000) {
      fail Failed { what: "after the undos and a restart, bucket {bucket} went to {positions}" }
    }
  }
}

fn draw_shares(edit rng: random.Rng) -> List<Int> {
  var cuts = Set.of([0, 1_000_000])
  while cuts.size <= arms { cuts.add(rng.below(1_000_000)) }
  ends = cuts.keys().sorted()
  List.filled_by(arms, at => ends[at + 1] - ends[at])
}
