// What the tests of several subjects share.
import json
import random
import ./plan { Arm, Plan }
import ./ratio_alarm { Bucket, Checkpoint, Monitor, Rule, SavedStages }

// Names the arms "0", "1" and so on.
pub fn arms_of(shares: [Int]) -> List<Arm> {
  List.filled_by(shares.size, at => Arm { name: "{at}", share: shares[at] })
}

pub fn plan_of(shares: [Int], rate: F64 = 0.001) -> Plan { Plan.new("test", arms_of(shares), rate) }

pub fn even_split(rate: F64 = 0.001) -> Monitor { Monitor.new(plan_of([500_000, 500_000], rate)) }

// README.md's experiment. A user's bucket depends on its name.
pub fn checkout_plan(old_share: Int) -> Plan {
  arms = [Arm { name: "old", share: old_share }, Arm { name: "new", share: 1_000_000 - old_share }]
  Plan.new("checkout", arms, 0.001)
}

// An even split whose names are short, for checkpoints that are written out in full.
pub fn plan_e() -> Plan {
  Plan.new("e", [Arm { name: "a", share: 500_000 }, Arm { name: "b", share: 500_000 }], 0.001)
}

// Restores a monitor from a checkpoint's JSON.
pub fn restored(plan: Plan, saved: Str) -> Monitor {
  Monitor.restore(plan, json.decode<Checkpoint>(saved))
}

// Saves a monitor as JSON, and restores it.
pub fn restarted(monitor: Monitor) -> Monitor {
  restored(monitor.plan, json.encode(monitor.checkpoint()))
}

// A monitor with no users yet. Only a checkpoint can give one the product rule.
pub fn monitor_under(rule: Rule, plan: Plan) -> Monitor {
  monitor = Monitor.new(plan)
  if rule == :pooled { return monitor }

  stages = SavedStages { ramps: [], worst_counts: [monitor.counts], counts: [monitor.counts] }
  Monitor.restore(plan, Checkpoint { ..monitor.checkpoint(), worst_counts: [], counts: [], stages })
}

pub const most_arms = 40

// Generated weights for a plan's arms, of which some may be far smaller than others.
pub type Weights = List<u8> where 1 <= it.size <= most_arms

// The first arm gets whatever rounding leaves over.
pub fn shares_of(weights: Weights) -> List<Int> {
  cubes = weights.map(weight => Int(weight).pow(3))
  var shares = cubes.map(cube => 1 + cube * (1_000_000 - cubes.size) / (cubes.sum() + 1))
  shares[0] += 1_000_000 - shares.sum()
  shares
}

// Any split of the buckets between this many arms, in whole blocks of this size.
pub fn draw_shares(edit rng: random.Rng, arms: Int, block: Int = 1) -> List<Int> {
  var cuts = Set.of([0, 1_000_000])
  while cuts.size <= arms { cuts.add(rng.below(1_000_000 / block) * block) }
  ends = cuts.keys().sorted()
  List.filled_by(arms, at => ends[at + 1] - ends[at])
}

// Lists each bucket whose arm isn't that of the one before, along with its arm.
pub fn edges_of(arm_at: fn(Bucket) -> Int) -> List<(Int, Int)> {
  var edges: List<(Int, Int)> = [(0, arm_at(0))]
  for bucket in 1..1_000_000 {
    arm = arm_at(bucket)
    if arm != edges[edges.size - 1].1 { edges.push((bucket, arm)) }
  }

  edges
}

pub fn has_six_figures(actual: F64, wanted: F64) -> Bool { (actual / wanted - 1.0).abs() < 5e-6 }

pub fn is_close(actual: F64, wanted: F64) -> Bool {
  (actual - wanted).abs() <= 1e-11 * max(1.0, wanted.abs())
}
