import random
import ./plan { Arm, Plan }
import ./ratio_alarm { Checkpoint, Monitor, Rule, SavedStages }

// Names the arms "0", "1" and so on.
pub fn arms_of(shares: [Int]) -> List<Arm> {
  List.filled_by(shares.size, at => Arm { name: "{at}", share: shares[at] })
}

pub fn plan_of(shares: [Int], rate: F64 = 0.001) -> Plan { Plan.new("test", arms_of(shares), rate) }

// A monitor with no users yet. Only a checkpoint can give one the product rule.
pub fn monitor_under(rule: Rule, plan: Plan) -> Monitor {
  monitor = Monitor.new(plan)
  if rule == :pooled { return monitor }

  stages = SavedStages { ramps: [], worst_counts: [monitor.counts], counts: [monitor.counts] }
  Monitor.restore(plan, Checkpoint { ..monitor.checkpoint(), worst_counts: [], counts: [], stages })
}

// Takes a checkpoint's JSON under the product rule, and returns it as this rule would have saved
// it.
pub fn saved_under(rule: Rule, saved: Str) -> Text {
  saved.replace(`"stages"`, if rule == :pooled { `"pooled_stages"` } else { `"stages"` })
}

pub const most_arms = 40

// Generated weights for a plan's arms, of which some may be far smaller than others.
pub type Weights = List<u8> where 1 <= it.size <= most_arms

// The first arm gets whatever rounding leaves over.
pub fn shares_of(weights: Weights) -> List<Int> {
  cubes = weights.map(weight => Int(weight).pow(3))
  var shares = cubes.map(cube => 1 + cube * (1_000_000 - cubes.size) / (cubes.sum() + 1))
  shares[0] += 1_000_000 - shares.sum()
  shares
}

// Any split of the buckets between this many arms, in whole blocks of this size.
pub fn draw_shares(edit rng: random.Rng, arms: Int, block: Int = 1) -> List<Int> {
  var cuts = Set.of([0, 1_000_000])
  while cuts.size <= arms { cuts.add(rng.below(1_000_000 / block) * block) }
  ends = cuts.keys().sorted()
  List.filled_by(arms, at => ends[at + 1] - ends[at])
}

pub fn is_close(actual: F64, wanted: F64) -> Bool {
  (actual - wanted).abs() <= 1e-11 * max(1.0, wanted.abs())
}
