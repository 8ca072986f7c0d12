// Skews that last over many stages.
import json
import random
import ./helpers { draw_shares, even_split, has_six_figures, plan_e, plan_of, restarted, restored }
import ./ratio_alarm { CheckError, Checkpoint, Monitor }

// Starts with the first of these shares, and ramps to each of the others.
fn ramped_through(shares: [List<Int>]) -> Monitor {
  var monitor = Monitor.new(plan_of(shares[0]))
  for later in shares[1..] { monitor.ramp(later) }
  monitor
}

test "a slight skew is caught over many stages with the same shares" {
  stages = each(100, 1_000)
  var monitor = ramped_through(List.filled<List<Int>>(stages, [500_000, 500_000]))
  expect monitor.check_stages(List.filled<List<Int>>(stages, [5_050, 4_950])) == :alarmed
}

test "a monitor that never ramps gives the one stage's own p-value" {
  var monitor = even_split()
  expect monitor.check([505_000, 495_000]) == :alarmed
  expect has_six_figures(monitor.p_value, 6.41080e-21)
}

// The first arm's share slides from 60% to 40.2%, and it has this many extra users in each stage.
fn after_sliding(extra: Int) -> Monitor {
  var monitor =
    ramped_through(List.filled_by<List<Int>>(100, k => [600_000 - 2_000 * k, 400_000 + 2_000 * k]))
  _ = monitor.check_stages(monitor.shares_by_stage.map(shares => {
    row: List<Int> = [shares[0] / 100 + extra, shares[1] / 100 - extra]
    row
  }))

  monitor
}

test "sliding shares raise no alarm by themselves" {
  monitor = after_sliding(extra: 0)
  expect monitor.status() == :watching and monitor.p_value == 1.0
}

test "a slight skew is caught as the shares slide, and a restart keeps the alarm" {
  monitor = after_sliding(extra: 50)
  expect monitor.status() == :alarmed
  expect has_six_figures(monitor.p_value, 1.30731e-20)
  expect restarted(monitor).status() == :alarmed
}

type ArmCount = Int where 2 <= it <= 5
type StageCount = Int where 1 <= it <= 1_000

// No arm's share is below 5%, so in one stage this loss would be caught many times over.
test "an arm that loses 3% of two million users is caught, however they're cut into stages" (
  seed: u64,
  arms: ArmCount,
  stages: StageCount,
) {
  var rng = random.new(seed)
  var monitor = Monitor.new(plan_of(draw_shares(edit rng, arms, block: 50_000)))
  while monitor.stage() + 1 < stages {
    match rng.below(3) {
      0 => monitor.ramp(draw_shares(edit rng, arms, block: 50_000))
      1 => monitor.ramp(monitor.shares_by_stage[monitor.stage()])
      else => monitor.undo_ramp() catch :no_ramp_left {}
    }
  }

  sound = monitor.shares_by_stage.map(row => row.map(share => share * 2 / stages))
  var skewed = copy sound
  loser = rng.below(arms)
  for edit row in skewed { row[loser] = row[loser] * 97 / 100 }
  expect monitor.check_stages(skewed) == :alarmed

  expect ramped_through(monitor.shares_by_stage).check_stages(sound) == :watching
}

const saved_before_pooling = `{"name":"e","arms":[{"name":"a","share":500000},`
  + `{"name":"b","share":500000}],"false_alarm_rate":0.001,"worst_counts":[],"counts":[],`
  + `"stages":{"ramps":[[800000,200000]],"worst_counts":[[5000,5000],[8182,1818]],`
  + `"counts":[[5000,5000],[8182,1818]]}}`

// Pooled, these counts would give 0.0014.
test "the upgrade doesn't clear an alarm" {
  monitor = restored(plan_e(), saved_before_pooling)
  expect monitor.status() == :alarmed and monitor.stage() == 1 and monitor.rule == :product
  expect has_six_figures(monitor.p_value, 0.000711282)
  expect json.encode(monitor.checkpoint()) == saved_before_pooling
}

test "the upgrade doesn't raise an alarm, and nor does a later ramp or restart" {
  pooled = after_sliding(extra: 50)
  saved = json.encode(pooled.checkpoint()).replace("pooled_stages", "stages")
  var monitor = restored(pooled.plan, saved)
  expect monitor.status() == :watching and monitor.p_value == 1.0

  monitor.ramp([500_000, 500_000])
  monitor = restarted(monitor)
  expect monitor.check_stages(monitor.counts_by_stage) == :watching and monitor.p_value == 1.0
}

// This is how a version from before pooling reads it, since a reader skips fields that it doesn't
// know.
test "a pooled checkpoint that has lost its stages is refused" {
  var monitor = Monitor.new(plan_e())
  monitor.ramp([800_000, 200_000])
  if each(false, true) { monitor.undo_ramp() }
  saved = json.encode(monitor.checkpoint()).replace("pooled_stages", "unknown")
  expect restored(plan_e(), saved) fails CheckError.wrong_size(_)
}

test "a checkpoint with stages under both rules is refused" {
  var checkpoint = json.decode<Checkpoint>(saved_before_pooling)
  checkpoint.pooled_stages = checkpoint.stages
  expect Monitor.restore(plan_e(), checkpoint) fails CheckError.wrong_rows(_)
}
