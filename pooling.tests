// Skews that last over many stages.
import random
import ./helpers { draw_shares, even_split, has_six_figures, plan_of, restarted }
import ./ratio_alarm { Monitor }

// Starts with the first of these shares, and ramps to each of the others.
fn ramped_through(shares: [List<Int>]) -> Monitor {
  var monitor = Monitor.new(plan_of(shares[0]))
  for later in shares[1..] { monitor.ramp(later) }
  monitor
}

test "a slight skew is caught over many stages with the same shares" {
  stages = each(100, 1_000)
  var monitor = ramped_through(List.filled<List<Int>>(stages, [500_000, 500_000]))
  expect monitor.check_stages(List.filled<List<Int>>(stages, [5_050, 4_950])) == :alarmed
}

test "a monitor that never ramps gives the one stage's own p-value" {
  var monitor = even_split()
  expect monitor.check([505_000, 495_000]) == :alarmed
  expect has_six_figures(monitor.p_value, 6.41080e-21)
}

test "three arms' counts are pooled over stages whose shares differ" {
  var monitor = ramped_through([
    [200_000, 300_000, 500_000],
    [500_000, 300_000, 200_000],
    [100_000, 100_000, 800_000],
  ])

  rows: List<List<Int>> = [[2_000, 3_000, 4_800], [5_000, 3_000, 1_900], [1_000, 1_000, 7_600]]
  expect monitor.check_stages(rows) == :watching and has_six_figures(monitor.p_value, 0.666463)
}

test "a ramp before any user leaves the pooled factor with the plan's prior" {
  var monitor = ramped_through([[500_000, 500_000], [800_000, 200_000]])
  expect monitor.check_stages([[0, 0], [8_182, 1_818]]) == :alarmed
  expect has_six_figures(monitor.p_value, 0.000288109)
}

// The first arm's share slides from 60% to 40.2%, and it has this many extra users in each stage.
pub fn after_sliding(extra: Int) -> Monitor {
  var monitor =
    ramped_through(List.filled_by<List<Int>>(100, k => [600_000 - 2_000 * k, 400_000 + 2_000 * k]))
  _ = monitor.check_stages(monitor.shares_by_stage.map(shares => {
    row: List<Int> = [shares[0] / 100 + extra, shares[1] / 100 - extra]
    row
  }))

  monitor
}

test "sliding shares raise no alarm by themselves" {
  monitor = after_sliding(extra: 0)
  expect monitor.status() == :watching and monitor.p_value == 1.0
}

test "a slight skew is caught as the shares slide, and a restart keeps the alarm" {
  monitor = after_sliding(extra: 50)
  expect monitor.status() == :alarmed
  expect has_six_figures(monitor.p_value, 1.30731e-20)
  expect restarted(monitor).status() == :alarmed
}

type ArmCount = Int where 2 <= it <= 5
type StageCount = Int where 1 <= it <= 1_000

// No arm's share is below 5%, so in one stage this loss would be caught many times over.
test "an arm that loses 3% of two million users is caught, however they're cut into stages" (
  seed: u64,
  arms: ArmCount,
  stages: StageCount,
) {
  var rng = random.new(seed)
  var monitor = Monitor.new(plan_of(draw_shares(edit rng, arms, block: 50_000)))
  while monitor.stage() + 1 < stages {
    match rng.below(3) {
      0 => monitor.ramp(draw_shares(edit rng, arms, block: 50_000))
      1 => monitor.ramp(monitor.shares_by_stage[monitor.stage()])
      else => monitor.undo_ramp() catch :no_ramp_left {}
    }
  }

  sound = monitor.shares_by_stage.map(row => row.map(share => share * 2 / stages))
  var skewed = copy sound
  loser = rng.below(arms)
  for edit row in skewed { row[loser] = row[loser] * 97 / 100 }
  expect monitor.check_stages(skewed) == :alarmed

  expect ramped_through(monitor.shares_by_stage).check_stages(sound) == :watching
}
