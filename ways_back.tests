// What to do when true checks keep being rejected.
import json
import ./helpers { even_split, has_six_figures, monitor_under, plan_e, plan_of, restored }
import ./ratio_alarm { Halted, Monitor, Rule }

fn after_way_back(monitor: Monitor) -> Monitor {
  restored(monitor.plan, json.encode(monitor.checkpoint().rewound()))
}

test "after a check that was too high, the way back lets the true counts raise the alarm" {
  var monitor = even_split()
  _ = monitor.check([5_000, 5_000])
  _ = monitor.check([50_000, 50_000])
  before = monitor.checkpoint()
  expect monitor.check([20_000, 5_000]) fails :count_shrank(_)
  expect monitor.checkpoint() == before

  monitor = after_way_back(monitor)
  expect monitor.check([20_000, 5_000]) == :alarmed
}

test "the way back keeps an alarm, whether a true check raised it or the mistaken one" {
  var monitor = even_split()
  (first, mistaken) = each(([5_300, 4_700], [50_000, 50_000]), ([5_100, 4_900], [51_000, 49_000]))
  _ = monitor.check(first)
  expect monitor.check(mistaken) == :alarmed
  expect after_way_back(monitor).assign("ann") fails _
}

test "the way back forgets an override, and keeps the alarm" {
  var monitor = Monitor.new(plan_e())
  _ = monitor.check([6_000, 5_000])
  monitor.override_alarm("a crawler")
  _ = monitor.check([60_000, 60_000])

  var back = after_way_back(monitor)
  expect back.status() == :alarmed and has_six_figures(back.p_value, 2.63980e-18)
  expect back.counts == [6_000, 5_000]
  expect back.check([6_100, 5_100]) == :alarmed
  expect back.assign("ann") fails Halted {}
}

test "there's no way back from a mistaken check that gave the lowest p-value" {
  var monitor = Monitor.new(plan_e())
  _ = monitor.check([5_050, 4_950])
  expect monitor.check([50_500, 49_500]) == :watching
  expect has_six_figures(monitor.p_value, 0.0711605)

  var back = after_way_back(monitor)
  expect back.p_value == monitor.p_value and back.counts == [50_500, 49_500]
  expect back.check([6_000, 5_000]) fails :count_shrank(_)
}

test "a checker that missed a ramp or an undo is heard again once it has a row for every stage" {
  var monitor = even_split()
  monitor.ramp([300_000, 700_000])
  var rows: List<List<Int>> = [[5_000, 5_000], [6_000, 4_000]]
  if each(false, true) { monitor.undo_ramp() } else { monitor.ramp([100_000, 900_000]) }
  expect monitor.check_stages(rows) fails :wrong_rows(size) and size.stages == 3
  expect monitor.status() == :watching

  rows.grow_to(monitor.stage() + 1, [0, 0])
  expect monitor.check_stages(rows) == :alarmed
}

test "a monitor that missed a ramp takes the checker's rows once it's sent that ramp" {
  var monitor = even_split()
  rows: List<List<Int>> = [[5_000, 5_000], [6_000, 4_000]]
  expect monitor.check_stages(rows) fails :wrong_rows(size) and size.stages == 1

  monitor.ramp_from(0, [300_000, 700_000])
  expect monitor.check_stages(rows) == :alarmed
}

type Move = Int where 0 <= it <= 200
type Step = check(Move, Move) | ramp | undo

// Takes these steps with true counts, carrying on past any that an alarm refuses.
fn after_steps(rule: Rule, steps: [Step]) -> Monitor {
  var monitor = monitor_under(rule, plan_of([500_000, 500_000]))
  for step in steps {
    match step {
      :check(more_a, more_b) => {
        var rows = copy monitor.counts_by_stage
        rows[monitor.stage()][0] += more_a
        rows[monitor.stage()][1] += more_b
        _ = monitor.check_stages(rows)
      }
      :ramp => monitor.ramp([300_000, 700_000]) catch :alarmed {}
      :undo => monitor.undo_ramp() catch _ {}
    }
  }

  monitor
}

test "the way back forgets no evidence, and works unless the mistake gave the lowest p-value" (
  rule: Rule,
  steps: List<Step>,
  stage: u8,
  extra: (u16, u16),
) {
  var monitor = after_steps(rule, steps)
  true_rows = copy monitor.counts_by_stage
  true_p_value = monitor.p_value

  var too_high = copy true_rows
  too_high[Int(stage) % too_high.size][0] += extra.0
  too_high[Int(stage) % too_high.size][1] += extra.1
  _ = monitor.check_stages(too_high)

  var back = after_way_back(monitor)
  expect back.p_value == monitor.p_value and back.status() == monitor.status()
  expect back.shares_by_stage == monitor.shares_by_stage and back.rule == rule
  if monitor.p_value == true_p_value {
    _ = back.check_stages(true_rows)
    expect back.checkpoint() == after_steps(rule, steps).checkpoint()
  } else {
    expect back.check_stages(true_rows) fails :count_shrank(_) | :count_shrank_in_stage(_, _)
  }
}
