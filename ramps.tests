// Experiments whose shares change as they run.
import ./helpers { checkout_plan, has_six_figures, monitor_under, plan_of }
import ./ratio_alarm { Assignment, CheckError, Halted, Monitor, RampError, Rule }

pub fn placed(assignment: Assignment) -> (Text, Int, Bool) {
  (assignment.arm, assignment.stage, assignment.is_after_override)
}

fn ramped_checkout(rule: Rule = :pooled) -> Monitor {
  var monitor = monitor_under(rule, checkout_plan(990_000))
  monitor.ramp([500_000, 500_000])
  _ = monitor.check_stages([[104_940, 1_060], [5_040, 4_960]])
  monitor
}

pub fn alarmed_checkout(rule: Rule = :pooled) -> Monitor {
  var monitor = ramped_checkout(rule)
  _ = monitor.check_stages([[104_940, 1_060], [10_400, 9_600]])
  monitor
}

test "a ramp opens a stage, while the earlier one's logs still arrive" {
  var monitor = Monitor.new(checkout_plan(990_000))
  expect monitor.check([99_000, 1_000]) == :watching and monitor.p_value == 1.0
  expect placed(monitor.assign("ann")) == ("old", 0, false)
  expect placed(monitor.assign("bo")) == ("old", 0, false)

  monitor.ramp([500_000, 500_000])
  expect monitor.stage() == 1
  expect monitor.shares_by_stage == [[990_000, 10_000], [500_000, 500_000]]
  expect monitor.counts_by_stage == [[99_000, 1_000], [0, 0]]
  expect placed(monitor.assign("ann")) == ("old", 1, false)
  expect placed(monitor.assign("bo")) == ("new", 1, false)
  expect placed(monitor.assign_bucket(995_000)) == ("new", 1, false)

  expect monitor.check_stages([[99_000, 1_000], [5_040, 4_960]]) == :watching
  expect monitor.check_stages([[104_940, 1_060], [5_040, 4_960]]) == :watching
  expect monitor.p_value == 1.0 and monitor.counts == [109_980, 6_020]
}

pub fn expect_unchanged(monitor: Monitor, before: Monitor) {
  expect monitor.shares_by_stage == before.shares_by_stage
  expect monitor.counts_by_stage == before.counts_by_stage and monitor.counts == before.counts
  expect monitor.worst_counts_by_stage == before.worst_counts_by_stage
  expect monitor.worst_counts == before.worst_counts and monitor.p_value == before.p_value
  for bucket in 0..1_000_000 by 1_000 {
    expect monitor.assign_bucket(bucket) == before.assign_bucket(bucket)
  }
}

test "a check of one row is rejected after a ramp" {
  var monitor = ramped_checkout()
  expect monitor.check([120_000, 7_000]) fails CheckError(error)
    and "{error}" == "expected a row of counts for each of 2 stages, but got 1"
  expect_unchanged(monitor, ramped_checkout())
}

test "a staged check is rejected whole, and says why" {
  (rows, reason): (List<List<Int>>, Text) = each(
    ([[104_939, 1_060], [9_000, 9_000]], "in stage 0, arm old's count fell from 104940 to 104939"),
    ([[200_000, 1_060], [9_000, 4_959]], "in stage 1, arm new's count fell from 4960 to 4959"),
    (
      [[104_940, 1_060], [5_040, 4_960], [0, 0]],
      "expected a row of counts for each of 2 stages, but got 3",
    ),
    ([], "expected a row of counts for each of 2 stages, but got 0"),
    ([[104_940, 1_060], [5_040]], "in stage 1, expected a count for each of 2 arms, but got 1"),
    (
      [[104_940, 1_060, 0], [5_040, 4_960]],
      "in stage 0, expected a count for each of 2 arms, but got 3",
    ),
    (
      [[104_940, 1_060], [Int.max_value(), 4_960]],
      "arm old's total over the stages is above 9223372036854775807",
    ),
  )

  var monitor = ramped_checkout()
  expect monitor.check_stages(rows) fails CheckError(error) and "{error}" == reason
  expect_unchanged(monitor, ramped_checkout())
}

test "an arm's total may be 2^63 - 1, and no more" {
  var monitor = ramped_checkout()
  most = Int.max_value()
  _ = monitor.check_stages([[104_940, 1_060], [most - 104_940, most - 1_060]])
  expect monitor.counts == [most, most]
  expect monitor.check_stages([
    [104_940, 1_061],
    [most - 104_940, most - 1_060],
  ]) fails :total_too_large("new")
}

test "a ramp to bad shares is refused, and says why" {
  (shares, reason): (List<Int>, Text) = each(
    ([1_000_000, 0], "arm new needs a positive share, not 0"),
    ([-1, 1_000_001], "arm old needs a positive share, not -1"),
    ([500_000, 499_999], "the shares add up to 999999 parts, not 1000000"),
    (
      [Int.max_value(), Int.max_value()],
      "the shares add up to 18446744073709551614 parts, not 1000000",
    ),
    ([400_000, 300_000, 300_000], "expected a share for each of 2 arms, but got 3"),
    ([1_000_000], "expected a share for each of 2 arms, but got 1"),
  )

  var monitor = ramped_checkout()
  expect monitor.ramp(shares) fails RampError(error) and "{error}" == reason
  expect_unchanged(monitor, ramped_checkout())
}

test "a skew in a later stage stops both assignment and ramps" {
  (rule, p_value) = each((Rule.pooled, 2.29251e-5), (Rule.product, 1.14750e-5))
  var monitor = alarmed_checkout(rule)
  expect monitor.status() == :alarmed and has_six_figures(monitor.p_value, p_value)
  expect monitor.worst_counts == [115_340, 10_660]
  expect monitor.assign("ann") fails Halted {}
  expect monitor.ramp([990_000, 10_000]) fails :alarmed
  expect monitor.stage() == 1
  expect "{RampError.alarmed}" == "the shares can't change, because the traffic split looks broken"
}

test "an overridden monitor may ramp, and its assignments stay tagged" {
  var monitor = alarmed_checkout()
  monitor.override_alarm("a crawler")
  monitor.ramp([990_000, 10_000])
  expect placed(monitor.assign_bucket(505_000)) == ("new", 2, true)
  expect placed(monitor.assign_bucket(995_000)) == ("old", 2, true)
}

test "evidence adds up over stages that wouldn't raise the alarm alone" {
  (rule, p_value) = each((Rule.pooled, 0.000193419), (Rule.product, 0.000195048))
  var monitor = monitor_under(rule, plan_of([500_000, 500_000]))
  expect monitor.check([5_170, 4_830]) == :watching
  before = monitor.p_value
  expect has_six_figures(before, 0.0173063)

  monitor.ramp([800_000, 200_000])
  expect monitor.p_value == before
  expect monitor.check_stages([[5_170, 4_830], [8_140, 1_860]]) == :alarmed
  expect has_six_figures(monitor.p_value, p_value)

  var alone = Monitor.new(plan_of([800_000, 200_000]))
  expect alone.check([8_140, 1_860]) == :watching
}

test "the p-value is right when neither stage's factor fits a float" {
  shares = List.filled(1_000, 1_000)
  (rule, p_value) = each((Rule.pooled, 1.25147e-21), (Rule.product, 6.25734e-22))
  var monitor = monitor_under(rule, plan_of(shares))
  monitor.ramp(shares)

  var rows = [List.filled(1_000, 1_000_000), List.filled(1_000, 0)]
  rows[1][0] = 1_220
  expect monitor.check_stages(rows) == :watching and monitor.p_value == 1.0
  rows[1][0] = 1_240
  expect monitor.check_stages(rows) == :alarmed and has_six_figures(monitor.p_value, p_value)
}
