// Runs the largest plan that there can be, which has a million arms with one part each. The
// p-values are from the textbook formula, worked to 80 digits by Python's mpmath.
import ratio_alarm { Arm, Monitor, Plan }
import ./programs { Failed, restarted }

const arms = 1_000_000

fn main() {
  plan = Plan.new("largest", List.filled_by(arms, at => Arm { name: "{at}", share: 1 }), 0.001)

  // A hundred users are spread out, and three more all land in the last arm.
  var few = List.filled_by(arms, at => if at % 10_000 == 0 { 1 } else { 0 })
  few[arms - 1] = 3
  expect_alarm(plan, few, reference: 8.04426341743857e-5)

  // With this many, a plain sum over the arms would put the p-value out by a part in 10,000.
  var many = List.filled(arms, 1_000_000_000_000)
  many[arms - 2] -= 4_451_020_555
  many[arms - 1] += 4_451_020_555
  expect_alarm(plan, many, reference: 3.34763375591113e-4)

  expect_largest_ramp()
}

// A million arms can't change their shares, so the ramp that moves the most arms has half as many.
fn expect_largest_ramp() {
  half = arms / 2
  plan = Plan.new("ramped", List.filled_by(half, at => Arm { name: "{at}", share: 2 }), 0.001)
  var monitor = Monitor.new(plan)
  monitor.ramp(List.filled_by(half, at => if at < half / 2 { 1 } else { 3 }))
  status = monitor.check_stages(monitor.shares_by_stage.map(row => row.map(share => share * 1_000)))
  if status != :watching { fail Failed { what: "a sound ramp was {status}" } }

  restored = restarted(monitor)
  for bucket in 0..1_000_000 {
    is_freed = bucket < half and bucket % 2 == 1
    position = restored.assign_bucket(bucket).position
    if position != bucket / 2 + if is_freed { half / 2 } else { 0 } {
      fail Failed { what: "after the ramp, bucket {bucket} went to arm {position}" }
    }
  }

  monitor.undo_ramp()
  undone = restarted(monitor)
  for bucket in 0..1_000_000 {
    position = undone.assign_bucket(bucket).position
    if position != bucket / 2 {
      fail Failed { what: "after the undo, bucket {bucket} went to arm {position}" }
    }
  }
}

fn expect_alarm(plan: Plan, counts: [Int], reference: F64) {
  var monitor = Monitor.new(plan)
  position = monitor.assign_bucket(arms - 1).position
  if position != arms - 1 {
    fail Failed { what: "the last bucket went to arm {position}" }
  }

  _ = monitor.check(counts)
  restored = restarted(monitor)
  if restored.status() != :alarmed or (restored.p_value / reference - 1.0).abs() > 1e-8 {
    fail Failed { what: "{restored.status()} at a p-value of {restored.p_value}, not {reference}" }
  }
}
