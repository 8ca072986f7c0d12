// The rules over a whole run, proved for any calls in any order. The package's users can't import
// this file.
import json
import ./ratio_alarm { Assignment, Bucket, Checkpoint, Monitor, Plan }

pub type Call =
  | check(List<Int>)
  | check_stages(List<List<Int>>)
  | ramp(List<Int>)
  | ramp_from(Int, List<Int>)
  | undo_ramp
  | undo_ramp_from(Int)
  | assign(Text)
  | assign_bucket(Bucket)
  | override_alarm(Text)
  | restart(Plan)

// Makes the calls, carrying on past any that fail, and returns the assignments that were made.
pub fn run(edit monitor: Monitor, calls: [Call]) -> List<Assignment> {
  spec had_fired = (old monitor).status() != :watching
  spec was_halted = (old monitor).status() == :alarmed
  spec was_overridden = (old monitor).status() == :overridden

  // The p-value never rises, and the alarm never clears.
  claim monitor.p_value <= old monitor.p_value
  claim if had_fired { monitor.status() != :watching }

  // Nobody lands in a broken experiment unless there's an override, and nobody does so untagged.
  claim if was_halted and not has_override(calls) { result.is_empty() }
  claim if had_fired {
    every made in result { made.is_after_override }
  }

  // Without an override, nothing is tagged.
  claim if not was_overridden and not has_override(calls) {
    every made in result { not made.is_after_override }
  }

  // No count falls, and the plan and the rule stay as they were.
  claim monitor.plan == old monitor.plan and monitor.rule == old monitor.rule
  claim every at, count in monitor.counts { count >= (old monitor.counts)[at] }

  // Only a ramp or an undo changes the shares or anyone's arm, and no stage is ever rewritten.
  claim (old monitor.shares_by_stage).is_prefix_of(monitor.shares_by_stage)
  claim if not has_ramp_or_undo(calls) {
    monitor.shares_by_stage == old monitor.shares_by_stage
      and monitor.standing() == (old monitor).standing()
      and every bucket: Bucket { monitor.arm_at(bucket) == (old monitor).arm_at(bucket) }
  }

  // Nobody is turned away before the alarm, or tagged.
  claim if monitor.status() == :watching {
    result.size == calls.count(is_assignment)
      and every made in result { not made.is_after_override }
  }

  var assignments = List<Assignment>()
  for done, call in calls {
    invariant if monitor.status() == :watching {
      assignments.size == calls[..done].count(is_assignment)
        and every made in assignments { not made.is_after_override }
    }

    invariant if not was_overridden and not has_override(calls) {
      monitor.override_reason is none and every made in assignments { not made.is_after_override }
    }

    match call {
      :check(counts) => _ = monitor.check(counts) catch _ { continue }
      :check_stages(rows) => _ = monitor.check_stages(rows) catch _ { continue }
      :ramp(shares) => monitor.ramp(shares) catch _ { continue }
      :ramp_from(stage, shares) => monitor.ramp_from(stage, shares) catch _ { continue }
      :undo_ramp => monitor.undo_ramp() catch _ { continue }
      :undo_ramp_from(stage) => monitor.undo_ramp_from(stage) catch _ { continue }
      :assign(user) => assignments.push(monitor.assign(user) catch _ { continue })
      :assign_bucket(bucket) => assignments.push(monitor.assign_bucket(bucket) catch _ { continue })
      :override_alarm(reason) => monitor.override_alarm(reason) catch _ { continue }
      :restart(plan) => monitor = restart(monitor, plan) catch _ { continue }
    }
  }

  assignments
}

spec fn is_assignment(call: Call) -> Bool { call is :assign(_) | :assign_bucket(_) }

spec fn has_override(calls: [Call]) -> Bool {
  any call in calls { call is :override_alarm(_) }
}

spec fn has_ramp_or_undo(calls: [Call]) -> Bool {
  any call in calls {
    call is :ramp(_) | :ramp_from(_, _) | :undo_ramp | :undo_ramp_from(_)
  }
}

// Ramps, and then makes the calls until one of them undoes that ramp. Returns whether one did. It
// tells that just by counting the ramps and undos that are accepted.
pub fn ramp_until_undone(edit monitor: Monitor, shares: [Int], calls: [Call]) -> Bool {
  spec before = (old monitor).standing()

  // Whatever came between, the shares and every user's arm are as they were before the ramp.
  claim if succeeds and result {
    monitor.shares_by_stage[monitor.stage()] == (old monitor.shares_by_stage)[(old monitor).stage()]
      and every bucket: Bucket { monitor.arm_at(bucket) == (old monitor).arm_at(bucket) }
  }

  monitor.ramp(shares)
  var later_ramps = 0
  for done, call in calls {
    invariant 0 <= later_ramps <= done
    invariant monitor.standing().size == before.size + 1 + later_ramps
    invariant monitor.standing()[..before.size] == before

    match call {
      :ramp(later) => monitor.ramp(later) catch _ { continue }
      :ramp_from(stage, later) => monitor.ramp_from(stage, later) catch _ { continue }
      :undo_ramp => monitor.undo_ramp() catch _ { continue }
      :undo_ramp_from(stage) => monitor.undo_ramp_from(stage) catch _ { continue }
      else => _ = run(edit monitor, [call])
    }

    if call is :ramp(_) | :ramp_from(_, _) { later_ramps += 1 }
    if call is :undo_ramp | :undo_ramp_from(_) {
      if later_ramps == 0 { return true }
      later_ramps -= 1
    }
  }

  false
}

// Saves a monitor's checkpoint as JSON, reads it back, and restores it under any plan.
pub fn restart(monitor: Monitor, plan: Plan) -> Monitor {
  // It works with the monitor's own plan, and with no other.
  claim succeeds == (plan == monitor.plan)

  // Nothing changes, except that an override is forgotten.
  claim if succeeds {
    result.plan == monitor.plan
      and result.rule == monitor.rule
      and result.shares_by_stage == monitor.shares_by_stage
      and result.counts_by_stage == monitor.counts_by_stage
      and result.counts == monitor.counts
      and result.p_value == monitor.p_value
      and result.worst_counts_by_stage == monitor.worst_counts_by_stage
      and result.worst_counts == monitor.worst_counts
  }

  // The same ramps are left to undo.
  claim if succeeds { result.standing() == monitor.standing() }

  // Every user keeps their arm.
  claim if succeeds {
    every bucket: Bucket { result.arm_at(bucket) == monitor.arm_at(bucket) }
  }

  // It neither clears an alarm nor raises one.
  claim if succeeds {
    result.status() == if monitor.status() == :watching { :watching } else { :alarmed }
  }

  saved = json.encode(monitor.checkpoint())
  checkpoint = json.decode<Checkpoint>(saved)
  prove identical(checkpoint, monitor.checkpoint())
  restored = Monitor.restore(plan, checkpoint)
  prove identical(restored.plan, monitor.plan)
  prove identical(restored.shares_by_stage, monitor.shares_by_stage)
  prove restored.p_value == monitor.p_value
  restored
}

// Takes README.md's way back from a check that was too high.
pub fn rewind(monitor: Monitor) -> Monitor {
  // It always works, and the counts are then the worst ones.
  claim succeeds and result.counts_by_stage == monitor.worst_counts_by_stage

  // It forgets no evidence, and neither clears an alarm nor raises one.
  claim if succeeds {
    result.p_value == monitor.p_value
      and result.rule == monitor.rule
      and result.status() == if monitor.status() == :watching { :watching } else { :alarmed }
  }

  // The stages, the ramps that are left to undo and every user's arm stay as they were.
  claim if succeeds {
    result.shares_by_stage == monitor.shares_by_stage
      and result.standing() == monitor.standing()
      and every bucket: Bucket { result.arm_at(bucket) == monitor.arm_at(bucket) }
  }

  Monitor.restore(monitor.plan, monitor.checkpoint().rewound())
}
