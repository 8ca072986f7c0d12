// Watches an experiment's running arm counts, and stops assignment if its traffic split is broken.

pub module

must only panic explicitly

import json { Json }
import ./buckets { Split }
import ./evidence
import ./plan { shares_in }

pub type Arm = plan.Arm
pub type Bucket = buckets.Bucket
pub type Plan = plan.Plan
pub type PlanError = plan.PlanError

pub type Status =
  | watching    // No alarm has fired.
  | alarmed     // Assignment is refused.
  | overridden  // The alarm fired, and an operator has resumed assignment.

// The state of one experiment. It's unique so that a copy, which wouldn't hear of a later alarm,
// is never made by accident. Only `new` and `restore` make one, and an importer can limit those.
pub unique type Monitor {
  pub readonly plan: Plan,
  // The counts of the last check that was accepted.
  pub readonly counts: List<Int>,
  // The lowest p-value of any check so far.
  pub readonly p_value: F64,
  // The counts that gave that p-value. After an alarm, these show which arm was off.
  pub readonly worst_counts: List<Int>,
  // What the operator said was the alarm's harmless cause.
  pub readonly override_reason: Text?,
  split: Split,
}
  claim @split.shares == shares_in(@plan) and @split.is_consecutive()
  claim @counts.size == @plan.arms.size
  claim every count in @counts { count >= 0 }
  claim @worst_counts.size == @counts.size
  claim every at, count in @worst_counts { 0 <= count <= @counts[at] }
  claim 0.0 <= @p_value <= 1.0
  claim @p_value == evidence.p_value_of([shares_in(@plan)], [@worst_counts])
  claim @p_value <= evidence.p_value_of([shares_in(@plan)], [@counts])
  claim if @p_value == 1.0 { @worst_counts.all(count => count == 0) }
  claim if @override_reason is not none { @p_value < @plan.false_alarm_rate }
  claim every method { @p_value <= old @p_value and identical(@plan, old @plan) }
  claim every method {
    every at, count in @counts { count >= (old @counts)[at] }
  }
  claim every method except [override_alarm] { @override_reason == old @override_reason }

pub fn Monitor.new(take plan: Plan) -> Monitor {
  claim identical(result.plan, old plan) and result.counts.all(count => count == 0)
  claim result.p_value == 1.0 and result.status() == :watching

  counts = List.filled(plan.arms.size, 0)
  split = Split.new(shares_in(plan))
  Monitor { plan, counts, p_value: 1.0, worst_counts: counts, override_reason: none, split }
}

pub fn Monitor.status(self) -> Status {
  claim (result == :watching) == (@p_value >= @plan.false_alarm_rate)
  claim (result == :overridden) == (@override_reason is not none)

  if @p_value >= @plan.false_alarm_rate { return :watching }
  if @override_reason is none { :alarmed } else { :overridden }
}

pub data WrongSize { arms: Size, counts: Size }
pub data Shrinkage { arm: Text, previous: Int, count: Int }
pub type CheckError = wrong_size(WrongSize) | count_shrank(Shrinkage)

CheckError is Shown {
  fn text(self) -> Text {
    match self {
      :wrong_size(size) => "expected a count for each of {size.arms} arms, but got {size.counts}"
      :count_shrank(fall) => "arm {fall.arm}'s count fell from {fall.previous} to {fall.count}"
    }
  }
}

// Takes each arm's total so far, in the plan's order. Count each user once, however often they come
// back. This can be called as often as you like.
pub fn Monitor.check(edit self, counts: [Int]) -> Status fails CheckError {
  claim succeeds
    == (counts.size == @plan.arms.size and every at, count in counts { count >= (old @counts)[at] })

  claim if fails { identical(self, old self) }
  claim if succeeds { @counts == counts and result == @status() }
  claim if succeeds {
    @p_value == min(old @p_value, evidence.p_value_of([shares_in(@plan)], [counts]))
  }

  claim @worst_counts == if @p_value < old @p_value { counts } else { old @worst_counts }

  if counts.size != @counts.size {
    fail :wrong_size(WrongSize { arms: @counts.size, counts: counts.size })
  }

  for at, count in counts {
    previous = @counts[at]
    if count < previous {
      fail :count_shrank(Shrinkage { arm: @plan.arms[at].name, previous, count })
    }
  }

  p_value = evidence.p_value_of([shares_in(@plan)], [counts])
  if p_value < @p_value {
    @p_value = p_value
    @worst_counts = counts
  }

  @counts = counts
  @status()
}

// What a Monitor needs in order to carry on after a restart. It leaves out the override on purpose,
// or a program whose limits forbid that could get one by writing a checkpoint.
pub data Checkpoint {
  // The plan that the counts were judged by. Under another, the same counts might raise no alarm.
  name: Text,
  arms: List<Arm>,
  false_alarm_rate: F64,
  worst_counts: List<Int>,
  counts: List<Int>,
}

pub Checkpoint is Json

pub fn Monitor.checkpoint(self) -> Checkpoint {
  Checkpoint {
    name: @plan.name,
    arms: copy @plan.arms,
    false_alarm_rate: @plan.false_alarm_rate,
    worst_counts: copy @worst_counts,
    counts: copy @counts,
  }
}

// How a plan differs from the one that a checkpoint was saved under.
pub type WrongPlan = other_name | other_arms | other_rate

WrongPlan is Shown {
  fn text(self) -> Text {
    match self {
      :other_name => "the checkpoint is another experiment's"
      :other_arms => "the checkpoint was saved with other arms or shares"
      :other_rate => "the checkpoint was saved with another false-alarm rate"
    }
  }
}

// Rebuilds a Monitor from its checkpoint and the same plan. If it had been overridden, it's
// `:alarmed` again.
pub fn Monitor.restore(take plan: Plan, checkpoint: Checkpoint) -> Monitor
    fails WrongPlan | CheckError {
  claim succeeds == (checkpoint.is_for(old plan) and checkpoint.has_valid_counts())
  claim if succeeds {
    identical(result.plan, old plan)
      and result.counts == checkpoint.counts
      and result.status() != :overridden
  }

  claim if succeeds {
    result.p_value == min(
      evidence.p_value_of([shares_in(result.plan)], [checkpoint.worst_counts]),
      evidence.p_value_of([shares_in(result.plan)], [checkpoint.counts]),
    )
  }

  if plan.name != checkpoint.name { fail WrongPlan.other_name }
  if plan.arms != checkpoint.arms { fail WrongPlan.other_arms }
  if plan.false_alarm_rate != checkpoint.false_alarm_rate { fail WrongPlan.other_rate }

  var monitor = Monitor.new(plan)
  _ = monitor.check(checkpoint.worst_counts)
  _ = monitor.check(checkpoint.counts)
  monitor
}

spec fn Checkpoint.is_for(self, plan: Plan) -> Bool {
  @name == plan.name and @arms == plan.arms and @false_alarm_rate == plan.false_alarm_rate
}

spec fn Checkpoint.has_valid_counts(self) -> Bool {
  @counts.size == @arms.size
    and @worst_counts.size == @arms.size
    and every at, count in @worst_counts { 0 <= count <= @counts[at] }
}

// Only a Monitor can make one of these, and nobody can change its tag.
pub type Assignment {
  pub readonly arm: Text,
  // The arm's position in the plan, and so in a check's counts.
  pub readonly position: Size,
  // Whether it was made after an override. Log this with the arm, so that an analysis can tell.
  pub readonly is_after_override: Bool,
}

// The alarm has fired, so the user mustn't be put in the experiment.
pub data Halted {}

Halted is Shown {
  fn text(self) -> Text {
    "assignment has stopped, because the traffic split looks broken"
  }
}

// Picks a user's arm, which is always the same for the same id and plan. It doesn't count them.
pub fn Monitor.assign(self, user: Str) -> Assignment fails Halted {
  claim fails == (@status() == :alarmed)
  claim if succeeds { @is_assignment_for(buckets.bucket_of(@plan, user), result) }

  @assign_bucket(buckets.bucket_of(@plan, user))
}

// Like `assign`, for a caller that has its own hash or random number, from 0 to 999_999.
pub fn Monitor.assign_bucket(self, bucket: Bucket) -> Assignment fails Halted {
  claim fails == (@status() == :alarmed)
  claim if succeeds { @is_assignment_for(bucket, result) }

  if @status() == :alarmed { fail Halted {} }
  position = @split.arm_at(bucket)
  is_after_override = @status() == :overridden
  Assignment { arm: @plan.arms[position].name, position, is_after_override }
}

spec fn Monitor.is_assignment_for(self, bucket: Int, assignment: Assignment) -> Bool {
  @split.has_bucket(assignment.position, bucket)
    and assignment.arm == @plan.arms[assignment.position].name
    and assignment.is_after_override == (@override_reason is not none)
}

pub type OverrideError = no_alarm | already_overridden

OverrideError is Shown {
  fn text(self) -> Text {
    match self {
      :no_alarm => "there is no alarm to override"
      :already_overridden => "the alarm has already been overridden"
    }
  }
}

// Resumes assignment, for an operator who has found that the alarm's cause is harmless. It fails
// before the alarm, so that it can't be used to switch the alarm off in advance.
pub restricted fn Monitor.override_alarm(edit self, reason: Str) fails OverrideError {
  weakens "Users are assigned although the split looks broken, and no later check will stop that."

  claim succeeds == ((old self).status() == :alarmed)
  claim if succeeds { @override_reason == reason } else { identical(self, old self) }
  claim @counts == old @counts and @p_value == old @p_value

  match @status() {
    :watching => fail :no_alarm
    :alarmed => @override_reason = reason
    :overridden => fail :already_overridden
  }
}
