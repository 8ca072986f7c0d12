// Watches an experiment's running arm counts, and stops assignment if its traffic split is broken.

pub module

must only panic explicitly

part checkpoints

import json { Json }
import ./buckets
import ./counts {
  accepted_totals, are_counts, are_kept, are_totals, are_zero, none_shrank, totals_fit,
}
import ./evidence
import ./history { History, are_allowed, stages_after }
import ./plan { are_valid_shares, fault_in_shares, shares_in }

pub type Arm = plan.Arm
pub type Bucket = buckets.Bucket
pub type Change = history.Change
pub type CheckError = counts.CheckError
pub type Plan = plan.Plan
pub type PlanError = plan.PlanError
pub type Rule = evidence.Rule
pub type Shrinkage = counts.Shrinkage
pub type WrongRows = counts.WrongRows
pub type WrongSize = counts.WrongSize

pub type Status =
  | watching    // No alarm has fired.
  | alarmed     // Assignment is refused.
  | overridden  // The alarm fired, and an operator has resumed assignment.

// The state of one experiment. It's unique so that a copy, which wouldn't hear of a later alarm,
// is never made by accident. Only `new` and `restore` make one, and an importer can limit those.
pub unique type Monitor {
  // The plan that the experiment started with.
  pub readonly plan: Plan,
  // How its stages' factors are combined. A change in mid-run could raise an alarm or clear one.
  pub readonly rule: Rule,
  // Each stage's shares. The first row is the plan's, and the last is in use now.
  pub readonly shares_by_stage: List<List<Int>>,
  // The counts of the last check that was accepted, and each arm's total of them.
  pub readonly counts_by_stage: List<List<Int>>,
  pub readonly counts: List<Int>,
  // The lowest p-value of any check so far.
  pub readonly p_value: F64,
  // The counts that gave that p-value, and their totals. After an alarm, these show what was off.
  pub readonly worst_counts_by_stage: List<List<Int>>,
  pub readonly worst_counts: List<Int>,
  // What the operator said was the alarm's harmless cause.
  pub readonly override_reason: Text?,
  history: History,
}
  claim @shares_by_stage.size > 0 and @shares_by_stage[0] == shares_in(@plan)
  claim every shares in @shares_by_stage { fit_plan(shares, @plan) }
  claim @history.standing[0] == @shares_by_stage[0]
  claim @shares_by_stage == stages_after(@shares_by_stage[0], @history.changes)
  claim @history.split.shares == @shares_by_stage[@shares_by_stage.size - 1]
  claim if @shares_by_stage.size == 1 { @history.split.is_consecutive() }
  claim @counts_by_stage.size == @shares_by_stage.size
  claim are_counts(@counts_by_stage, @plan.arms.size)
  claim are_counts(@worst_counts_by_stage, @plan.arms.size)
  claim none_shrank(@worst_counts_by_stage, @counts_by_stage)
  claim @counts.size == @plan.arms.size and are_totals(@counts, @counts_by_stage)
  claim @worst_counts.size == @counts.size and are_totals(@worst_counts, @worst_counts_by_stage)
  claim 0.0 <= @p_value <= 1.0
  claim @p_value == evidence.p_value_of(@rule, @shares_by_stage, @worst_counts_by_stage)
  claim @p_value <= evidence.p_value_of(@rule, @shares_by_stage, @counts_by_stage)
  claim if @p_value == 1.0 { are_zero(@worst_counts_by_stage) }
  claim if @override_reason is not none { @p_value < @plan.false_alarm_rate }
  claim every method { @p_value <= old @p_value and identical(@plan, old @plan) }
  claim every method { @rule == old @rule }
  claim every method { are_kept(old @counts_by_stage, @counts_by_stage) }
  claim every method except [override_alarm] { @override_reason == old @override_reason }
  claim every method except [ramp, ramp_from, undo_ramp, undo_ramp_from, open_stage] {
    @shares_by_stage == old @shares_by_stage and identical(@history, old @history)
  }

spec fn fit_plan(shares: [Int], plan: Plan) -> Bool {
  shares.size == plan.arms.size and are_valid_shares(shares)
}

pub fn Monitor.new(take plan: Plan) -> Monitor {
  claim identical(result.plan, old plan) and result.counts.all(count => count == 0)
  claim result.changes().is_empty() and result.standing().size == 1
  claim result.stage() == 0 and are_zero(result.counts_by_stage)
  claim result.p_value == 1.0 and result.status() == :watching and result.rule == :pooled

  shares = shares_in(plan)
  history = History.new(shares)
  zeros = List.filled(shares.size, 0)
  Monitor {
    plan,
    rule: :pooled,
    shares_by_stage: [shares],
    counts_by_stage: [zeros],
    counts: zeros,
    p_value: 1.0,
    worst_counts_by_stage: [zeros],
    worst_counts: zeros,
    override_reason: none,
    history,
  }
}

// The current stage, which is the number of ramps and undos so far.
pub fn Monitor.stage(self) -> Size { @shares_by_stage.size - 1 }

pub fn Monitor.status(self) -> Status {
  claim (result == :watching) == (@p_value >= @plan.false_alarm_rate)
  claim (result == :overridden) == (@override_reason is not none)

  if @p_value >= @plan.false_alarm_rate { return :watching }
  if @override_reason is none { :alarmed } else { :overridden }
}

// Takes each arm's total so far, in the plan's order. Count each user once, however often they come
// back. This can be called as often as you like, until the first ramp.
pub fn Monitor.check(edit self, counts: [Int]) -> Status fails CheckError {
  claim succeeds
    == (@stage() == 0
      and counts.size == @plan.arms.size
      and every at, count in counts { count >= (old @counts)[at] })

  claim if fails { identical(self, old self) }
  claim if succeeds { @counts == counts and result == @status() }
  claim if succeeds {
    @p_value == min(old @p_value, evidence.p_value_of(@rule, @shares_by_stage, [counts]))
  }

  claim @worst_counts == if @p_value < old @p_value { counts } else { old @worst_counts }

  @check_stages([counts])
}

// Like `check`, with a row of running counts for every stage so far. Count each user once, in the
// stage and arm of their first assignment.
pub fn Monitor.check_stages(edit self, rows: [List<Int>]) -> Status fails CheckError {
  claim succeeds == (none_shrank(old @counts_by_stage, rows) and totals_fit(rows, @plan.arms.size))

  claim if fails { identical(self, old self) }
  claim if succeeds { @counts_by_stage == rows and result == @status() }
  claim if succeeds {
    @p_value == min(old @p_value, evidence.p_value_of(@rule, @shares_by_stage, rows))
  }

  claim @worst_counts_by_stage
    == if @p_value < old @p_value { rows } else { old @worst_counts_by_stage }

  totals = accepted_totals(@plan, @counts_by_stage, rows)
  p_value = evidence.p_value_of(@rule, @shares_by_stage, rows)
  if p_value < @p_value {
    @p_value = p_value
    @worst_counts_by_stage = rows
    @worst_counts = totals
  }

  @counts_by_stage = rows
  @counts = totals
  @status()
}

pub data WrongShares { arms: Size, shares: Size }

pub type RampError = wrong_size(WrongShares) | share_not_positive(Arm) | wrong_total(i128) | alarmed

RampError is Shown {
  fn text(self) -> Text {
    match self {
      :wrong_size(size) => "expected a share for each of {size.arms} arms, but got {size.shares}"
      :share_not_positive(arm) => "{PlanError.share_not_positive(arm)}"
      :wrong_total(total) => "{PlanError.wrong_total(total)}"
      :alarmed => "the shares can't change, because the traffic split looks broken"
    }
  }
}

// Opens the next stage, with a new share for each arm, in the plan's order. The evidence so far is
// kept, and users move only from arms whose shares fall to arms whose shares rise.
pub fn Monitor.ramp(edit self, shares: [Int]) fails RampError {
  claim succeeds == (fit_plan(shares, @plan) and (old self).status() != :alarmed)
  claim if fails { identical(self, old self) } else { @is_opened_by(:ramp(shares), old self) }

  if shares.size != @plan.arms.size {
    fail :wrong_size(WrongShares { arms: @plan.arms.size, shares: shares.size })
  }

  match fault_in_shares(shares, share => share) {
    some(:not_positive_at(at)) =>
      fail :share_not_positive(Arm { name: @plan.arms[at].name, share: shares[at] })
    some(:wrong_total(total)) => fail :wrong_total(total)
    none => {}
  }

  if @status() == :alarmed { fail :alarmed }
  @open_stage(:ramp(shares))
}

pub type UndoError = no_ramp_left | alarmed

UndoError is Shown {
  fn text(self) -> Text {
    match self {
      :no_ramp_left => "there is no ramp left to undo"
      :alarmed => "{RampError.alarmed}"
    }
  }
}

// Gives every user the arm that they had just before the latest ramp that hasn't been undone. Like
// a ramp, it opens the next stage and keeps the evidence, including that of the undone ramp's
// stage.
pub fn Monitor.undo_ramp(edit self) fails UndoError {
  claim succeeds == ((old self).standing().size > 1 and (old self).status() != :alarmed)
  claim if fails { identical(self, old self) } else { @is_opened_by(:undo, old self) }

  if not @history.can_undo() { fail :no_ramp_left }
  if @status() == :alarmed { fail :alarmed }
  @open_stage(:undo)
}

// A ramp or an undo named a stage other than this one.
pub data WrongStage { current: Size }

WrongStage is Shown {
  fn text(self) -> Text {
    "the experiment is in stage {@current}, and not the one that was named"
  }
}

// Like `ramp`, for a sender who saw this stage. If it's sent twice, only one is accepted.
pub fn Monitor.ramp_from(edit self, stage: Int, shares: [Int]) fails WrongStage | RampError {
  spec is_current = stage == (old self).stage()

  claim if not is_current { fails WrongStage(wrong) and wrong.current == @stage() }
  claim succeeds == (is_current and fit_plan(shares, @plan) and (old self).status() != :alarmed)
  claim if fails { identical(self, old self) } else { @is_opened_by(:ramp(shares), old self) }

  if stage != @stage() { fail WrongStage { current: @stage() } }
  @ramp(shares)
}

// Like `undo_ramp`, for a sender who saw this stage. If it's sent twice, only one is accepted.
pub fn Monitor.undo_ramp_from(edit self, stage: Int) fails WrongStage | UndoError {
  spec is_current = stage == (old self).stage()

  claim if not is_current { fails WrongStage(wrong) and wrong.current == @stage() }
  claim succeeds
    == (is_current and (old self).standing().size > 1 and (old self).status() != :alarmed)

  claim if fails { identical(self, old self) } else { @is_opened_by(:undo, old self) }

  if stage != @stage() { fail WrongStage { current: @stage() } }
  @undo_ramp()
}

// Makes a ramp or an undo that has been accepted, and starts its stage's counts at zero.
fn Monitor.open_stage(edit self, take change: Change) {
  proved require match change {
    :ramp(shares) => fit_plan(shares, @plan)
    :undo => @standing().size > 1
  }

  claim @is_opened_by(old change, old self)

  match take change {
    :ramp(shares) => @history.ramp(shares)
    :undo => @history.undo()
  }

  zeros = List.filled(@plan.arms.size, 0)
  @shares_by_stage.push(@history.split.shares)
  @counts_by_stage.push(zeros)
  @worst_counts_by_stage.push(zeros)
}

// This change opened one more stage, with the right shares and no users. It kept the evidence, and
// moved no user needlessly.
spec fn Monitor.is_opened_by(self, change: Change, before: Monitor) -> Bool {
  standing = match change {
    :ramp(shares) => before.standing() + [shares]
    :undo => before.standing()[..before.standing().size - 1]
  }

  shares = standing.last() else return false
  zeros = List.filled(before.plan.arms.size, 0)
  @changes() == before.changes() + [change]
    and @standing() == standing
    and @shares_by_stage == before.shares_by_stage + [shares]
    and @counts_by_stage == before.counts_by_stage + [zeros]
    and @worst_counts_by_stage == before.worst_counts_by_stage + [zeros]
    and @counts == before.counts
    and @worst_counts == before.worst_counts
    and @p_value == before.p_value
    and @status() == before.status()
    and every bucket: Bucket {
      buckets.may_move(
        before.arm_at(bucket),
        @arm_at(bucket),
        before.shares_by_stage[before.stage()],
        shares,
      )
    }
}

// Only a Monitor can make one of these, and nobody can change its tag.
pub type Assignment {
  pub readonly arm: Text,
  // The arm's position in the plan, and so in a check's counts.
  pub readonly position: Size,
  // The stage that it was made in, and so its row in a staged check's counts.
  pub readonly stage: Size,
  // Whether it was made after an override. Log this with the arm, so that an analysis can tell.
  pub readonly is_after_override: Bool,
}

// The alarm has fired, so the user mustn't be put in the experiment.
pub data Halted {}

Halted is Shown {
  fn text(self) -> Text {
    "assignment has stopped, because the traffic split looks broken"
  }
}

// Picks a user's arm, which is the same for the same id, plan, ramps and undos. It doesn't count
// them.
pub fn Monitor.assign(self, user: Str) -> Assignment fails Halted {
  claim fails == (@status() == :alarmed)
  claim if succeeds { @is_assignment_for(buckets.bucket_of(@plan, user), result) }

  @assign_bucket(buckets.bucket_of(@plan, user))
}

// Like `assign`, for a caller that has its own hash or random number, from 0 to 999_999.
pub fn Monitor.assign_bucket(self, bucket: Bucket) -> Assignment fails Halted {
  claim fails == (@status() == :alarmed)
  claim if succeeds { @is_assignment_for(bucket, result) }

  if @status() == :alarmed { fail Halted {} }
  position = @history.split.arm_at(bucket)
  is_after_override = @status() == :overridden
  Assignment { arm: @plan.arms[position].name, position, stage: @stage(), is_after_override }
}

internal spec fn Monitor.arm_at(self, bucket: Bucket) -> Int { @history.split.arm_at(bucket) }

internal spec fn Monitor.changes(self) -> [Change] { @history.changes }
internal spec fn Monitor.standing(self) -> [List<Int>] { @history.standing }

spec fn Monitor.is_assignment_for(self, bucket: Bucket, assignment: Assignment) -> Bool {
  assignment.position == @arm_at(bucket)
    and assignment.arm == @plan.arms[assignment.position].name
    and assignment.stage == @shares_by_stage.size - 1
    and assignment.is_after_override == (@override_reason is not none)
}

pub type OverrideError = no_alarm | already_overridden

OverrideError is Shown {
  fn text(self) -> Text {
    match self {
      :no_alarm => "there is no alarm to override"
      :already_overridden => "the alarm has already been overridden"
    }
  }
}

// Resumes assignment, for an operator who has found that the alarm's cause is harmless. It fails
// before the alarm, so that it can't be used to switch the alarm off in advance.
pub restricted fn Monitor.override_alarm(edit self, reason: Str) fails OverrideError {
  weakens "Users are assigned although the split looks broken, and no later check will stop that."

  claim succeeds == ((old self).status() == :alarmed)
  claim if succeeds { @override_reason == reason } else { identical(self, old self) }
  claim @counts_by_stage == old @counts_by_stage
  claim @counts == old @counts and @p_value == old @p_value

  match @status() {
    :watching => fail :no_alarm
    :alarmed => @override_reason = reason
    :overridden => fail :already_overridden
  }
}
