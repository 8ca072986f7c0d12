// The saved form of a Monitor, which carries it over a restart.

part of ratio_alarm

// What a Monitor needs in order to carry on after a restart. It leaves out the override on purpose,
// or a program whose limits forbid that could get one by writing a checkpoint.
pub data Checkpoint {
  // The plan that the counts were judged by. Under another, the same counts might raise no alarm.
  name: Text,
  arms: List<Arm>,
  false_alarm_rate: F64,
  // After a ramp these are empty, and one of the fields below has the counts. So a version of this
  // package that doesn't know that field refuses the checkpoint, and doesn't misjudge them.
  worst_counts: List<Int>,
  counts: List<Int>,
  // The stages of an experiment under the product rule, or else under the pooled rule.
  stages: SavedStages? = none,
  pooled_stages: SavedStages? = none,
}

// The shares that each ramp gave, and a row of each kind of count for every stage, from stage 0.
pub data SavedStages {
  ramps: List<List<Int>>,
  worst_counts: List<List<Int>>,
  counts: List<List<Int>>,
  // After an undo, `ramps` is empty and this has both the ramps and the undos. So a version of this
  // package that can't undo refuses the checkpoint, and doesn't give users other arms.
  changes: List<Change>? = none,
}

pub Checkpoint is Json

pub fn Monitor.checkpoint(self) -> Checkpoint {
  claim result.is_for(@plan) and result.is_valid_for(@plan) and result.rule() == @rule
  claim result.all_stages().listed() == @changes()
  claim stages_after(shares_in(@plan), result.all_stages().listed()) == @shares_by_stage
  claim result.all_stages().counts == @counts_by_stage
    and result.all_stages().worst_counts == @worst_counts_by_stage

  has_stages = @stage() > 0 or @rule == :product
  Checkpoint {
    name: @plan.name,
    arms: copy @plan.arms,
    false_alarm_rate: @plan.false_alarm_rate,
    worst_counts: if has_stages { [] } else { copy @worst_counts },
    counts: if has_stages { [] } else { copy @counts },
    stages: if @rule == :product { @saved_stages() } else { none },
    pooled_stages: if has_stages and @rule == :pooled { @saved_stages() } else { none },
  }
}

// The way back from a check that was too high. It takes the counts back to those that gave the
// lowest p-value, so a monitor that's restored from it has the same p-value, and the same alarm.
pub fn Checkpoint.rewound(self) -> Checkpoint {
  Checkpoint {
    ..self,
    counts: @worst_counts,
    stages: @stages.map(stages => stages.rewound()),
    pooled_stages: @pooled_stages.map(stages => stages.rewound()),
  }
}

fn SavedStages.rewound(self) -> SavedStages { SavedStages { ..self, counts: @worst_counts } }

fn Monitor.saved_stages(self) -> SavedStages {
  claim result.listed() == @changes()
  claim result.counts == @counts_by_stage and result.worst_counts == @worst_counts_by_stage

  has_undone = @history.changes.any(change => change is :undo)
  SavedStages {
    ramps: if has_undone { [] } else { copy @shares_by_stage[1..] },
    worst_counts: copy @worst_counts_by_stage,
    counts: copy @counts_by_stage,
    changes: if has_undone { copy @history.changes } else { none },
  }
}

fn SavedStages.all_changes(self) -> List<Change> {
  claim result == @listed()

  @ramps.map(shares => Change.ramp(shares)) + (@changes else [])
}

spec fn SavedStages.listed(self) -> [Change] {
  @ramps.map(shares => Change.ramp(shares)) + (@changes else [])
}

// The rules agree until the first ramp, so an older checkpoint with no stages can go on as pooled.
fn Checkpoint.rule(self) -> Rule {
  if @stages is none { :pooled } else { :product }
}

fn Checkpoint.all_stages(self) -> SavedStages {
  claim if @stages is some(stages) { result == stages }
  claim if @stages is none and @pooled_stages is some(stages) { result == stages }
  claim if @stages is none and @pooled_stages is none {
    result.ramps.is_empty()
      and result.changes is none
      and result.worst_counts == [@worst_counts]
      and result.counts == [@counts]
  }

  @stages
    else @pooled_stages
    else SavedStages { ramps: [], worst_counts: [@worst_counts], counts: [@counts] }
}

// Whether it has counts in more than one of the three places.
fn Checkpoint.has_extra_row(self) -> Bool {
  has_own = not (@worst_counts.is_empty() and @counts.is_empty())
  Int(has_own) + Int(@stages is not none) + Int(@pooled_stages is not none) > 1
}

// How a plan differs from the one that a checkpoint was saved under.
pub type WrongPlan = other_name | other_arms | other_rate

WrongPlan is Shown {
  fn text(self) -> Text {
    match self {
      :other_name => "the checkpoint is another experiment's"
      :other_arms => "the checkpoint was saved with other arms or shares"
      :other_rate => "the checkpoint was saved with another false-alarm rate"
    }
  }
}

// Rebuilds a Monitor from its checkpoint and the plan that it started with. If it had been
// overridden, it's `:alarmed` again.
pub fn Monitor.restore(take plan: Plan, checkpoint: Checkpoint) -> Monitor
    fails WrongPlan | RampError | UndoError | CheckError {
  spec saved = checkpoint.all_stages()

  claim succeeds == (checkpoint.is_for(old plan) and checkpoint.is_valid_for(old plan))
  claim if succeeds {
    identical(result.plan, old plan)
      and result.rule == checkpoint.rule()
      and result.changes() == saved.listed()
      and result.shares_by_stage == stages_after(shares_in(old plan), saved.listed())
      and result.counts_by_stage == saved.counts
      and result.status() != :overridden
  }

  claim if succeeds {
    result.p_value == min(
      evidence.p_value_of(result.rule, result.shares_by_stage, saved.worst_counts),
      evidence.p_value_of(result.rule, result.shares_by_stage, saved.counts),
    )
  }

  claim if succeeds
      and result.p_value
        == evidence.p_value_of(result.rule, result.shares_by_stage, saved.worst_counts) {
    if result.p_value < 1.0 or are_zero(saved.worst_counts) {
      result.worst_counts_by_stage == saved.worst_counts
    }
  }

  if plan.name != checkpoint.name { fail WrongPlan.other_name }
  if plan.arms != checkpoint.arms { fail WrongPlan.other_arms }
  if plan.false_alarm_rate != checkpoint.false_alarm_rate { fail WrongPlan.other_rate }

  stages = checkpoint.all_stages()
  changes = stages.all_changes()
  if checkpoint.has_extra_row() {
    fail CheckError.wrong_rows(WrongRows { stages: changes.size + 1, rows: stages.counts.size + 1 })
  }

  prove if none_shrank(stages.worst_counts, stages.counts) {
    every arm in 0..plan.arms.size {
      counts.total_of(stages.worst_counts, arm) <= counts.total_of(stages.counts, arm)
    }
  } by {
    prove every arm in 0..plan.arms.size {
      counts.total_of(stages.worst_counts, arm) <= counts.total_of(stages.counts, arm)
    } by {
      counts.totals_never_fall(stages.worst_counts, stages.counts, arm)
    }
  }

  var monitor = Monitor.new(plan)
  monitor.rule = checkpoint.rule()

  // The ramps and undos come first, since an alarm would refuse them.
  for done, change in changes {
    invariant monitor.changes() == changes[..done]

    match change {
      :ramp(shares) => monitor.ramp(shares)
      :undo => monitor.undo_ramp()
    }
  }

  _ = monitor.check_stages(stages.worst_counts)
  _ = monitor.check_stages(stages.counts)
  monitor
}

spec fn Checkpoint.is_for(self, plan: Plan) -> Bool {
  @name == plan.name and @arms == plan.arms and @false_alarm_rate == plan.false_alarm_rate
}

spec fn Checkpoint.is_valid_for(self, plan: Plan) -> Bool {
  saved = @all_stages()
  (@stages is none or @pooled_stages is none)
    and ((@stages is none and @pooled_stages is none) or @worst_counts.size + @counts.size == 0)
    and are_allowed(shares_in(plan), saved.listed())
    and saved.worst_counts.size == saved.listed().size + 1
    and are_counts(saved.worst_counts, plan.arms.size)
    and none_shrank(saved.worst_counts, saved.counts)
    and totals_fit(saved.counts, plan.arms.size)
}
