// The saved form of a Monitor, which carries it over a restart.
//
// A checkpoint keeps its counts in just one of three places, which also tells its rule:
//
//   The experiment                     Its counts are in
//   is pooled, and still in stage 0    the checkpoint's own `worst_counts` and `counts`
//   is pooled, and has ramped          `pooled_stages`
//   is under the product rule          `stages`
//
// The last two also hold the ramps. Those are in `ramps` until the first undo, and from then on
// they're in `changes`, along with the undos.
//
// That's for the sake of older versions of this package, which skip a field that they don't know.
// They then find counts or ramps missing, and refuse a checkpoint that they would have misjudged.
// Their own checkpoints fit the same table. One from stage 0 goes on as pooled, since the rules
// agree until the first ramp.
//
// `Monitor.checkpoint` writes this form, and `Checkpoint.unpacked` reads it.

part of ratio_alarm

// What a Monitor needs in order to carry on after a restart. It leaves out the override on purpose,
// or a program whose limits forbid that could get one by writing a checkpoint.
pub data Checkpoint {
  // The plan that the counts were judged by. Under another, the same counts might raise no alarm.
  name: Text,
  arms: List<Arm>,
  false_alarm_rate: F64,
  // These are empty if one of the fields below has the counts.
  worst_counts: List<Int>,
  counts: List<Int>,
  // The stages of an experiment under the product rule, or else under the pooled rule.
  stages: SavedStages? = none,
  pooled_stages: SavedStages? = none,
}

// The shares that each ramp gave, and a row of each kind of count for every stage, from stage 0.
pub data SavedStages {
  ramps: List<List<Int>>,
  worst_counts: List<List<Int>>,
  counts: List<List<Int>>,
  // After an undo, `ramps` is empty and this has both the ramps and the undos.
  changes: List<Change>? = none,
}

pub Checkpoint is Json

pub fn Monitor.checkpoint(self) -> Checkpoint {
  claim result.is_for(@plan) and result.is_valid_for(@plan) and result.rule() == @rule
  claim result.all_stages().listed() == @changes()
  claim stages_after(shares_in(@plan), result.all_stages().listed()) == @shares_by_stage
  claim result.all_stages().counts == @counts_by_stage
    and result.all_stages().worst_counts == @worst_counts_by_stage

  uncounted = Checkpoint {
    name: @plan.name,
    arms: copy @plan.arms,
    false_alarm_rate: @plan.false_alarm_rate,
    worst_counts: [],
    counts: [],
  }

  match @rule {
    :pooled if @stage() == 0 => Checkpoint {
      ..uncounted,
      worst_counts: copy @worst_counts,
      counts: copy @counts,
    }
    :pooled => Checkpoint { ..uncounted, pooled_stages: @saved_stages() }
    :product => Checkpoint { ..uncounted, stages: @saved_stages() }
  }
}

fn Monitor.saved_stages(self) -> SavedStages {
  claim result.listed() == @changes()
  claim result.counts == @counts_by_stage and result.worst_counts == @worst_counts_by_stage

  has_undone = @history.changes.any(change => change is :undo)
  SavedStages {
    ramps: if has_undone { [] } else { copy @shares_by_stage[1..] },
    worst_counts: copy @worst_counts_by_stage,
    counts: copy @counts_by_stage,
    changes: if has_undone { copy @history.changes } else { none },
  }
}

// Returns its rule and its stages, from whichever of the three places has the counts.
fn Checkpoint.unpacked(self) -> (Rule, SavedStages) fails CheckError {
  claim succeeds == @uses_one_place()
  claim if succeeds { result.0 == @rule() and result.1 == @all_stages() }

  has_own_counts = not (@worst_counts.is_empty() and @counts.is_empty())
  match (@stages, @pooled_stages) {
    (none, none) =>
      (:pooled, SavedStages { ramps: [], worst_counts: [@worst_counts], counts: [@counts] })
    (none, some(stages)) if not has_own_counts => (:pooled, stages)
    (some(stages), none) if not has_own_counts => (:product, stages)

    // It has counts in more than one place. A new case of CheckError for that would break
    // importers' matches, so the spare counts are reported as one more row than these stages have.
    (some(stages), _) | (none, some(stages)) => {
      rows = stages.counts.size + 1
      fail :wrong_rows(WrongRows { stages: stages.all_changes().size + 1, rows })
    }
  }
}

fn SavedStages.all_changes(self) -> List<Change> {
  claim result == @listed()

  @ramps.map(shares => Change.ramp(shares)) + (@changes else [])
}

// The way back from a check that was too high. It takes the counts back to those that gave the
// lowest p-value, so a monitor that's restored from it has the same p-value, and the same alarm.
pub fn Checkpoint.rewound(self) -> Checkpoint {
  Checkpoint {
    ..self,
    counts: @worst_counts,
    stages: @stages.map(stages => stages.rewound()),
    pooled_stages: @pooled_stages.map(stages => stages.rewound()),
  }
}

fn SavedStages.rewound(self) -> SavedStages { SavedStages { ..self, counts: @worst_counts } }

// How a plan differs from the one that a checkpoint was saved under.
pub type WrongPlan = other_name | other_arms | other_rate

WrongPlan is Shown {
  fn text(self) -> Text {
    match self {
      :other_name => "the checkpoint is another experiment's"
      :other_arms => "the checkpoint was saved with other arms or shares"
      :other_rate => "the checkpoint was saved with another false-alarm rate"
    }
  }
}

// Rebuilds a Monitor from its checkpoint and the plan that it started with. If it had been
// overridden, it's `:alarmed` again.
pub fn Monitor.restore(take plan: Plan, checkpoint: Checkpoint) -> Monitor
    fails WrongPlan | RampError | UndoError | CheckError {
  spec saved = checkpoint.all_stages()

  claim succeeds == (checkpoint.is_for(old plan) and checkpoint.is_valid_for(old plan))
  claim if succeeds {
    identical(result.plan, old plan)
      and result.rule == checkpoint.rule()
      and result.changes() == saved.listed()
      and result.shares_by_stage == stages_after(shares_in(old plan), saved.listed())
      and result.counts_by_stage == saved.counts
      and result.status() != :overridden
  }

  claim if succeeds {
    result.p_value == min(
      evidence.p_value_of(result.rule, result.shares_by_stage, saved.worst_counts),
      evidence.p_value_of(result.rule, result.shares_by_stage, saved.counts),
    )
  }

  claim if succeeds
      and result.p_value
        == evidence.p_value_of(result.rule, result.shares_by_stage, saved.worst_counts) {
    if result.p_value < 1.0 or are_zero(saved.worst_counts) {
      result.worst_counts_by_stage == saved.worst_counts
    }
  }

  if plan.name != checkpoint.name { fail WrongPlan.other_name }
  if plan.arms != checkpoint.arms { fail WrongPlan.other_arms }
  if plan.false_alarm_rate != checkpoint.false_alarm_rate { fail WrongPlan.other_rate }

  (rule, stages) = checkpoint.unpacked()
  changes = stages.all_changes()
  var monitor = Monitor.new(plan)
  monitor.rule = rule

  // The ramps and undos come first, since an alarm would refuse them.
  for done, change in changes {
    invariant monitor.changes() == changes[..done]

    match change {
      :ramp(shares) => monitor.ramp(shares)
      :undo => monitor.undo_ramp()
    }
  }

  // A valid checkpoint's latest counts have totals that fit, so its worst ones are accepted too.
  proof counts.lower_totals_fit(stages.worst_counts, stages.counts, monitor.plan.arms.size)
  _ = monitor.check_stages(stages.worst_counts)
  _ = monitor.check_stages(stages.counts)
  monitor
}

// The rest is what the claims take a checkpoint to mean. It's kept apart from the code above, so
// that one slip can't change both.

spec fn Checkpoint.rule(self) -> Rule {
  if @stages is none { :pooled } else { :product }
}

spec fn Checkpoint.all_stages(self) -> SavedStages {
  @stages
    else @pooled_stages
    else SavedStages { ramps: [], worst_counts: [@worst_counts], counts: [@counts] }
}

spec fn SavedStages.listed(self) -> [Change] {
  @ramps.map(shares => Change.ramp(shares)) + (@changes else [])
}

spec fn Checkpoint.uses_one_place(self) -> Bool {
  (@stages is none or @pooled_stages is none)
    and ((@stages is none and @pooled_stages is none) or @worst_counts.size + @counts.size == 0)
}

spec fn Checkpoint.is_for(self, plan: Plan) -> Bool {
  @name == plan.name and @arms == plan.arms and @false_alarm_rate == plan.false_alarm_rate
}

spec fn Checkpoint.is_valid_for(self, plan: Plan) -> Bool {
  saved = @all_stages()
  @uses_one_place()
    and are_allowed(shares_in(plan), saved.listed())
    and saved.worst_counts.size == saved.listed().size + 1
    and are_counts(saved.worst_counts, plan.arms.size)
    and none_shrank(saved.worst_counts, saved.counts)
    and totals_fit(saved.counts, plan.arms.size)
}
