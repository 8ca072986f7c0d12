// Generated runs of a Monitor, against plain models that are written apart from the code.
import ./helpers { monitor_under, plan_of, restarted }
import ./ratio_alarm { Bucket, Monitor, Rule, Status }

// Each arm's count moves by one of these, so a few checks can shrink it or raise the alarm.
type Move = Int where -3 <= it <= 150
type Step = check(Move, Move) | assign(Bucket) | override_alarm | restart

// The textbook formula for a split of 30 to 70, which is accurate enough at these counts.
fn textbook_p_value(a: Int, b: Int) -> F64 {
  mixture = log_beta(300.0 + F64(a), 700.0 + F64(b)) - log_beta(300.0, 700.0)
  (F64(a) * 0.3.ln() + F64(b) * 0.7.ln() - mixture).exp()
}

fn log_beta(a: F64, b: F64) -> F64 { a.ln_gamma() + b.ln_gamma() - (a + b).ln_gamma() }

test "a Monitor agrees with a plain model of the spec" (steps: List<Step>) {
  var monitor = Monitor.new(plan_of([300_000, 700_000], 0.01))
  var a = 0, b = 0, p_value = 1.0, status = Status.watching
  for step in steps {
    match step {
      :check(more_a, more_b) if more_a < 0 or more_b < 0 => {
        expect monitor.check([a + more_a, b + more_b]) fails :count_shrank(_)
      }
      :check(more_a, more_b) => {
        a += more_a
        b += more_b
        p_value = min(p_value, textbook_p_value(a, b))
        if status == :watching and p_value < 0.01 { status = :alarmed }
        expect monitor.check([a, b]) == status
      }
      :assign(bucket) if status == :alarmed => { expect monitor.assign_bucket(bucket) fails _ }
      :assign(bucket) => {
        assignment = monitor.assign_bucket(bucket)
        expect assignment.arm == if bucket < 300_000 { "0" } else { "1" }
        expect assignment.is_after_override == (status == :overridden)
      }
      :override_alarm if status == :alarmed => {
        monitor.override_alarm("a crawler")
        status = :overridden
      }
      :override_alarm => { expect monitor.override_alarm("a crawler") fails _ }
      :restart => {
        monitor = Monitor.restore(monitor.plan, monitor.checkpoint())
        if status == :overridden { status = :alarmed }
      }
    }

    expect monitor.counts == [a, b] and monitor.status() == status
    expect (monitor.p_value - p_value).abs() <= p_value * 1e-9 + 1e-300
  }
}

// The first arm's share, in tenths.
type Tenths = Int where 1 <= it <= 9

type StagedStep =
  | check(u8, Move, Move)
  | ramp(Tenths)
  | undo
  | assign(Bucket)
  | override_alarm
  | restart

data ModelStage { tenths: Int, counts: List<Int> = [0, 0], worst: List<Int> = [0, 0] }

fn ModelStage.log_factor(self) -> F64 {
  (a, b, share) = (F64(@counts[0]), F64(@counts[1]), F64(@tenths) / 10.0)
  (first, second) = (1000.0 * share, 1000.0 * (1.0 - share))
  log_beta(first + a, second + b)
    - log_beta(first, second)
    - a * share.ln()
    - b * (1.0 - share).ln()
}

// README.md's formula, for a plan of 30 to 70.
fn log_pooled_factor(stages: [ModelStage]) -> F64 {
  a = 300.0 + F64(stages.sum(stage => stage.counts[0]))
  b = 700.0 + F64(stages.sum(stage => stage.counts[1]))
  due = F64(stages.sum(stage => stage.counts.sum() * stage.tenths)) / 10.0
  share = (300.0 + due) / (a + b)
  log_beta(a, b)
    - a * share.ln()
    - b * (1.0 - share).ln()
    - (log_beta(300.0, 700.0) - 300.0 * 0.3.ln() - 700.0 * 0.7.ln())
}

fn model_p_value(rule: Rule, stages: [ModelStage]) -> F64 {
  var log_product = 0.0
  for stage in stages { log_product += stage.log_factor() }
  match rule {
    :pooled => 2.0 / (log_product.exp() + log_pooled_factor(stages).exp())
    :product => (-log_product).exp()
  }
}

// With two arms, a ramp hands the other arm the highest tenth of the buckets, one tenth at a time.
fn ramp_tenths(edit arms: List<Int>, tenths: Int) {
  while arms.count(arm => arm == 0) != tenths {
    giver = if arms.count(arm => arm == 0) > tenths { 0 } else { 1 }
    arms[arms.find_last_where(arm => arm == giver) else panic("it has a share")] = 1 - giver
  }
}

test "a Monitor that ramps and undoes agrees with a plain model" (
  rule: Rule,
  steps: List<StagedStep>,
) {
  plan = plan_of([300_000, 700_000], 0.01)
  var monitor = monitor_under(rule, plan), p_value = 1.0, status = Status.watching
  var stages: List<ModelStage> = [ModelStage { tenths: 3 }]
  var arms: List<Int> = [0, 0, 0, 1, 1, 1, 1, 1, 1, 1]
  var before_ramps = List<List<Int>>()
  for step in steps {
    match step {
      :check(pick, more_a, more_b) => {
        var grown = copy stages
        grown[Int(pick) % stages.size].counts[0] += more_a
        grown[Int(pick) % stages.size].counts[1] += more_b
        rows = grown.map(stage => stage.counts)
        if more_a < 0 or more_b < 0 {
          expect monitor.check_stages(rows) fails :count_shrank(_) | :count_shrank_in_stage(_, _)
        } else {
          stages = grown
          p_value = min(p_value, model_p_value(rule, stages))
          if status == :watching and p_value < 0.01 { status = :alarmed }

          // The model's rounding may differ, so it can't tell a new lowest p-value from a tie.
          before = monitor.p_value
          expect monitor.check_stages(rows) == status
          if monitor.p_value < before {
            for edit stage in stages { stage.worst = stage.counts }
          }
        }
      }
      :ramp(tenths) if status == :alarmed => {
        expect monitor.ramp([tenths * 100_000, (10 - tenths) * 100_000]) fails :alarmed
      }
      :ramp(tenths) => {
        monitor.ramp([tenths * 100_000, (10 - tenths) * 100_000])
        stages.push(ModelStage { tenths })
        before_ramps.push(arms)
        ramp_tenths(edit arms, tenths)
      }
      :undo if before_ramps.is_empty() => { expect monitor.undo_ramp() fails :no_ramp_left }
      :undo if status == :alarmed => { expect monitor.undo_ramp() fails :alarmed }
      :undo => {
        monitor.undo_ramp()
        arms = before_ramps.pop() else panic("it isn't empty")
        stages.push(ModelStage { tenths: arms.count(arm => arm == 0) })
      }
      :assign(bucket) if status == :alarmed => { expect monitor.assign_bucket(bucket) fails _ }
      :assign(bucket) => {
        assignment = monitor.assign_bucket(bucket)
        expect assignment.position == arms[bucket / 100_000] and assignment.stage == stages.size - 1
        expect assignment.is_after_override == (status == :overridden)
      }
      :override_alarm if status == :alarmed => {
        monitor.override_alarm("a crawler")
        status = :overridden
      }
      :override_alarm => { expect monitor.override_alarm("a crawler") fails _ }
      :restart => {
        monitor = restarted(monitor)
        if status == :overridden { status = :alarmed }
      }
    }

    expect monitor.status() == status
    expect (monitor.p_value - p_value).abs() <= p_value * 1e-9 + 1e-300
    expect monitor.shares_by_stage.map(row => row[0]) == stages.map(stage => stage.tenths * 100_000)
    if status != :alarmed {
      for tenth, arm in arms {
        expect monitor.assign_bucket(tenth * 100_000).position == arm
      }
    }

    expect monitor.counts_by_stage == stages.map(stage => stage.counts)
    expect monitor.worst_counts_by_stage == stages.map(stage => stage.worst)
    for arm in 0..2 {
      expect monitor.counts[arm] == stages.sum(stage => stage.counts[arm])
      expect monitor.worst_counts[arm] == stages.sum(stage => stage.worst[arm])
    }
  }
}
