// Several callers who use one Monitor at the same time.
import cores
import ./helpers { checkout_plan, even_split, plan_of }
import ./ratio_alarm { Assignment, CheckError, Checkpoint, Halted, Monitor, Status }

// This only makes each call atomic. A server also has to save after each, as demo/sharing.stet
// does.
locked port Experiment = Monitor {
  check,
  check_stages,
  ramp,
  undo_ramp,
  undo_ramp_from,
  assign,
  stage,
  status,
}

type Outcome = assigned | refused | accepted | stale

fn assign_user() -> Outcome {
  _ = Experiment.assign("ann") catch _ { return :refused }
  :assigned
}

fn send_counts(counts: [Int]) -> Outcome {
  _ = Experiment.check(counts) catch _ { return :stale }
  :accepted
}

test "checks that race with each other and with assignments can't lose the alarm" {
  simulate(only: [], () => {
    with Experiment = even_split() {
      outcomes = cores.map([0, 1, 2], caller => match caller {
        0 => (send_counts([6_000, 5_000]), assign_user())
        1 => (send_counts([5_000, 5_000]), assign_user())
        else => (assign_user(), assign_user())
      })

      expect outcomes[0] == (:accepted, :refused)
      expect outcomes[1] is (:accepted, :assigned | :refused) | (:stale, :refused)
      expect outcomes[2] is (:assigned, :assigned | :refused) | (:refused, :refused)
      expect Experiment.status() == :alarmed
    }
  })
}

fn ramp_up() -> Bool {
  Experiment.ramp([100_000, 900_000]) catch _ { return false }
  true
}

// Ann's bucket in "checkout" is 260,829, so that ramp moves her.
fn is_ann_placed_by_her_stage() -> Bool {
  assignment = Experiment.assign("ann") catch _ { return Experiment.status() == :alarmed }
  assignment.position == assignment.stage
}

test "of a ramp and an alarming check that race, just one is accepted" {
  plan = checkout_plan(500_000)
  simulate(only: [], () => {
    with Experiment = Monitor.new(plan) {
      outcomes = cores.map([0, 1, 2], caller => match caller {
        0 => ramp_up()
        1 => send_counts([6_000, 5_000]) == :accepted
        else => is_ann_placed_by_her_stage() and is_ann_placed_by_her_stage()
      })

      expect outcomes[0] != outcomes[1] and outcomes[2]
      expect Experiment.stage() == Int(outcomes[0])

      // The checker loses nothing by sending its counts again, with the new stage's row.
      if outcomes[0] { _ = Experiment.check_stages([[6_000, 5_000], [0, 0]]) }
      expect Experiment.status() == :alarmed
    }
  })
}

fn undo() -> Bool {
  Experiment.undo_ramp() catch _ { return false }
  true
}

// She's in the second arm only between the ramp and its undo.
fn is_ann_back_with_her_stage() -> Bool {
  assignment = Experiment.assign("ann") catch _ { return Experiment.status() == :alarmed }
  (assignment.stage, assignment.position) is (1, 1) | (2, 0)
}

test "of two undos of one ramp and an alarming check that race, just one is accepted" {
  plan = checkout_plan(500_000)
  simulate(only: [], () => {
    with Experiment = Monitor.new(plan) {
      expect ramp_up()
      outcomes = cores.map([0, 1, 2, 3], caller => match caller {
        0 | 1 => undo()
        2 => (Experiment.check_stages([[6_000, 5_000], [0, 0]]) catch _ { :watching }) == :alarmed
        else => is_ann_back_with_her_stage() and is_ann_back_with_her_stage()
      })

      expect outcomes[..3].count(is_accepted => is_accepted) == 1 and outcomes[3]
      expect Experiment.stage() == if outcomes[2] { 1 } else { 2 }

      if not outcomes[2] {
        _ = Experiment.check_stages([[6_000, 5_000], [0, 0], [0, 0]])
      }

      expect Experiment.status() == :alarmed
    }
  })
}

fn undo_from(stage: Int) -> Bool {
  Experiment.undo_ramp_from(stage) catch _ { return false }
  true
}

test "two operators who saw the same stage undo one ramp between them" {
  simulate(only: [], () => {
    var monitor = Monitor.new(checkout_plan(990_000))
    monitor.ramp([500_000, 500_000])
    monitor.ramp([100_000, 900_000])
    with Experiment = monitor {
      expect cores.map([2, 2], seen => undo_from(seen)).count(has_undone => has_undone) == 1
      expect Experiment.stage() == 3 and Experiment.assign("bo").arm == "new"
    }
  })
}

// A server that wants the override shares a wrapper, since a restricted method can't be an
// operation.
type Wrapper { monitor: Monitor }

fn Wrapper.check(edit self, counts: [Int]) -> Status fails CheckError { @monitor.check(counts) }
fn Wrapper.assign(self, user: Str) -> Assignment fails Halted { @monitor.assign(user) }
fn Wrapper.checkpoint(self) -> Checkpoint { @monitor.checkpoint() }

fn Wrapper.resume(edit self) -> Bool {
  @monitor.override_alarm("a crawler") catch _ { return false }
  true
}

locked port Wrapped = Wrapper { check, assign, checkpoint, resume }

type Served = untagged | turned_away | tagged

fn serve_user() -> Served {
  assignment = Wrapped.assign("ann") catch _ { return :turned_away }
  if assignment.is_after_override { :tagged } else { :untagged }
}

test "of two operators who race with a request, one overrides, and nobody slips in untagged" {
  plan = plan_of([500_000, 500_000])
  simulate(only: [], () => {
    with Wrapped = Wrapper { monitor: Monitor.new(plan) } {
      outcomes = cores.map([0, 1, 2], caller => {
        if caller == 0 { _ = Wrapped.check([6_000, 5_000]) }
        first = serve_user()
        has_resumed = caller != 2 and Wrapped.resume()
        (first, has_resumed, serve_user())
      })

      expect outcomes[0] is (:turned_away, _, :tagged) | (:tagged, false, :tagged)
      expect outcomes.count(outcome => outcome.1) == 1
      for (first, has_resumed, second) in outcomes {
        expect Int(first) <= Int(second)
        if has_resumed { expect first != :tagged and second == :tagged }
      }

      expect Monitor.restore(plan, Wrapped.checkpoint()).status() == :alarmed
    }
  })
}
