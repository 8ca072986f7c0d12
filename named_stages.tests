// Ramps and undos whose senders say which stage they saw.
import cores
import ./ratio_alarm { Arm, Monitor, Plan }

fn checkout() -> Monitor {
  arms = [Arm { name: "old", share: 990_000 }, Arm { name: "new", share: 10_000 }]
  Monitor.new(Plan.new("checkout", arms, 0.001))
}

locked port Experiment = Monitor { undo_ramp, stage, assign }

// This looks at the stage first, as README.md says to.
fn undo_from(stage: Int) -> Bool {
  if Experiment.stage() != stage { return false }
  Experiment.undo_ramp() catch _ { return false }
  true
}

test "two operators who saw the same stage undo one ramp between them" {
  simulate(only: [], () => {
    var monitor = checkout()
    monitor.ramp([500_000, 500_000])
    monitor.ramp([100_000, 900_000])
    with Experiment = monitor {
      expect cores.map([2, 2], seen => undo_from(seen)).count(has_undone => has_undone) == 1
      expect Experiment.stage() == 3 and Experiment.assign("bo").arm == "new"
    }
  })
}
