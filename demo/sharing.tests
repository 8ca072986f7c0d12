import system { FakeDisk }
import tasks

with Fs, Disk, FileInfo, FileControl = FakeDisk.new()

fn checkout() -> Plan {
  arms = [Arm { name: "old", share: 500_000 }, Arm { name: "new", share: 500_000 }]
  Plan.new("checkout", arms, 0.001)
}

test "of two checks at once, a restart keeps the one that raised the alarm" {
  with Experiment = load(checkout()) {
    simulate(only: [], () => tasks.each_index(2, caller => {
      _ = saved(() => Experiment.check([5_000 + 300 * caller, 4_700])) catch :count_shrank(_) {
        return
      }
    }))
  }

  expect load(checkout()).status() == :alarmed
}

test "a restart keeps both of two ramps at once" {
  with Experiment = load(checkout()) {
    simulate(only: [], () => tasks.each_index(2, caller => {
      saved(() => Experiment.ramp([100_000 + caller, 900_000 - caller]))
    }))

    restarted = load(checkout())
    expect restarted.stage() == 2 and restarted.checkpoint() == Experiment.checkpoint()
  }
}
