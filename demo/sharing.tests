import ratio_alarm { CheckError, WrongStage }
import sim
import system { FakeDisk }
import tasks
import ../helpers { checkout_plan }

with Fs, Disk, FileInfo, FileControl = FakeDisk.new(), Turns = semaphore.Semaphore.new(1)

test "of two checks at once, a restart keeps the one that raised the alarm" {
  with Experiment = load(checkout_plan(500_000)) {
    simulate(only: [], () => tasks.each_index(2, caller => {
      _ = saved(() => Experiment.check([5_000 + 300 * caller, 4_700])) catch :count_shrank(_) {
        return
      }
    }))
  }

  expect load(checkout_plan(500_000)).status() == :alarmed
}

test "a restart keeps both of two ramps at once" {
  with Experiment = load(checkout_plan(500_000)) {
    simulate(only: [], () => tasks.each_index(2, caller => {
      saved(() => Experiment.ramp([100_000 + caller, 900_000 - caller]))
    }))

    restarted = load(checkout_plan(500_000))
    expect restarted.stage() == 2 and restarted.checkpoint() == Experiment.checkpoint()
  }
}

test "an undo that's sent again, because its save failed, undoes one ramp and is kept" {
  with Experiment = load(checkout_plan(500_000)) {
    for share in [400_000, 100_000] { saved(() => Experiment.ramp([share, 1_000_000 - share])) }
    seen = saved(() => Experiment.stage())

    Disk.publish.answer_next(:failed(:full))
    expect saved(() => Experiment.undo_ramp_from(seen)) fails io.Error(_)
    expect saved(() => Experiment.undo_ramp_from(seen)) fails WrongStage { current: 3 }
  }

  restarted = load(checkout_plan(500_000))
  expect restarted.stage() == 3 and restarted.shares_by_stage[3] == [400_000, 600_000]
}

test "a stopped server's file can be rewound, as README.md says" {
  with Experiment = load(checkout_plan(500_000)) {
    for count in [5_000, 50_000] { _ = saved(() => Experiment.check([count, count])) }
    expect saved(() => Experiment.check([20_000, 5_000])) fails CheckError.count_shrank(_)
  }

  io.save(file, json.encode(load(checkout_plan(500_000)).checkpoint().rewound()))
  with Experiment = load(checkout_plan(500_000)) {
    expect saved(() => Experiment.check([20_000, 5_000])) == :alarmed
  }
}

// The first arm's count in every stage, or its share, in steps of 100 or 100,000.
type Steps = Int where 1 <= it <= 9
type Request = check(Steps) | ramp(Steps) | undo
type Requests = List<Request> where it.size <= 3

fn Request.make(self) {
  match self {
    :check(steps) => {
      rows = List.filled<List<Int>>(Experiment.stage() + 1, [steps * 100, 500])
      _ = Experiment.check_stages(rows)
    }
    :ramp(steps) => Experiment.ramp([steps * 100_000, (10 - steps) * 100_000])
    :undo => Experiment.undo_ramp()
  }
}

// Returns the monitor as the request left it, if its caller was answered. A refusal is an answer
// too, since it may tell of an earlier request whose own save failed.
fn Request.send(self) -> Checkpoint? {
  var left: Checkpoint? = none
  saved(() => {
    @make() catch _ {
      left = Experiment.checkpoint()
      fail Refused {}
    }

    left = Experiment.checkpoint()
  }) catch failure {
    if failure is not Refused(_) { return none }
  }

  left
}

data Refused {}

fn expect_kept(answered: Checkpoint, restarted: Monitor) {
  before = Monitor.restore(checkout_plan(500_000), answered)
  expect restarted.p_value <= before.p_value and restarted.stage() >= before.stage()
  for stage, row in before.counts_by_stage {
    expect restarted.shares_by_stage[stage] == before.shares_by_stage[stage]
    for arm, count in row { expect restarted.counts_by_stage[stage][arm] >= count }
  }
}

test "whatever races, fails or times out, a restart loses nothing that was answered" (
  requests: Requests,
) {
  with Experiment = load(checkout_plan(500_000)) {
    answers = simulate(() => tasks.map(requests, request => {
      tasks.limit_waits(drawn_deadline(), () => request.send())
    }))

    Disk.restart(Sim.below(9))  // The power fails.
    for answer in answers {
      if answer is some(answered) { expect_kept(answered, load(checkout_plan(500_000))) }
    }
  }
}

fn drawn_deadline() -> Duration {
  if Sim.below(3) == 0 { 1ms * Sim.below(40) } else { forever }
}
