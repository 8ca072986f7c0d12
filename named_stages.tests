// Ramps and undos whose senders say which stage they saw.
import ./helpers { checkout_plan, plan_e }
import ./ramps { placed }
import ./ratio_alarm { Monitor, RampError, UndoError, WrongStage }

test "a ramp or an undo that's sent again is refused, and gives the current stage" {
  var monitor = Monitor.new(checkout_plan(990_000))
  monitor.ramp_from(0, [500_000, 500_000])
  expect monitor.ramp_from(0, [500_000, 500_000]) fails WrongStage { current: 1 }
  monitor.ramp_from(1, [100_000, 900_000])
  monitor.undo_ramp_from(2)
  expect monitor.undo_ramp_from(2) fails WrongStage { current: 3 }
  expect monitor.shares_by_stage[monitor.stage()] == [500_000, 500_000]
  expect monitor.assign("bo").arm == "new"

  monitor.undo_ramp()
  expect monitor.stage() == 4 and monitor.assign("bo").arm == "old"
}

// Ann's bucket in "e" is 132,940.
test "an overridden monitor takes a ramp and an undo that name its stage, and keeps its tag" {
  var monitor = Monitor.new(plan_e())
  _ = monitor.check([5_300, 4_700])
  monitor.override_alarm("a crawler")
  monitor.ramp_from(0, [100_000, 900_000])
  expect placed(monitor.assign("ann")) == ("b", 1, true)
  monitor.undo_ramp_from(1)
  expect placed(monitor.assign("ann")) == ("a", 2, true)
}

test "the wrong stage comes before every other reason" {
  var monitor = Monitor.new(checkout_plan(990_000))
  wrong = each(1, 7, -1, Int.min_value(), Int.max_value())
  expect monitor.undo_ramp_from(wrong) fails WrongStage { current: 0 }
  expect monitor.undo_ramp_from(0) fails UndoError.no_ramp_left
  expect monitor.ramp_from(wrong, [1_000_000, 0]) fails WrongStage { current: 0 }
  expect monitor.ramp_from(0, [1_000_000, 0]) fails RampError.share_not_positive(_)
  expect monitor.checkpoint() == Monitor.new(monitor.plan).checkpoint()

  monitor.ramp([500_000, 500_000])
  expect monitor.check_stages([[0, 0], [5_300, 4_700]]) == :alarmed
  expect monitor.ramp_from(0, [1, 999_999]) fails WrongStage { current: 1 }
  expect monitor.ramp_from(1, [1, 999_999]) fails RampError.alarmed
  expect monitor.undo_ramp_from(0) fails WrongStage { current: 1 }
  expect monitor.undo_ramp_from(1) fails UndoError.alarmed
}

test "a refusal for the stage says which is current" {
  expect "{WrongStage { current: 3 }}"
    == "the experiment is in stage 3, and not the one that was named"
}
