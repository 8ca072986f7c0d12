// Experiments whose ramps are undone.
import ./helpers { checkout_plan, edges_of, even_split, plan_of }
import ./ratio_alarm { CheckError, Halted, Monitor, UndoError }

pub fn oz_and_gus(monitor: Monitor) -> (Text, Text) {
  (monitor.assign("oz").arm, monitor.assign("gus").arm)
}

test "an undo gives back the old users, where ramping back gives only the old shares" {
  var undone = Monitor.new(checkout_plan(900_000)), ramped_back = Monitor.new(undone.plan)
  expect oz_and_gus(undone) == ("new", "old")
  undone.ramp([500_000, 500_000])
  expect oz_and_gus(undone) == ("new", "new")
  undone.undo_ramp()
  expect undone.shares_by_stage[undone.stage()] == [900_000, 100_000]
  expect oz_and_gus(undone) == ("new", "old")
  expect undone.assign_bucket(911_963).arm == "new" and undone.assign_bucket(535_594).arm == "old"

  ramped_back.ramp([500_000, 500_000])
  ramped_back.ramp([900_000, 100_000])
  expect oz_and_gus(ramped_back) == ("old", "new")
}

pub fn assigned_edges(monitor: Monitor) -> List<(Int, Int)> {
  edges_of(bucket => monitor.assign_bucket(bucket).position)
}

pub fn after_two_ramps_and_an_undo() -> Monitor {
  var monitor = Monitor.new(plan_of([800_000, 100_000, 100_000]))
  monitor.ramp([400_000, 300_000, 300_000])
  monitor.ramp([500_000, 150_000, 350_000])
  monitor.undo_ramp()
  monitor
}

pub fn expect_to_unwind_from_first_ramp(edit monitor: Monitor) {
  expect assigned_edges(monitor) == [(0, 0), (400_000, 1), (600_000, 2), (800_000, 1), (900_000, 2)]
  monitor.undo_ramp()
  expect assigned_edges(monitor) == [(0, 0), (800_000, 1), (900_000, 2)]
  expect monitor.undo_ramp() fails :no_ramp_left
}

test "each undo goes one ramp further back, as far as the plan" {
  var monitor = after_two_ramps_and_an_undo()
  expect_to_unwind_from_first_ramp(edit monitor)
}

test "a ramp after an undo starts from where that left the buckets, and can be undone" {
  var monitor = after_two_ramps_and_an_undo()
  monitor.ramp([600_000, 200_000, 200_000])
  expect assigned_edges(monitor) == [(0, 0), (400_000, 1), (600_000, 2), (800_000, 0)]
  monitor.undo_ramp()
  expect_to_unwind_from_first_ramp(edit monitor)
}

test "a ramp to the same shares counts as one, and a refused ramp doesn't" {
  var monitor = Monitor.new(checkout_plan(900_000))
  expect monitor.undo_ramp() fails :no_ramp_left
  expect monitor.stage() == 0 and monitor.checkpoint() == Monitor.new(monitor.plan).checkpoint()

  monitor.ramp([500_000, 500_000])
  monitor.ramp([500_000, 500_000])
  expect monitor.ramp([1_000_000, 0]) fails :share_not_positive(_)
  monitor.undo_ramp()
  expect monitor.assign("gus").arm == "new"
  monitor.undo_ramp()
  expect monitor.assign("gus").arm == "old"
}

fn tagged_arm(monitor: Monitor) -> Int {
  assignment = monitor.assign_bucket(900_000)
  expect assignment.is_after_override
  assignment.position
}

test "an alarm refuses an undo until it's overridden, and assignments then stay tagged" {
  var monitor = even_split()
  monitor.ramp([800_000, 200_000])
  expect monitor.check_stages([[5_300, 4_700], [0, 0]]) == :alarmed
  before = monitor.checkpoint()
  expect monitor.undo_ramp() fails :alarmed
  expect monitor.checkpoint() == before
  expect monitor.assign_bucket(900_000) fails Halted {}

  monitor.override_alarm("a crawler")
  expect tagged_arm(monitor) == 0
  monitor.undo_ramp()
  expect tagged_arm(monitor) == 1
}

test "a refused undo says why, and having no ramp left comes before the alarm" {
  var monitor = even_split()
  expect monitor.check([5_300, 4_700]) == :alarmed
  expect monitor.undo_ramp() fails :no_ramp_left
  expect UndoError.all.map(error => "{error}") == [
    "there is no ramp left to undo",
    "the shares can't change, because the traffic split looks broken",
  ]
}

test "an undo opens a stage, and the undone one keeps its evidence and its late logs" {
  var monitor = Monitor.new(plan_of([800_000, 200_000]))
  monitor.ramp([500_000, 500_000])
  expect monitor.check_stages([[0, 0], [5_170, 4_830]]) == :watching
  before = monitor.p_value

  monitor.undo_ramp()
  expect before < 1.0 and monitor.p_value == before
  expect monitor.stage() == 2 and monitor.assign("ann").stage == 2
  expect monitor.shares_by_stage == [[800_000, 200_000], [500_000, 500_000], [800_000, 200_000]]
  expect monitor.counts_by_stage == [[0, 0], [5_170, 4_830], [0, 0]]
  expect monitor.worst_counts_by_stage == monitor.counts_by_stage

  expect monitor.check_stages([[0, 0], [5_170, 4_830]]) fails CheckError.wrong_rows(_)
  expect monitor.check_stages([[0, 0], [0, 0], [0, 0]]) fails :count_shrank_in_stage(1, _)
  expect monitor.check_stages([[0, 0], [5_171, 4_831], [0, 0]]) == :watching

  // Neither of these stages would raise the alarm alone.
  expect monitor.check_stages([[0, 0], [5_171, 4_831], [8_140, 1_860]]) == :alarmed
}
