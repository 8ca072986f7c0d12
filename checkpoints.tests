// The saved form, and restarts from it. ways_back.tests has those from a rewound checkpoint.
import json
import ./helpers {
  arms_of, checkout_plan, even_split, has_six_figures, monitor_under, plan_e, restarted, restored,
}
import ./pooling { after_sliding }
import ./ramps { alarmed_checkout, expect_unchanged, placed }
import ./undo {
  after_two_ramps_and_an_undo, assigned_edges, expect_to_unwind_from_first_ramp, oz_and_gus,
}

// Where a checkpoint keeps its counts and its ramps.

// The JSON of a checkpoint of "e" that has no counts of its own, and then these fields.
fn saved_e(fields: Str) -> Text {
  `{"name":"e","arms":[{"name":"a","share":500000},{"name":"b","share":500000}],`
    + `"false_alarm_rate":0.001,"worst_counts":[],"counts":[],`
    + fields
    + `}`
}

test "after an undo, a checkpoint lists the ramps and undos in order" {
  var monitor = Monitor.new(plan_e())
  monitor.ramp([800_000, 200_000])
  monitor.undo_ramp()
  monitor.ramp([300_000, 700_000])
  expect monitor.check_stages([[5_170, 4_830], [8_140, 1_860], [0, 0], [300, 700]]) == :alarmed
  expect has_six_figures(monitor.p_value, 0.000318105)
  expect json.encode(monitor.checkpoint()) == saved_e(
    `"pooled_stages":{"ramps":[],"worst_counts":[[5170,4830],[8140,1860],[0,0],[300,700]],`
      + `"counts":[[5170,4830],[8140,1860],[0,0],[300,700]],`
      + `"changes":[{"ramp":[800000,200000]},"undo",{"ramp":[300000,700000]}]}`
  )
}

test "a checkpoint's ramps come before its changes, and are saved again among them" {
  rows = `"worst_counts":[[0,0],[0,0],[0,0]],"counts":[[0,0],[0,0],[0,0]]`
  saved = saved_e(`"pooled_stages":{"ramps":[[800000,200000]],` + rows + `,"changes":["undo"]}`)
  var monitor = restored(plan_e(), saved)
  expect monitor.stage() == 2 and monitor.shares_by_stage[2] == [500_000, 500_000]
  expect monitor.undo_ramp() fails :no_ramp_left
  expect json.encode(monitor.checkpoint()) == saved_e(
    `"pooled_stages":{"ramps":[],` + rows + `,"changes":[{"ramp":[800000,200000]},"undo"]}`
  )
}

test "under the product rule, a checkpoint has stages even before a ramp" {
  saved = saved_e(`"stages":{"ramps":[],"worst_counts":[[5170,4830]],"counts":[[5170,4830]]}`)
  monitor = restored(plan_e(), saved)
  expect monitor.stage() == 0 and monitor.rule == :product and monitor.status() == :watching
  expect has_six_figures(monitor.p_value, 0.0173063)
  expect json.encode(monitor.checkpoint()) == saved
}

// What a restart keeps.

test "an alarm survives a restart, even if the counts have evened out since" {
  var monitor = even_split()
  _ = monitor.check([5_300, 4_700])
  _ = monitor.check([5_300, 5_300])
  saved = json.encode(monitor.checkpoint())
  expect saved
    == `{"name":"test","arms":[{"name":"0","share":500000},{"name":"1","share":500000}],`
      + `"false_alarm_rate":0.001,"worst_counts":[5300,4700],"counts":[5300,5300]}`

  var after = restored(monitor.plan, saved)
  expect after.p_value == monitor.p_value
  expect after.assign("ann") fails Halted {}
  expect after.check([5_300, 5_299]) fails :count_shrank(_)
}

test "a monitor on the very edge of an alarm is on the same side of it after a restart" {
  var probe = even_split()
  _ = probe.check([5_200, 4_800])
  (rate, status) =
    each((probe.p_value, Status.watching), (probe.p_value.nextafter(1.0), Status.alarmed))

  var monitor = even_split(rate)
  _ = monitor.check([5_200, 4_800])
  expect restarted(monitor).status() == status
}

test "an override has to be made again after a restart" {
  var monitor = even_split()
  _ = monitor.check([6_000, 5_000])
  monitor.override_alarm("a crawler")

  var after = Monitor.restore(monitor.plan, monitor.checkpoint())
  expect after.assign("ann") fails Halted {}
  after.override_alarm("a crawler")
  expect after.assign("ann").is_after_override
}

// Takes a checkpoint's JSON under the product rule, and returns it as this rule would have saved
// it.
fn saved_under(rule: Rule, saved: Str) -> Text {
  saved.replace(`"stages"`, if rule == :pooled { `"pooled_stages"` } else { `"stages"` })
}

const saved_in_stage_2 = `{"name":"checkout","arms":[{"name":"old","share":990000},`
  + `{"name":"new","share":10000}],"false_alarm_rate":0.001,"worst_counts":[],"counts":[],`
  + `"stages":{"ramps":[[500000,500000],[990000,10000]],`
  + `"worst_counts":[[104940,1060],[10400,9600],[0,0]],`
  + `"counts":[[104940,1060],[10400,9600],[0,0]]}}`

test "a restart keeps the stages, the alarm and each user's arm, but not the override" {
  rule = each(Rule.all)
  saved = saved_under(rule, saved_in_stage_2)
  var monitor = alarmed_checkout(rule)
  monitor.override_alarm("a crawler")
  monitor.ramp([990_000, 10_000])
  expect json.encode(monitor.checkpoint()) == saved

  var after = restored(monitor.plan, saved)
  expect after.status() == :alarmed and after.stage() == 2
  expect after.p_value == monitor.p_value
  expect after.worst_counts_by_stage == [[104_940, 1_060], [10_400, 9_600], [0, 0]]

  after.override_alarm("a crawler")
  expect placed(after.assign_bucket(505_000)) == ("new", 2, true)
  expect placed(after.assign_bucket(995_000)) == ("old", 2, true)
  expect_unchanged(after, monitor)
  expect restored(checkout_plan(500_000), saved) fails WrongPlan.other_arms
}

test "a restart keeps each user's arm after an undo, and the ramps that are left to undo" {
  var monitor = restarted(after_two_ramps_and_an_undo())
  monitor.ramp([600_000, 200_000, 200_000])
  monitor = restarted(monitor)
  expect assigned_edges(monitor) == [(0, 0), (400_000, 1), (600_000, 2), (800_000, 0)]
  monitor.undo_ramp()
  expect_to_unwind_from_first_ramp(edit monitor)

  monitor = restarted(monitor)
  expect monitor.stage() == 6 and monitor.undo_ramp() fails :no_ramp_left
}

const saved_plan = `{"name":"checkout","arms":[{"name":"old","share":900000},`
  + `{"name":"new","share":100000}],"false_alarm_rate":0.001,"worst_counts":[],"counts":[],`

const saved_rows = `"worst_counts":[[0,0],[5300,4700],[0,0]],"counts":[[0,0],[5300,4700],[0,0]]`

const saved_after_undo = saved_plan
  + `"stages":{"ramps":[],`
  + saved_rows
  + `,"changes":[{"ramp":[500000,500000]},"undo"]}}`

test "a restart keeps an alarm that an undone stage raised" {
  rule = each(Rule.all)
  saved = saved_under(rule, saved_after_undo)
  var monitor = monitor_under(rule, checkout_plan(900_000))
  monitor.ramp([500_000, 500_000])
  monitor.undo_ramp()
  expect monitor.check_stages([[0, 0], [5_300, 4_700], [0, 0]]) == :alarmed
  expect json.encode(monitor.checkpoint()) == saved

  var after = restored(checkout_plan(900_000), saved)
  expect after.status() == :alarmed and after.p_value == monitor.p_value
  after.override_alarm("a crawler")
  expect oz_and_gus(after) == ("new", "old")
}

// Checkpoints that older versions saved.

test "a checkpoint from before there were stages is read as stage 0, and goes on pooled" {
  saved = `{"name":"e","arms":[{"name":"a","share":500000},{"name":"b","share":500000}],`
    + `"false_alarm_rate":0.001,"worst_counts":[5170,4830],"counts":[5170,4830]}`
  var monitor = restored(plan_e(), saved)
  expect monitor.stage() == 0 and has_six_figures(monitor.p_value, 0.0173063)

  monitor.ramp([800_000, 200_000])
  expect monitor.check_stages([[5_170, 4_830], [8_140, 1_860]]) == :alarmed
  expect has_six_figures(monitor.p_value, 0.000193419)
}

test "the ramps of a checkpoint from before there were undos can be undone" {
  saved = saved_plan + `"stages":{"ramps":[[500000,500000],[900000,100000]],` + saved_rows + `}}`
  var monitor = restored(checkout_plan(900_000), saved)
  expect json.encode(monitor.checkpoint()) == saved
  monitor.override_alarm("a crawler")
  expect oz_and_gus(monitor) == ("old", "new")
  monitor.undo_ramp()
  expect oz_and_gus(monitor) == ("new", "new")
  monitor.undo_ramp()
  expect oz_and_gus(monitor) == ("new", "old")
}

const saved_before_pooling = `{"name":"e","arms":[{"name":"a","share":500000},`
  + `{"name":"b","share":500000}],"false_alarm_rate":0.001,"worst_counts":[],"counts":[],`
  + `"stages":{"ramps":[[800000,200000]],"worst_counts":[[5000,5000],[8182,1818]],`
  + `"counts":[[5000,5000],[8182,1818]]}}`

// Pooled, these counts would give 0.0014.
test "the upgrade doesn't clear an alarm" {
  monitor = restored(plan_e(), saved_before_pooling)
  expect monitor.status() == :alarmed and monitor.stage() == 1 and monitor.rule == :product
  expect has_six_figures(monitor.p_value, 0.000711282)
  expect json.encode(monitor.checkpoint()) == saved_before_pooling
}

test "the upgrade doesn't raise an alarm, and nor does a later ramp or restart" {
  pooled = after_sliding(extra: 50)
  saved = json.encode(pooled.checkpoint()).replace("pooled_stages", "stages")
  var monitor = restored(pooled.plan, saved)
  expect monitor.status() == :watching and monitor.p_value == 1.0

  monitor.ramp([500_000, 500_000])
  monitor = restarted(monitor)
  expect monitor.check_stages(monitor.counts_by_stage) == :watching and monitor.p_value == 1.0
}

// Checkpoints as older versions read them. A reader skips the fields that it doesn't know.

test "a ramped checkpoint that has lost its stages is refused" {
  checkpoint = Checkpoint { ..json.decode<Checkpoint>(saved_in_stage_2), stages: none }
  expect Monitor.restore(checkout_plan(990_000), checkpoint) fails CheckError.wrong_size(_)
}

test "a checkpoint that has lost its undos is refused" {
  saved = saved_after_undo.replace(`"changes"`, `"unknown"`)
  expect restored(checkout_plan(900_000), saved) fails CheckError.wrong_rows(_)
}

test "a pooled checkpoint that has lost its stages is refused" {
  var monitor = Monitor.new(plan_e())
  monitor.ramp([800_000, 200_000])
  if each(false, true) { monitor.undo_ramp() }
  saved = json.encode(monitor.checkpoint()).replace("pooled_stages", "unknown")
  expect restored(plan_e(), saved) fails CheckError.wrong_size(_)
}

// Checkpoints that are refused.

test "a checkpoint is refused under any plan but its own, with or without an alarm" {
  var monitor = even_split()
  _ = monitor.check(each([5_300, 4_700], [5_150, 4_850]))
  arms = monitor.plan.arms
  (plan, difference) = each(
    (Plan.new("test", arms, 1e-9), WrongPlan.other_rate),
    (Plan.new("test", arms, 0.5), WrongPlan.other_rate),
    (Plan.new("test", arms, 0.001.nextafter(0.0)), WrongPlan.other_rate),
    (Plan.new("test", arms_of([530_000, 470_000]), 0.001), WrongPlan.other_arms),
    (Plan.new("test", arms_of([500_000, 250_000, 250_000]), 0.001), WrongPlan.other_arms),
    (Plan.new("test", arms.reversed(), 0.001), WrongPlan.other_arms),
    (Plan.new("search", arms, 0.001), WrongPlan.other_name),
  )

  expect Monitor.restore(plan, monitor.checkpoint()) fails WrongPlan(found) and found == difference
}

test "a refused plan says what differs" {
  expect WrongPlan.all.map(difference => "{difference}") == [
    "the checkpoint is another experiment's",
    "the checkpoint was saved with other arms or shares",
    "the checkpoint was saved with another false-alarm rate",
  ]
}

test "a checkpoint that doesn't name its plan can't be read" {
  expect json.decode<Checkpoint>(`{"worst_counts":[5300,4700],"counts":[5300,4700]}`) fails _
}

test "a checkpoint that no run of this plan could have made is rejected" {
  monitor = even_split()
  too_few = Checkpoint { ..monitor.checkpoint(), worst_counts: [1], counts: [1] }
  shrunk = Checkpoint { ..monitor.checkpoint(), worst_counts: [9, 1], counts: [8, 8] }
  expect Monitor.restore(monitor.plan, too_few) fails CheckError.wrong_size(_)
  expect Monitor.restore(monitor.plan, shrunk) fails CheckError.count_shrank(_)
}

test "a checkpoint with shares or counts that would have been refused is refused" {
  (good, bad, reason) = each(
    ("[990000,10000]]", "[1000000,0]]", "arm new needs a positive share, not 0"),
    ("[[500000,500000]", "[[500000,499999]", "the shares add up to 999999 parts, not 1000000"),
    ("[[500000,500000]", "[[1000000]", "expected a share for each of 2 arms, but got 1"),
    (",[990000,10000]]", "]", "expected a row of counts for each of 2 stages, but got 3"),
    (",[0,0]]}", "]}", "expected a row of counts for each of 3 stages, but got 2"),
    ("[0,0]],", "[0]],", "in stage 2, expected a count for each of 2 arms, but got 1"),
    ("[0,0]],", "[0,-1]],", "in stage 2, arm new's count fell from 0 to -1"),
    ("[0,0]],", "[1,0]],", "in stage 2, arm old's count fell from 1 to 0"),
    (
      "[0,0]]}",
      "[0,9223372036854775807]]}",
      "arm new's total over the stages is above 9223372036854775807",
    ),
    (`"counts":[],`, `"counts":[1,1],`, "expected a row of counts for each of 3 stages, but got 4"),
    (`_counts":[],`, `_counts":[1,1],`, "expected a row of counts for each of 3 stages, but got 4"),
  )

  saved = saved_under(each(Rule.all), saved_in_stage_2).replace(good, bad)
  expect restored(checkout_plan(990_000), saved) fails error and "{error}" == reason
}

test "a checkpoint with a ramp or an undo that would have been refused is refused" {
  (good, bad, reason) = each(
    (`{"ramp":[500000,500000]}`, `"undo"`, "there is no ramp left to undo"),
    (`"undo"`, `"undo","undo"`, "there is no ramp left to undo"),
    ("[500000,500000]", "[1000000,0]", "arm new needs a positive share, not 0"),
    (`,"undo"`, "", "expected a row of counts for each of 2 stages, but got 3"),
    (
      `"ramps":[]`,
      `"ramps":[[1,999999]]`,
      "expected a row of counts for each of 4 stages, but got 3",
    ),
    (`"counts":[],`, `"counts":[1,1],`, "expected a row of counts for each of 3 stages, but got 4"),
  )

  saved = saved_under(each(Rule.all), saved_after_undo).replace(good, bad)
  expect restored(checkout_plan(900_000), saved) fails error and "{error}" == reason
}

test "a checkpoint with stages under both rules is refused" {
  var checkpoint = json.decode<Checkpoint>(saved_before_pooling)
  checkpoint.pooled_stages = checkpoint.stages
  expect Monitor.restore(plan_e(), checkpoint) fails CheckError.wrong_rows(size)
    and size == WrongRows { stages: 2, rows: 3 }
}
