// How often the alarm fires when it's checked after every user, which is the most that anyone can.
import ./helpers { is_close, monitor_under, plan_of }
import ./ratio_alarm { Monitor, Rule }

// Works out the exact chance of an alarm between two arms, by following every order in which the
// users could arrive. `intended` and `actual` are the first arm's shares.
fn chance_of_alarm(intended: Int, actual: Int, rate: F64, users: Int) -> F64 {
  plan = plan_of([intended, 1_000_000 - intended], rate)
  to_first = F64(actual) / 1e6

  // quiet[n] is the chance that the first arm has n users, and that no alarm has fired yet.
  var quiet: List<F64> = [1.0], alarmed = 0.0
  for total in 1..=users {
    var next = List.filled(total + 1, 0.0)
    for first, chance in quiet {
      next[first] += chance * (1.0 - to_first)
      next[first + 1] += chance * to_first
    }

    for first in 0..=total {
      if next[first] == 0.0 { continue }
      var monitor = Monitor.new(plan)
      if monitor.check([first, total - first]) == :alarmed {
        alarmed += next[first]
        next[first] = 0.0
      }
    }

    quiet = next
  }

  alarmed
}

// An alarm that never fired would meet the bound too, so each case also has the chance itself, as a
// separate program worked it out from the textbook formula.
test "a sound split's chance of an alarm is below the rate" {
  (share, rate, reference) = each(
    (500_000, 0.5, 0.213431521222),
    (500_000, 0.05, 0.00416195826785),
    (500_000, 0.001, 8.28028645761e-6),
    (100_000, 0.5, 0.211921423085),
    (100_000, 0.05, 0.00408626276054),
    (100_000, 0.001, 7.98923476806e-6),
    (1_000, 0.5, 0.228218151897),
    (1_000, 0.05, 0.0012279396735),
    (1_000, 0.001, 5.67414408969e-6),
  )

  chance = chance_of_alarm(share, share, rate, users: 2_000)
  expect chance < rate
  expect is_close(chance / reference, 1.0)
}

test "an even split that's really 60 to 40 is all but sure to be caught in 2,000 users" {
  expect chance_of_alarm(500_000, 600_000, rate: 0.001, users: 2_000) > 0.999
}

// Like `chance_of_alarm`, for a sound split between any number of arms. It's slower, so it suits
// short runs and small shares, which leave few ways for the counts to fall.
fn chance_of_false_alarm(shares: [Int], rate: F64, users: Int) -> F64 {
  plan = plan_of(shares, rate)
  var quiet = Map.of_pairs([(shares.map(_ => 0), 1.0)]), alarmed = 0.0
  for _ in 0..users {
    var next = Map<List<Int>, F64>()
    for counts, chance in quiet {
      for at, share in shares {
        var grown = copy counts
        grown[at] += 1
        next.get_or_insert(grown, 0.0) += chance * F64(share) / 1e6
      }
    }

    quiet = Map()
    for counts, chance in next {
      var monitor = Monitor.new(plan)
      if monitor.check(counts) == :alarmed { alarmed += chance } else { quiet[counts] = chance }
    }
  }

  alarmed
}

test "with more than two arms, a sound split's chance of an alarm is still below the rate" {
  (shares, rate, users, reference): (List<Int>, F64, Int, F64) = each(
    ([200_000, 300_000, 500_000], 0.9, 100, 0.234918293610405),
    ([1_000, 2_000, 997_000], 0.5, 1_000, 0.137350868758721),
    ([1_000, 2_000, 997_000], 0.01, 1_000, 7.2841081661246e-5),
    ([994_000, 1_000, 1_000, 1_000, 1_000, 1_000, 1_000], 0.5, 200, 0.00954804178671716),
  )

  chance = chance_of_false_alarm(shares, rate, users)
  expect chance < rate
  expect is_close(chance / reference, 1.0)
}

// An operator who looks before each ramp, and shrinks the small arm if it has had any users.
fn next_shares(counts: [Int]) -> List<Int> {
  if counts[0] > 0 { [500, 999_500] } else { [4_000, 996_000] }
}

// One who undoes does that in place of shrinking the arm, if there's a ramp to undo.
fn monitor_ramped_by(rule: Rule, rows: [List<Int>], rate: F64, undoes: Bool) -> Monitor {
  var monitor = monitor_under(rule, plan_of([1_000, 999_000], rate))
  for stage, row in rows[..rows.size - 1] {
    if undoes and stage == 1 and row[0] > 0 {
      monitor.undo_ramp()
    } else {
      monitor.ramp(next_shares(row))
    }
  }

  monitor
}

// Like `chance_of_false_alarm`, over three of that operator's stages.
fn chance_of_false_alarm_with_ramps(
  rule: Rule,
  rate: F64,
  users_in_stage: Int,
  undoes: Bool = false,
) -> F64 {
  var quiet = Map<List<List<Int>>, F64>(), alarmed = 0.0
  quiet[[]] = 1.0
  for user in 0..3 * users_in_stage {
    var next = Map<List<List<Int>>, F64>()
    for before, chance in quiet {
      for arm in 0..2 {
        var rows = copy before
        if user % users_in_stage == 0 { rows.push([0, 0]) }
        var monitor = monitor_ramped_by(rule, rows, rate, undoes)
        rows[monitor.stage()][arm] += 1
        share = F64(monitor.shares_by_stage[monitor.stage()][arm]) / 1e6
        if monitor.check_stages(rows) == :alarmed {
          alarmed += chance * share
        } else {
          next.get_or_insert(rows, 0.0) += chance * share
        }
      }
    }

    quiet = next
  }

  alarmed
}

// The references are from a separate program, in exact fractions or to 40 digits.
test "with ramps that depend on the counts, the chance of a false alarm is still below the rate" {
  (rule, rate, reference): (Rule, F64, F64) = each(
    (:pooled, 0.9, 0.0523784956586782),
    (:pooled, 0.5, 0.00544709647733477),
    (:pooled, 0.05, 1.08765446123405e-5),
    (:product, 0.9, 0.0568052997965353),
    (:product, 0.5, 0.000902425653967851),
    (:product, 0.05, 3.94153144085576e-07),
  )

  chance = chance_of_false_alarm_with_ramps(rule, rate, users_in_stage: 80)
  expect chance < rate
  expect is_close(chance / reference, 1.0)
}

test "so it is with an undo that depends on the counts" {
  (rule, rate, reference): (Rule, F64, F64) = each(
    (:pooled, 0.9, 0.0530752471073532),
    (:pooled, 0.5, 0.00559490822716117),
    (:pooled, 0.05, 1.31391105105989e-5),
    (:product, 0.9, 0.0573129534778607),
    (:product, 0.5, 0.000768738964558831),
    (:product, 0.05, 4.13295364633344e-07),
  )

  chance = chance_of_false_alarm_with_ramps(rule, rate, users_in_stage: 80, undoes: true)
  expect chance < rate
  expect is_close(chance / reference, 1.0)
}
