import ./helpers { even_split, is_close, plan_of }

test "ordinary noise raises no alarm" {
  var monitor = even_split()
  expect monitor.check([0, 0]) == :watching
  expect monitor.check([5_040, 4_960]) == :watching
  expect monitor.check([500_900, 499_100]) == :watching
  expect monitor.p_value == 1.0
}

test "a skew raises the alarm, which stays on when the counts even out" {
  var monitor = even_split()
  expect monitor.check([5_300, 4_700]) == :alarmed
  lowest = monitor.p_value
  expect is_close(lowest * 1e7, 2.57029431928715)

  expect monitor.check([5_300, 5_300]) == :alarmed
  expect monitor.p_value == lowest
}

test "the alarm needs a p-value below the rate, and not just equal to it" {
  var probe = even_split()
  _ = probe.check([5_200, 4_800])

  var tied = even_split(probe.p_value), passed = even_split(probe.p_value.nextafter(1.0))
  expect tied.check([5_200, 4_800]) == :watching
  expect passed.check([5_200, 4_800]) == :alarmed
}

test "repeating a check adds no evidence" {
  var monitor = even_split()
  _ = monitor.check([5_150, 4_850])
  first = monitor.p_value
  for _ in 0..1000 { expect monitor.check([5_150, 4_850]) == :watching }
  expect first < 1.0 and monitor.p_value == first
}

test "a check with one shrinking count changes nothing, though it would have raised the alarm" {
  var monitor = even_split()
  _ = monitor.check([100, 100])
  expect monitor.check([9_000, 99]) fails :count_shrank(Shrinkage {
    arm: "1",
    previous: 100,
    count: 99,
  })

  expect monitor.counts == [100, 100] and monitor.p_value == 1.0
  expect monitor.check([101, 100]) == :watching
}

test "a negative count, or the wrong number of them, is rejected" {
  var monitor = even_split()
  expect monitor.check([-1, 0]) fails :count_shrank(Shrinkage { arm: "0", previous: 0, count: -1 })
  expect monitor.check([]) fails :wrong_size(WrongSize { arms: 2, counts: 0 })
  expect monitor.check([1, 2, 3]) fails :wrong_size(WrongSize { arms: 2, counts: 3 })
}

test "the largest counts are judged like any others" {
  var even = even_split(), skewed = even_split(F64.smallest_normal())
  expect even.check([Int.max_value(), Int.max_value() - 3_000_000_000]) == :watching
  expect skewed.check([Int.max_value(), 0]) == :alarmed and skewed.p_value == 0.0
}

test "a rejected check says what was wrong" {
  expect "{CheckError.wrong_size(WrongSize { arms: 2, counts: 3 })}"
    == "expected a count for each of 2 arms, but got 3"
  expect "{CheckError.count_shrank(Shrinkage { arm: "b", previous: 9, count: 7 })}"
    == "arm b's count fell from 9 to 7"
}

test "arms take their buckets in the plan's order" {
  monitor = even_split()
  expect monitor.assign_bucket(499_999)
    == Assignment { arm: "0", position: 0, stage: 0, is_after_override: false }
  expect monitor.assign_bucket(500_000)
    == Assignment { arm: "1", position: 1, stage: 0, is_after_override: false }
}

test "a user keeps their arm until the alarm, and then nobody is assigned" (
  user: Text,
  bucket: Bucket,
) {
  var monitor = even_split()
  first = monitor.assign(user)
  _ = monitor.check([5_150, 4_850])
  expect monitor.assign(user) == first

  for counts in [[6_000, 5_000], [6_000, 6_000]] {
    _ = monitor.check(counts)
    expect monitor.assign(user) fails Halted {}
    expect monitor.assign_bucket(bucket) fails Halted {}
  }
}

test "the package's own split raises no alarm, until one arm loses a tenth of its users" {
  var monitor = Monitor.new(plan_of([100_000, 300_000, 600_000])), counts = [0, 0, 0]
  for id in 0..100_000 {
    counts[monitor.assign("{id}").position] += 1
    expect monitor.check(counts) == :watching
  }

  for id in 100_000..150_000 {
    assignment = monitor.assign("{id}") catch _ { break }
    if assignment.position != 1 or id % 10 != 0 { counts[assignment.position] += 1 }
    _ = monitor.check(counts)
  }

  expect monitor.status() == :alarmed
}

test "an override resumes assignment to the same arms, with a tag" (user: Text, bucket: Bucket) {
  var monitor = even_split()
  before = monitor.assign(user)
  _ = monitor.check([6_000, 5_000])
  monitor.override_alarm("a crawler")

  expect not before.is_after_override
  expect monitor.assign(user) == Assignment { ..before, is_after_override: true }
  expect monitor.assign_bucket(bucket).is_after_override
}

test "checks go on after an override, and neither stop assignment nor clear the tag" {
  var monitor = even_split()
  _ = monitor.check([6_000, 5_000])
  at_alarm = monitor.p_value
  monitor.override_alarm("a crawler")

  expect monitor.check([6_000, 6_000]) == :overridden and monitor.p_value == at_alarm
  expect monitor.check([9_000, 6_000]) == :overridden and monitor.p_value < at_alarm
  expect monitor.check([9_000, 5_999]) fails :count_shrank(_)
  expect monitor.assign("ann").is_after_override
}

test "the alarm can't be overridden in advance" {
  var monitor = even_split()
  expect monitor.override_alarm("just in case") fails :no_alarm
  expect monitor.check([6_000, 5_000]) == :alarmed
  expect monitor.assign("ann") fails Halted {}
}

test "a second override doesn't replace the first one's reason" {
  var monitor = even_split()
  _ = monitor.check([6_000, 5_000])
  monitor.override_alarm("a crawler")
  expect monitor.override_alarm("no idea") fails :already_overridden
  expect monitor.override_reason == "a crawler"
}

test "a refused override says why" {
  expect OverrideError.all.map(error => "{error}")
    == ["there is no alarm to override", "the alarm has already been overridden"]
}
