import ./helpers { arms_of, plan_of }

test "shares that add up to a million are accepted" {
  expect plan_of([500_000, 500_000]) succeeds
  expect plan_of([1, 999_999]) succeeds
  expect plan_of([1_000_000]) succeeds
}

test "a share has to be positive, even if the total is right" {
  expect plan_of([1_000_000, 0]) fails :share_not_positive(Arm { name: "1", share: 0 })
  expect plan_of([-1, 1_000_001]) fails :share_not_positive(Arm { name: "0", share: -1 })
}

test "the total has to be exact" {
  expect plan_of([333_333, 333_333, 333_333]) fails :wrong_total(999_999)
  expect plan_of([500_000, 500_001]) fails :wrong_total(1_000_001)
  expect plan_of([]) fails :wrong_total(0)
}

test "huge shares can't wrap around to a million" {
  expect plan_of([Int.max_value(), Int.max_value(), 1_000_002]) fails :wrong_total(_)
}

test "two arms can't share a name" {
  var arms = arms_of([250_000, 250_000, 500_000])
  arms[2].name = "0"
  expect Plan.new("test", arms, 0.01) fails :duplicate_arm("0")
}

test "the false-alarm rate is strictly between 0 and 1" {
  rate = each(0.0, 1.0, -0.5, 5.0, F64.nan(), F64.infinity())
  expect plan_of([500_000, 500_000], rate) fails :rate_out_of_range(_)
}

fn message(error: PlanError) -> Text { "{error}" }

test message {
  :share_not_positive(Arm { name: "b", share: 0 }) => "arm b needs a positive share, not 0"
  :wrong_total(100)                                => "the shares add up to 100 parts, not 1000000"
  :duplicate_arm("b")                              => "two arms are named b"
  :rate_out_of_range(5.0)                          => "the false-alarm rate must be above 0 and below 1, not 5"
}
