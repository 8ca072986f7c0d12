// What an experiment's owner declares before it starts: its arms, and when to raise the alarm.

// Shares are counted in parts of this whole.
pub const total_parts = 1_000_000

// One variant of the page. Its share is in parts per million, so half of the traffic is 500_000.
pub data Arm { name: Text, share: Int }

pub type PlanError =
  | share_not_positive(Arm)
  | wrong_total(i128)
  | duplicate_arm(Text)
  | rate_out_of_range(F64)

PlanError is Shown {
  fn text(self) -> Text {
    match self {
      :share_not_positive(arm) => "arm {arm.name} needs a positive share, not {arm.share}"
      :wrong_total(total) => "the shares add up to {total} parts, not {total_parts}"
      :duplicate_arm(name) => "two arms are named {name}"
      :rate_out_of_range(rate) => "the false-alarm rate must be above 0 and below 1, not {rate}"
    }
  }
}

pub type Plan {
  pub readonly name: Text,
  pub readonly arms: List<Arm>,
  pub readonly false_alarm_rate: F64,
}
  claim every arm in @arms { 0 < arm.share <= total_parts }
  claim @arms.sum(arm => arm.share) == 1_000_000
  claim 0.0 < @false_alarm_rate < 1.0

// The false-alarm rate is the chance that a sound split ever raises the alarm, such as 0.001.
pub fn Plan.new(name: Str, arms: [Arm], false_alarm_rate: F64) -> Plan fails PlanError {
  claim succeeds
    == ((every arm in arms { arm.share > 0 })
      and arms.sum(arm => arm.share) == 1_000_000
      and has_distinct_names(arms)
      and 0.0 < false_alarm_rate < 1.0)

  claim if succeeds {
    result.name == name and result.arms == arms and result.false_alarm_rate == false_alarm_rate
  }

  match fault_in_shares(arms, arm => arm.share) {
    some(:not_positive_at(at)) => fail :share_not_positive(arms[at])
    some(:wrong_total(total)) => fail :wrong_total(total)
    none => {}
  }

  if repeated_name(arms) is some(repeated) { fail :duplicate_arm(repeated) }
  if not (0.0 < false_alarm_rate < 1.0) { fail :rate_out_of_range(false_alarm_rate) }
  Plan { name, arms, false_alarm_rate }
}

pub fn shares_in(plan: Plan) -> List<Int> {
  claim are_valid_shares(result) and result.size == plan.arms.size
  claim every at, arm in plan.arms { result[at] == arm.share }

  plan.arms.map(arm => arm.share)
}

pub type SharesFault = not_positive_at(Size) | wrong_total(i128)

// Returns the first reason why these items' shares can't be a plan's or a ramp's.
pub fn fault_in_shares<T>(items: [T], share_of: pure fn(T) -> Int) -> SharesFault? {
  claim (result is none) == are_valid_shares(items.map(share_of))
  claim if result is some(:not_positive_at(at)) { at < items.size }

  if items.find_where(item => share_of(item) <= 0) is some(at) { return :not_positive_at(at) }
  total = items.sum(item => i128(share_of(item)))
  if total == total_parts { none } else { :wrong_total(total) }
}

pub spec fn are_valid_shares(shares: [Int]) -> Bool {
  (every share in shares { share > 0 }) and shares.sum() == 1_000_000
}

fn repeated_name(arms: [Arm]) -> Text? {
  claim (result is none) == has_distinct_names(arms)

  var seen = Set<Text>()
  for at, arm in arms {
    invariant every name: Text {
      seen.has(name) == any i in 0..at { arms[i].name == name }
    }

    if seen.has(arm.name) { return arm.name }
    seen.add(arm.name)
  }

  none
}

spec fn has_distinct_names(arms: [Arm]) -> Bool {
  every i in 0..arms.size {
    every j in 0..i { arms[i].name != arms[j].name }
  }
}
