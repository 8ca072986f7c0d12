import random
import ./helpers { arms_of, draw_shares, edges_of }

fn even_plan(name: Str) -> Plan { Plan.new(name, arms_of([500_000, 500_000]), 0.001) }
fn bucket_in(experiment: Str, user: Str) -> Int { bucket_of(even_plan(experiment), user) }

fn arm_in(plan: Plan, user: Str) -> Int {
  Split.new([500_000, 500_000]).arm_at(bucket_of(plan, user))
}

// Every byte of a name and an id counts. The answers are from the xxHash project's own library.
test bucket_in {
  "checkout", "ann"                                  => 260_829
  "checkout", "bo"                                   => 810_408
  "search", "ann"                                    => 696_589
  "checkout", ""                                     => 516_748
  "checkout", "6f1c2a9e-8d4b-4c55-9a37-0e5d7b21c3f8" => 433_545
  "checkout", "Ann"                                  => 771_229
  "checkout", " ann\n"                               => 422_729
  "checkout", "Zoë"                                  => 240_822
  " Checkout ", "ann"                                => 953_353
  "checkout-button-color-for-returning-customers-2", "ann" => 405_502
}

test "each arm has exactly its share of the buckets" {
  split = Split.new([1, 333_333, 666_665, 1])
  var buckets = List.filled(4, 0)
  for bucket in 0..1_000_000 { buckets[split.arm_at(bucket)] += 1 }
  expect buckets == [1, 333_333, 666_665, 1]
}

test "two experiments split consecutive ids evenly, and independently of each other" {
  one = even_plan("banner-1")
  other = even_plan("banner-2")
  var pairs = List.filled(4, 0)
  for id in 0..100_000 { pairs[2 * arm_in(one, "{id}") + arm_in(other, "{id}")] += 1 }

  // The standard deviation is 137.
  expect pairs.all(count => (count - 25_000).abs() < 500)
}

test "ids that differ only at one end of a long text are still split evenly" {
  plan = even_plan("checkout")
  (prefix, suffix) = each(("é".repeat(200), ""), ("", "é".repeat(200)))
  var in_second = 0
  for id in 0..10_000 { in_second += arm_in(plan, "{prefix}{id}{suffix}") }

  // The standard deviation is 50.
  expect (in_second - 5_000).abs() < 200
}

test "a ramp frees each falling arm's highest buckets, and fills the rising arms in order" {
  first = Split.new([800_000, 100_000, 100_000]).ramped([400_000, 300_000, 300_000])
  expect edges_of(bucket => first.arm_at(bucket))
    == [(0, 0), (400_000, 1), (600_000, 2), (800_000, 1), (900_000, 2)]

  second = first.ramped([500_000, 150_000, 350_000])
  expect edges_of(bucket => second.arm_at(bucket))
    == [(0, 0), (400_000, 1), (550_000, 0), (600_000, 2), (800_000, 0), (850_000, 2)]
}

// The rule, word for word, on a list that has the arm of each block of buckets.
fn ramp_model(edit arms: List<Int>, before: [Int], after: [Int], block: Int) {
  var freed = List<Int>(), takers = List<Int>()
  for arm, share in after {
    var fall = (before[arm] - share) / block
    for at in reverse 0..arms.size {
      if fall <= 0 { break }
      if arms[at] == arm {
        freed.push(at)
        fall -= 1
      }
    }

    for _ in 0..(share - before[arm]) / block { takers.push(arm) }
  }

  for turn, at in freed.sorted() { arms[at] = takers[turn] }
}

fn expect_ramps_to_match_model(seed: u64, arm_count: Int, ramps: Int, block: Int) {
  var rng = random.new(seed)
  var split = Split.new(draw_shares(edit rng, arm_count, block)), arms = List<Int>()
  for arm, share in split.shares { arms.grow_by(share / block, arm) }

  for _ in 0..ramps {
    shares = draw_shares(edit rng, arm_count, block)
    ramp_model(edit arms, split.shares, shares, block)
    split = split.ramped(shares)
    for at, arm in arms {
      expect split.arm_at(at * block) == arm and split.arm_at((at + 1) * block - 1) == arm
    }
  }
}

type ArmCount = Int where 1 <= it <= 10

// With only 20 blocks, shares often stay the same, and a fall often ends just where a run does.
test "ramps agree with a plain model" (seed: u64, arms: ArmCount, is_coarse: Bool) {
  expect_ramps_to_match_model(seed, arms, ramps: 12, block: if is_coarse { 50_000 } else { 5_000 })
}

test "ramps agree with that model on every single bucket" {
  set_time_limit(120s)
  expect_ramps_to_match_model(seed: 1, arm_count: 5, ramps: 3, block: 1)
}

// Each ramp reads every run, and a restart replays every ramp, so spare runs would slow it down.
test "small ramps don't leave an arm's buckets in pieces" {
  var split = Split.new([1, 999_999])
  for share in 2..=1_000 { split = split.ramped([share, 1_000_000 - share]) }
  expect split.runs.size == 3
}
