import random
import ./helpers { Weights, draw_shares, is_close, most_arms, shares_of }

const even: List<Int> = [500_000, 500_000]
const most = Int.max_value()

// The answers are from the textbook formula, worked to 80 digits by Python's mpmath.
test "a stage's factor matches a reference, up to the largest counts" {
  expect is_close(log_stage_factor(even, [5000, 5000]), -1.19917490908482)
  expect is_close(log_stage_factor(even, [120, 0]), 6.39001314202436)
  expect is_close(log_stage_factor(even, [821_588, 815_482]), 7.67937929003531)
  expect is_close(
    log_stage_factor([100_000, 400_000, 500_000], [900, 4100, 5000]),
    3.45517934956373,
  )
  expect is_close(log_stage_factor([1, 999_999], [3, 100]), 14.2215060099791)
  expect is_close(log_stage_factor([29_000, 971_000], [1, 0]), 0.0)
  expect is_close(log_stage_factor([10_000, 990_000], [0, 5000]), 32.2880630790776)
  expect is_close(log_stage_factor(even, [1_000_006_000_000, 999_994_000_000]), 25.2915434732726)
  expect is_close(
    log_stage_factor([333_333, 666_667], [3_333_330_010_000_000_001, 6_666_670_000_000_000_000]),
    -8.4209574230433,
  )
  expect is_close(log_stage_factor(even, [most, most]), -18.7270821383855)
  expect is_close(log_stage_factor(even, [most, 9_223_371_996_854_775_807]), 24.6410048561584)
  expect is_close(log_stage_factor([1, 999_999], [most, 0]), 1.274255937552e20)
}

// The same reference. Each answer is below 1, where the cap can't hide a wrong factor.
test "the p-value matches a reference, for two arms or more" {
  (shares, counts, reference): (List<Int>, List<Int>, F64) = each(
    ([500_000, 500_000], [5150, 4850], 0.0554311520430397),
    ([100_000, 400_000, 500_000], [900, 4100, 5000], 0.0315816396948276),
    ([250_000, 250_000, 250_000, 250_000], [2500, 2350, 2650, 2500], 0.0101590449002331),
    ([1, 9, 90, 900, 9_000, 990_000], [1, 0, 3, 4, 130, 9900], 0.0419659036754823),
  )

  expect is_close(p_value_of(each(Rule.all), [shares], [counts]) / reference, 1.0)
}

// The arms are equal, so it can't matter which two of them are off. The reference is the same.
test "users who move between any two neighboring arms give the same p-value" {
  (arms, users, moved, reference) = each(
    (8, 1_000, 133, 3.12009934345464e-4),
    (20, 1_000, 197, 2.62777796721081e-4),
    (100, 1_000, 480, 2.14730462356182e-4),
    (1_000, 10_000, 6_566, 7.0333998687552e-5),
    (1_000, 1_000_000_000_000_000, 4_164_274_270, 3.35461583186548e-4),
  )

  shares = List.filled(arms, 1_000_000 / arms)
  for at in 1..arms {
    var counts = List.filled(arms, users)
    counts[at - 1] -= moved
    counts[at] += moved
    expect is_close(p_value_of(:pooled, [shares], [counts]) / reference, 1.0)
  }
}

test "a stage's factor is 1 before its first user" (weights: Weights) {
  expect log_stage_factor(shares_of(weights), weights.map(_ => 0)) == 0.0
}

test "a lone arm's factor is always 1" (count: Size) {
  expect log_stage_factor([1_000_000], [count]) == 0.0
}

// The model is the definition of the test. Before each user, it forecasts their arm from the prior
// and the users so far, and it scores that forecast against the intended share.
test "a stage's factor and the p-value match a model that takes one user at a time" (
  weights: Weights,
  runs: List<(u8, u8)>,
) {
  shares = shares_of(weights)
  var counts = shares.map(_ => 0), score = 0.0
  for (pick, users) in runs {
    arm = Int(pick) % shares.size
    intended = F64(shares[arm]) / 1e6
    for _ in 0..users {
      forecast = (1000.0 * intended + F64(counts[arm])) / (1000.0 + F64(counts.sum()))
      score += (forecast / intended).ln()
      counts[arm] += 1
    }
  }

  expect is_close(log_stage_factor(shares, counts), score)

  // Past this, the p-value is too small for a float to hold all of its digits.
  if score < 700.0 {
    expect is_close(-p_value_of(:pooled, [shares], [counts]).ln(), max(score, 0.0))
  }
}

type Scale = Int where 0 <= it <= 12

// This is all that Ville's inequality needs, so it's what covers a run that never ends.
test "under a sound split, the next user leaves the mean of a stage's factor as it was" (
  weights: Weights,
  scale: Scale,
  noise: [u8; most_arms],
) {
  shares = shares_of(weights)
  counts = List.filled_by(shares.size, at => {
    mean = shares[at] * 10.pow(scale) / 100
    max(0, mean + (Int(noise[at]) - 128) * (mean.isqrt() + 32) / 32)
  })

  var mean_growth = 0.0
  for at, share in shares {
    var next = copy counts
    next[at] += 1
    growth = (log_stage_factor(shares, next) - log_stage_factor(shares, counts)).exp()
    mean_growth += F64(share) / 1e6 * growth
  }

  expect is_close(mean_growth, 1.0)
}

type Count = Int where it >= 0

test "any counts give a finite answer" (weights: Weights, counts: [Count; most_arms]) {
  expect log_stage_factor(shares_of(weights), List.filled_by(weights.size, at => counts[at]))
    .is_finite()
}

// The same 80-digit reference. In the second, stage 1's own p-value would be capped at 1.
test "the stages' factors are multiplied before the p-value is capped" {
  (shares, counts, reference): (List<List<Int>>, List<List<Int>>, F64) = each(
    (
      [even, [10_000, 990_000], [800_000, 200_000]],
      [[5170, 4830], [0, 0], [8140, 1860]],
      1.95047825528605e-4,
    ),
    (
      [[100_000, 400_000, 500_000], [500_000, 100_000, 400_000]],
      [[900, 4100, 5000], [5000, 1000, 4000]],
      0.347753510848706,
    ),
  )

  expect is_close(p_value_of(:product, shares, counts) / reference, 1.0)
}

// The logarithms add up to -260,221 before the last stage all but cancels them.
test "the p-value is still accurate after 20,000 stages" {
  var counts = List.filled<List<Int>>(20_000, [100_000_000_000_000, 100_000_000_000_000])
  counts.push([379_938, 0])
  expect (p_value_of(:product, counts.map(_ => even), counts) / 6.36829614139332e-4 - 1.0).abs()
    < 1e-9
}

// The martingale property again, for a user of any stage, since logs arrive late. It's on the
// p-value itself, which a gross skew in stage 0 keeps below its cap.
test "under a sound split, a user in any stage leaves the mean of 1 / p as it was" (seed: u64) {
  var rng = random.new(seed)
  var shares: List<List<Int>> = [[100_000, 400_000, 500_000]]
  var counts: List<List<Int>> = [[150, 0, 0]]
  for _ in 0..rng.below(5) {
    drawn = draw_shares(edit rng, arms: 3)
    users = rng.below(3) * 1_000
    counts.push(drawn.map(share => share * users / 1_000_000))
    shares.push(drawn)
  }

  for stage, row in shares {
    var mean_growth = 0.0
    for arm, share in row {
      var next = copy counts
      next[stage][arm] += 1
      mean_growth += F64(share) / 1e6 * p_value_of(:product, shares, counts)
        / p_value_of(:product, shares, next)
    }

    expect is_close(mean_growth, 1.0)
  }
}

// The same 80-digit reference, for README.md's formula. The pooled factor is the smaller in most of
// these, so they check it apart from the p-value.
test "the pooled factor and its p-value match a reference, up to the largest counts" {
  (shares, counts, pooled, p_value): (List<List<Int>>, List<List<Int>>, F64, F64) = each(
    (
      [even, [10_000, 990_000], [800_000, 200_000]],
      [[5170, 4830], [0, 0], [8140, 1860]],
      8.55896678586632,
      1.9341911500539e-4,
    ),
    (
      [[100_000, 400_000, 500_000], [500_000, 100_000, 400_000]],
      [[900, 4100, 5000], [5000, 1000, 4000]],
      -1.56429014915088,
      0.64833257791223,
    ),
    ([[1, 999_999], even], [[3, 100], [5200, 4800]], -2.47806754758998, 3.06206448206432e-9),
    (
      [[333_333, 666_667], [900_000, 100_000]],
      [
        [1_666_665_005_000_000_001, 3_333_335_000_000_000_000],
        [3_600_000_008_000_000_000, 399_999_994_000_000_000],
      ],
      2.38784225246612,
      3.92700986727862e-10,
    ),
  )

  expect is_close(log_pooled_factor(shares, counts), pooled)
  expect is_close(p_value_of(:pooled, shares, counts) / p_value, 1.0)
}

// The product is about 1e-112997 here, so the p-value is all the pooled factor's.
test "the pooled factor is still accurate after 20,000 stages" {
  shares =
    List.filled_by<List<Int>>(20_000, at => if at % 2 == 0 { even } else { [250_000, 750_000] })
  counts = shares.map(row => {
    skewed: List<Int> = [row[0] * 200_000_000 + 400_000, row[1] * 200_000_000 - 400_000]
    skewed
  })

  expect is_close(p_value_of(:pooled, shares, counts) / 1.83753617857059e-7, 1.0)
}

test "over stages with the same shares, the pooled factor is that of one stage with all the users" (
  weights: Weights,
  first: [u16; most_arms],
  later: List<[u16; most_arms]>,
) {
  shares = shares_of(weights)
  counts = ([first] + later).map(row => List.filled_by(shares.size, at => Int(row[at])))
  totals = List.filled_by(shares.size, at => counts.sum(row => row[at]))
  expect is_close(
    log_pooled_factor(counts.map(_ => shares), counts),
    log_stage_factor(shares, totals),
  )
}

// Up to six stages of any shares, whose counts are near what those call for. Some have no users.
fn draw_stages(seed: u64) -> (List<List<Int>>, List<List<Int>>) {
  var rng = random.new(seed)
  arms = 2 + rng.below(5)
  shares = List.filled_by(1 + rng.below(6), _ => draw_shares(edit rng, arms))
  counts = shares.map(row => {
    users = rng.below(3) * 10.pow(rng.below(7))
    row.map(share => {
      mean = share * users / 1_000_000
      max(0, mean + (rng.below(9) - 4) * mean.isqrt() + rng.below(min(users, 3) + 1))
    })
  })

  (shares, counts)
}

// The product's mean stays as it was, so with this, the mean of the two never rises either.
test "under a sound split, a user in any stage never raises the mean of the pooled factor" (
  seed: u64,
) {
  (shares, counts) = draw_stages(seed)
  before = log_pooled_factor(shares, counts)
  expect log_pooled_factor(shares, counts.map(row => row.map(_ => 0))) == 0.0
  for stage, row in shares {
    var mean_growth = 0.0
    for arm, share in row {
      var next = copy counts
      next[stage][arm] += 1
      mean_growth += F64(share) / 1e6 * (log_pooled_factor(shares, next) - before).exp()
    }

    expect mean_growth < 1.0 or is_close(mean_growth, 1.0)
  }
}

test "pooling at most doubles a p-value, and doesn't change one stage's at all" (seed: u64) {
  (shares, counts) = draw_stages(seed)
  expect p_value_of(:pooled, shares, counts) <= 2.000000001 * p_value_of(:product, shares, counts)
  expect p_value_of(:pooled, shares[..1], counts[..1])
    == p_value_of(:product, shares[..1], counts[..1])
}

test "any counts give a finite pooled factor" (seed: u64, counts: List<[Count; 3]>) {
  var rng = random.new(seed)
  rows = ([[0; 3]] + counts).map(row => List.filled_by(3, at => Int(row[at])))
  expect log_pooled_factor(rows.map(_ => draw_shares(edit rng, arms: 3)), rows).is_finite()
}
