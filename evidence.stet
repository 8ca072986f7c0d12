// The sequential multinomial test of Lindon and Malek, "Anytime-Valid Inference for Multinomial
// Count Data" (2022), extended to stages. README.md has the formula, and uses the same words:
//
// - A stage's *factor* is its Bayes factor: the chance of its assignments if the true shares came
//   from a Dirichlet prior, divided by their chance under the intended shares.
// - The *product* multiplies the stages' factors. Each of those learns of a skew afresh, so it
//   misses one that's slight and lasts.
// - The *pooled factor* looks for one skew that's in every stage.
// - The *evidence* is the mean of the product and the pooled factor, or under the product rule just
//   the product. The p-value is 1 over it.
//
// If the split is sound, the product is a martingale and the pooled factor is a supermartingale,
// however each stage's shares were chosen before its first user. Both start at 1. So by Ville's
// inequality, the chance that the evidence ever exceeds 1 / rate is below that rate.

import math { tau }
import ./plan { are_valid_shares, total_parts }

// The prior is centered on the intended shares, and weighs as much as this many users. Any fixed
// weight keeps the false-alarm rate. A heavier one finds slight skews sooner and gross ones later.
const prior_users = 1_000

type Share = Int where 0 < it <= total_parts

// What counts as the evidence. With one stage, the two rules agree.
pub type Rule =
  | pooled   // The mean of the pooled factor and the product of the stages' own factors.
  | product  // The product alone, for an experiment that ramped before there was pooling.

// Returns the p-value of these counts by themselves: 1 over their evidence, and at most 1. Both
// lists have a row for each stage.
pub fn p_value_of(rule: Rule, shares: [List<Int>], counts: [List<Int>]) -> F64 {
  proved require can_judge(shares, counts)

  claim 0.0 <= result <= 1.0
  claim if counts.all(row => row.all(count => count == 0)) { result == 1.0 }

  // A stage with no users has a factor of 1. The formula gives that too, but a proof can't follow
  // its logarithms, so this leaves out such stages at the end.
  last = counts.find_last_where(row => row.any(count => count != 0)) else return 1.0
  p_value_by_formula(rule, shares[..last + 1], counts[..last + 1])
}

pub spec fn can_judge(shares: [List<Int>], counts: [List<Int>]) -> Bool {
  counts.size == shares.size and every stage, row in counts {
    are_valid_shares(shares[stage])
      and row.size == shares[stage].size
      and row.size == shares[0].size
      and every count in row { count >= 0 }
  }
}

fn p_value_by_formula(rule: Rule, shares: [List<Int>], counts: [List<Int>]) -> F64 {
  proved require can_judge(shares, counts)

  claim 0.0 <= result <= 1.0

  // One stage's factor may be too large for a float and another's too small, so add their
  // logarithms.
  var log_product = Sum {}
  for stage, row in counts { log_product.add(log_stage_factor(shares[stage], row)) }

  // With one stage, the pooled factor is that stage's own.
  log_evidence = if rule == :pooled and counts.size > 1 {
    log_of_mean(log_product.total, log_pooled_factor(shares, counts))
  } else {
    log_product.total
  }

  odds = (-log_evidence).exp()

  // A NaN would never be below the false-alarm rate, and so would silence the alarm.
  if not (odds >= 0.0) { panic("the evidence isn't a number") }
  min(odds, 1.0)
}

// Returns the logarithm of the mean of two numbers, given theirs.
fn log_of_mean(a: F64, b: F64) -> F64 { max(a, b) + (0.5 + 0.5 * (-(a - b).abs()).exp()).ln() }

// This is Kahan's summation. Over many arms or stages, a plain sum's rounding shows in the p-value.
type Sum { total: F64 = 0.0, overshoot: F64 = 0.0 }

fn Sum.add(edit self, term: F64) {
  corrected = term - @overshoot
  total = @total + corrected
  @overshoot = (total - @total) - corrected
  @total = total
}

fn log_stage_factor(shares: [Int], counts: [Int]) -> F64 {
  proved require are_valid_shares(shares) and counts.size == shares.size
  proved require every count in counts { count >= 0 }

  users = users_in(counts)
  var arm_terms = Sum {}
  for at in 0..shares.size {
    share: Share = shares[at]
    prior = from_parts(i128(prior_users) * share)
    expected = from_parts((users + prior_users) * share)
    excess = from_parts(i128(counts[at]) * total_parts - users * share)
    arm_terms.add(arm_term(prior, F64(counts[at]), expected, excess))
  }

  arm_terms.total - closing_term(F64(users))
}

// An arm's users over all of the stages, how many its shares called for, and the difference.
type Tally { users: Sum = Sum {}, due: Sum = Sum {}, excess: Sum = Sum {} }

// Returns the logarithm of the pooled factor. That's one stage's factor, with the first stage's
// prior, except that each arm is expected to have what its shares called for in all of the stages.
// README.md says why it's a supermartingale.
fn log_pooled_factor(shares: [List<Int>], counts: [List<Int>]) -> F64 {
  proved require can_judge(shares, counts) and counts.size > 0

  var tallies = List.filled(shares[0].size, Tally {})
  for stage, row in counts { add_stage(edit tallies, shares[stage], row) }

  var arm_terms = Sum {}, users = Sum {}
  for at, tally in tallies {
    users.add(tally.users.total)
    prior = from_parts(i128(prior_users) * shares[0][at])
    expected = prior + tally.due.total
    arm_terms.add(arm_term(prior, tally.users.total, expected, tally.excess.total))
  }

  arm_terms.total - closing_term(users.total)
}

fn add_stage(edit tallies: [Tally], shares: [Int], counts: [Int]) {
  proved require are_valid_shares(shares) and counts.size == shares.size
  proved require tallies.size == shares.size and every count in counts { count >= 0 }

  users = users_in(counts)
  for at, edit tally in tallies {
    share: Share = shares[at]
    due = users * share
    tally.users.add(F64(counts[at]))
    tally.due.add(from_parts(due))
    tally.excess.add(from_parts(i128(counts[at]) * total_parts - due))
  }
}

fn users_in(counts: [Int]) -> i128 {
  proved require counts.size <= total_parts and every count in counts { count >= 0 }

  claim 0 <= result <= 1 << 83

  counts.sum(count => i128(count))
}

fn from_parts(parts: i128) -> F64 { F64(parts) / F64(total_parts) }

// A factor's logarithm is the sum of this term for each arm, less the closing term. `prior` is the
// arm's part of the prior's users, and `expected` is that plus the users that it was due.
//
// The textbook formula subtracts log-gammas that grow like n ln n, and at large counts its rounding
// alone would raise the alarm. Here each log-gamma is split into x ln x - x and a small remainder.
// The large parts cancel on paper, and leave a deviance for each arm.
fn arm_term(prior: F64, users: F64, expected: F64, excess: F64) -> F64 {
  observed = prior + users
  deviance(observed, expected, excess) + remainder_growth(prior, observed)
}

// What's left of the two log-gammas that are about all of the arms' users together.
fn closing_term(users: F64) -> F64 { remainder_growth(F64(prior_users), F64(prior_users) + users) }

// Returns observed * ln(observed / expected) - excess. The excess is observed - expected, which the
// caller works out in integers, since the two floats may be too large to keep their difference.
fn deviance(observed: F64, expected: F64, excess: F64) -> F64 {
  ratio = excess / (observed + expected)
  if ratio.abs() >= 0.1 { return observed * (observed / expected).ln() - excess }

  // Those two terms nearly cancel here, so this sums the series of 2 * atanh(ratio), which is the
  // same logarithm. Each term is under a hundredth of the one before.
  var total = excess * ratio, power = 2.0 * observed * ratio
  for odd in 3..=17 by 2 {
    power *= ratio * ratio
    total += power / F64(odd)
  }

  total
}

fn remainder_growth(from: F64, to: F64) -> F64 { gamma_remainder(to) - gamma_remainder(from) }

// Returns ln(gamma(x)) - (x * ln(x) - x). From 30 up, Stirling's series is exact to the last digit.
fn gamma_remainder(x: F64) -> F64 {
  if x < 30.0 { return x.ln_gamma() - (x * x.ln() - x) }

  square = x * x
  series = 1.0 / 12.0 - (1.0 / 360.0 - (1.0 / 1260.0 - 1.0 / (1680.0 * square)) / square) / square
  0.5 * (tau / x).ln() + series / x
}
