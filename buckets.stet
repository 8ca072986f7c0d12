// Splits users between a plan's arms. There's one bucket for each part of the total share.

import xxh
import ./plan { Plan, are_valid_shares, total_parts }

pub type Bucket = Int where 0 <= it < total_parts

// Changing this would move the users of every running experiment to other arms. The experiment's
// name seeds the hash, so that a user's arm in one experiment says nothing of their arm in another.
pub fn bucket_of(plan: Plan, user: Str) -> Bucket {
  Int(xxh.xxh64(user, seed: xxh.xxh64(plan.name)) % total_parts)
}

// The buckets in `start..end`, which all go to the arm at this position.
type Run { start: Int, end: Int, arm: Int }

// Which arm has each bucket.
pub type Split { pub readonly shares: List<Int>, runs: List<Run> }
  claim are_valid_shares(@shares)
  claim are_in_order(@runs) and end_of(@runs) == 1_000_000
  claim every run in @runs { 0 <= run.arm < @shares.size }
  claim every arm, share in @shares { buckets_in(@runs, arm) == share }

// History's claims call `new` and `ramped`, so those have a plain `require` of this. An importer
// can't confirm a `proved require` on code that it never runs, and so couldn't be released.
fn can_split(shares: [Int]) -> Bool {
  claim result == are_valid_shares(shares)

  shares.all(share => share > 0) and shares.sum(share => i128(share)) == total_parts
}

// Gives each arm the next `share` of the buckets.
// allow(slow-guard): it goes through the shares anyway.
pub fn Split.new(shares: [Int]) -> Split {
  require can_split(shares)

  claim result.shares == shares and result.is_consecutive()

  var runs = List<Run>(), start = 0
  for arm, share in shares {
    invariant runs.size == arm
    invariant every at, run in runs {
      run.arm == at and run.start == shares[..at].sum() and run.end == run.start + shares[at]
    }

    invariant every at in 0..shares.size {
      buckets_in(runs, at) == if at < arm { shares[at] } else { 0 }
    }

    append(edit runs, start, start + share, arm)
    start += share
  }

  Split { shares, runs }
}

// An arm whose share falls by n gives up its n highest buckets. Those go, lowest first, to the arms
// whose shares rise, filling each in the plan's order. A restart replays its ramps, so changing
// this would move the users of running experiments.
// allow(slow-guard): it goes through the shares anyway.
pub fn Split.ramped(self, shares: [Int]) -> Split {
  require shares.size == @shares.size and can_split(shares)

  claim result.shares == shares
  claim every bucket: Bucket {
    may_move(@arm_at(bucket), result.arm_at(bucket), @shares, shares)
  }

  // How many buckets each arm has yet to get, which is negative if it has some to give up.
  var owed = List.filled_by(shares.size, arm => shares[arm] - @shares[arm])

  // How many of each arm's old buckets are in the runs that are still to come.
  var higher = copy @shares
  var runs = List<Run>(), taker = 0
  for done, run in @runs {
    invariant are_in_order(runs) and end_of(runs) == end_of(@runs[..done])
    invariant every arm in 0..shares.size { higher[arm] == buckets_in(@runs[done..], arm) }
    invariant every arm in 0..shares.size {
      0 <= higher[arm] <= @shares[arm] and -owed[arm] <= higher[arm]
    }

    // What an arm has been given, has still to come and is owed always makes up its new share.
    invariant every arm in 0..shares.size {
      buckets_in(runs, arm) + higher[arm] + owed[arm] == shares[arm]
    }

    // The debts cancel out, so a freed bucket always finds a taker, whose share rose.
    invariant are_owed(owed, @shares, shares, taker)

    // Wherever a new run overlaps an old one, the move is one that's allowed.
    invariant moved_fairly(@runs, runs, @shares, shares)

    prove every arm in 0..shares.size {
      buckets_in(@runs[done..], arm)
        == buckets_in(@runs[done + 1..], arm) + if arm == run.arm { run.end - run.start } else { 0 }
    }

    prove buckets_in(@runs[done + 1..], run.arm) >= 0
    higher[run.arm] -= run.end - run.start

    // The arm gives up only what its higher runs can't cover.
    freed = max(0, -owed[run.arm] - higher[run.arm])
    var start = run.end - freed
    if start > run.start { append(edit runs, run.start, start, run.arm) }

    while start < run.end {
      invariant are_in_order(runs) and end_of(runs) == start
      invariant every made in runs { 0 <= made.arm < shares.size }
      invariant every arm in 0..shares.size {
        -owed[arm] <= higher[arm] + if arm == run.arm { run.end - start } else { 0 }
      }

      invariant start == run.end or -owed[run.arm] == higher[run.arm] + run.end - start
      invariant every arm in 0..shares.size {
        buckets_in(runs, arm)
            + higher[arm]
            + owed[arm]
            + (if arm == run.arm { run.end - start } else { 0 })
          == shares[arm]
      }

      // Each piece that's handed over keeps the debts in balance.
      invariant are_owed(owed, @shares, shares, taker)
      invariant moved_fairly(@runs, runs, @shares, shares)
      decreases run.end - start

      proof some_arm_is_owed(owed, run.arm)
      while owed[taker] <= 0 {
        invariant 0 <= taker < owed.size and every arm in 0..taker { owed[arm] <= 0 }
        decreases owed.size - taker

        taker += 1
      }

      moved = min(run.end - start, owed[taker])
      append(edit runs, start, start + moved, taker)
      owed[taker] -= moved
      owed[run.arm] += moved
      start += moved
    }
  }

  prove every arm in 0..shares.size { higher[arm] == 0 and owed[arm] >= 0 }
  Split { shares, runs }
}

// Joins a run to the one before if they have the same arm, so that runs don't pile up over many
// ramps.
fn append(edit runs: List<Run>, start: Int, end: Int, arm: Int) {
  proved require are_in_order(runs) and end_of(runs) == start and start < end

  claim runs
    == if (old runs).last() is some(last) and last.arm == arm {
      (old runs)[..old runs.size - 1] + [Run { ..last, end }]
    } else {
      old runs + [Run { start, end, arm }]
    }

  claim are_in_order(runs) and end_of(runs) == end
  claim every other: Int {
    buckets_in(runs, other)
      == buckets_in(old runs, other) + if other == arm { end - start } else { 0 }
  }

  if runs.size > 0 and runs[runs.size - 1].arm == arm {
    runs[runs.size - 1].end = end
  } else {
    runs.push(Run { start, end, arm })
  }
}

// Only an arm whose share rose is owed buckets, and those before `taker` have had theirs.
spec fn are_owed(owed: [Int], before: [Int], after: [Int], taker: Int) -> Bool {
  owed.size == before.size
    and after.size == before.size
    and owed.sum() == 0
    and 0 <= taker < owed.size
    and (every arm in 0..owed.size {
      min(0, after[arm] - before[arm]) <= owed[arm] <= max(0, after[arm] - before[arm])
    })
    and every arm in 0..taker { owed[arm] <= 0 }
}

spec fn moved_fairly(old_runs: [Run], runs: [Run], before: [Int], after: [Int]) -> Bool {
  every from in old_runs {
    every to in runs {
      if from.start < to.end and to.start < from.end { may_move(from.arm, to.arm, before, after) }
    }
  }
}

proof fn some_arm_is_owed(owed: [Int], giver: Int) {
  require owed.sum() == 0, 0 <= giver < owed.size, owed[giver] < 0

  claim any arm in 0..owed.size { owed[arm] > 0 }
}

// A user stays in their arm, or else goes from one whose share fell to one whose share rose.
pub spec fn may_move(from: Int, to: Int, before: [Int], after: [Int]) -> Bool {
  from == to
    or (0 <= from < before.size
      and 0 <= to < before.size
      and after.size == before.size
      and after[from] < before[from]
      and after[to] > before[to])
}

// The split that comes of starting with the first of these shares, and ramping to each of the rest.
pub spec fn split_after(stages: [List<Int>]) -> Split? {
  decreases stages.size

  if stages.is_empty() { return none }
  shares = stages[stages.size - 1]
  if shares.size > 1_000_000 or not are_valid_shares(shares) { return none }
  if stages.size == 1 { return first_split(shares) }
  next_split(try split_after(stages[..stages.size - 1]), shares)
}

// These two never run. They let `split_after` call the real `new` and `ramped`, which could run out
// of memory, and a proof knows nothing about a call that doesn't return. Through an ordinary
// function with an optional result, such a call gives none. So wherever `split_after` is some, the
// claims of `new` and `ramped` hold of it, which `History.undo` needs to show who it may move.
fn first_split(shares: [Int]) -> Split? {
  require can_split(shares)

  Split.new(shares)
}

fn next_split(split: Split, shares: [Int]) -> Split? {
  require can_split(shares)

  if shares.size == split.shares.size { split.ramped(shares) } else { none }
}

// Returns the position of the arm that has this bucket.
pub fn Split.arm_at(self, bucket: Bucket) -> Int {
  claim 0 <= result < @shares.size
  claim any run in @runs { run.start <= bucket < run.end and run.arm == result }

  @runs[@runs.partition_point(run => run.end <= bucket)].arm
}

// Each arm is given exactly its share of the million buckets.
pub proof fn arm_gets_its_share(split: Split, arm: Int) {
  require 0 <= arm < split.shares.size

  claim range_list(0, 1_000_000).count(bucket => split.has_bucket(arm, bucket)) == split.shares[arm]

  runs_hold_their_buckets(split, arm, split.runs.size)
}

proof fn runs_hold_their_buckets(split: Split, arm: Int, done: Int) {
  require 0 <= done <= split.runs.size
  decreases done

  claim range_list(0, end_of(split.runs[..done])).count(bucket => split.has_bucket(arm, bucket))
    == buckets_in(split.runs[..done], arm)

  if done > 0 {
    run = split.runs[done - 1]
    runs_hold_their_buckets(split, arm, done - 1)
    range_list_join(0, run.start, run.end)
  }
}

pub spec fn Split.has_bucket(self, arm: Int, bucket: Int) -> Bool {
  0 <= bucket < 1_000_000 and @arm_at(bucket) == arm
}

// The arms' buckets follow one another, in the plan's order.
pub spec fn Split.is_consecutive(self) -> Bool {
  every bucket: Bucket {
    0 <= bucket - @shares[..@arm_at(bucket)].sum() < @shares[@arm_at(bucket)]
  }
}

// The first run starts at 0, and each of the others where the one before it ends.
spec fn are_in_order(runs: [Run]) -> Bool {
  (runs.is_empty() or runs[0].start == 0)
    and (every run in runs { 0 <= run.start < run.end <= end_of(runs) })
    and (every at in 1..runs.size { runs[at].start == runs[at - 1].end })
    and every i in 0..runs.size {
      every j in 0..i { runs[j].end <= runs[i].start }
    }
}

spec fn end_of(runs: [Run]) -> Int {
  if runs.is_empty() { 0 } else { runs[runs.size - 1].end }
}

spec fn buckets_in(runs: [Run], arm: Int) -> Int {
  runs.sum(run => if run.arm == arm { run.end - run.start } else { 0 })
}
