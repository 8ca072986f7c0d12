// Splits users between a plan's arms. There's one bucket for each part of the total share.

import xxh
import ./plan { Plan, are_valid_shares, total_parts }

pub type Bucket = Int where 0 <= it < total_parts

// Changing this would move the users of every running experiment to other arms. The experiment's
// name seeds the hash, so that a user's arm in one experiment says nothing of their arm in another.
pub fn bucket_of(plan: Plan, user: Str) -> Bucket {
  Int(xxh.xxh64(user, seed: xxh.xxh64(plan.name)) % total_parts)
}

// The buckets in `start..end`, which all go to the arm at this position.
type Run { start: Int, end: Int, arm: Int }

// Which arm has each bucket.
pub type Split { pub readonly shares: List<Int>, runs: List<Run> }
  claim are_valid_shares(@shares)
  claim cover(@runs, 1_000_000)
  claim every run in @runs { 0 <= run.arm < @shares.size }
  claim every arm, share in @shares { buckets_in(@runs, arm) == share }

// Gives each arm the next `share` of the buckets.
pub fn Split.new(shares: [Int]) -> Split {
  proved require are_valid_shares(shares)

  claim result.shares == shares and result.is_consecutive()

  var runs = List<Run>(), start = 0
  for arm, share in shares {
    runs.push(Run { start, end: start + share, arm })
    start += share
  }

  Split { shares, runs }
}

// An arm whose share falls by n gives up its n highest buckets. Those go, lowest first, to the arms
// whose shares rise, filling each in the plan's order. A restart replays its ramps, so changing
// this would move the users of running experiments.
pub fn Split.ramped(self, shares: [Int]) -> Split {
  proved require shares.size == @shares.size and are_valid_shares(shares)

  claim result.shares == shares
  claim every bucket: Bucket {
    may_move(@arm_at(bucket), result.arm_at(bucket), @shares, shares)
  }

  // How many buckets each arm has yet to get, which is negative if it has some to give up.
  var owed = List.filled_by(shares.size, arm => shares[arm] - @shares[arm])

  // How many of each arm's old buckets are in the runs that are still to come.
  var higher = copy @shares
  var runs = List<Run>(), taker = 0
  for run in @runs {
    higher[run.arm] -= run.end - run.start
    freed = max(0, -owed[run.arm] - higher[run.arm])
    var start = run.end - freed
    if start > run.start { runs.push(Run { ..run, end: start }) }

    while start < run.end {
      while owed[taker] <= 0 { taker += 1 }
      moved = min(run.end - start, owed[taker])
      runs.push(Run { start, end: start + moved, arm: taker })
      owed[taker] -= moved
      owed[run.arm] += moved
      start += moved
    }
  }

  Split { shares, runs }
}

// A user stays in their arm, or else goes from one whose share fell to one whose share rose.
pub spec fn may_move(from: Int, to: Int, before: [Int], after: [Int]) -> Bool {
  from == to
    or (0 <= from < before.size
      and 0 <= to < before.size
      and after.size == before.size
      and after[from] < before[from]
      and after[to] > before[to])
}

// Returns the position of the arm that has this bucket.
pub fn Split.arm_at(self, bucket: Bucket) -> Int {
  claim 0 <= result < @shares.size

  @runs[@runs.partition_point(run => run.end <= bucket)].arm
}

// Each arm is given exactly its share of the million buckets.
pub proof fn arm_gets_its_share(split: Split, arm: Int) {
  require 0 <= arm < split.shares.size

  claim range_list(0, 1_000_000).count(bucket => split.has_bucket(arm, bucket)) == split.shares[arm]
}

pub spec fn Split.has_bucket(self, arm: Int, bucket: Int) -> Bool {
  0 <= bucket < 1_000_000 and @arm_at(bucket) == arm
}

// The arms' buckets follow one another, in the plan's order.
pub spec fn Split.is_consecutive(self) -> Bool {
  every bucket: Bucket {
    0 <= bucket - @shares[..@arm_at(bucket)].sum() < @shares[@arm_at(bucket)]
  }
}

// The runs are in order, and have each bucket below `end` once.
spec fn cover(runs: [Run], end: Int) -> Bool {
  (every at, run in runs { run.start == end_of(runs[..at]) and run.start < run.end })
    and end_of(runs) == end
}

spec fn end_of(runs: [Run]) -> Int { runs.last()?.end else 0 }

spec fn buckets_in(runs: [Run], arm: Int) -> Int {
  runs.sum(run => if run.arm == arm { run.end - run.start } else { 0 })
}
