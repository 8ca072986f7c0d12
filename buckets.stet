// Splits users between a plan's arms. There's one bucket for each part of the total share.

import xxh
import ./plan { Plan, total_parts }

pub type Bucket = Int where 0 <= it < total_parts

// Changing this would move the users of every running experiment to other arms. The experiment's
// name seeds the hash, so that a user's arm in one experiment says nothing of their arm in another.
pub fn bucket_of(plan: Plan, user: Str) -> Bucket {
  Int(xxh.xxh64(user, seed: xxh.xxh64(plan.name)) % total_parts)
}

// Returns the position of the arm that has this bucket. Each arm has the next `share` of them.
pub fn arm_at(plan: Plan, bucket: Bucket) -> Int {
  claim 0 <= result < plan.arms.size and has_bucket(plan, result, bucket)

  var left: Int = bucket, at = 0
  while left >= plan.arms[at].share {
    invariant left >= 0 and left == bucket - first_bucket(plan, at)
    decreases plan.arms.size - at

    left -= plan.arms[at].share
    at += 1
  }

  at
}

// Each arm is given exactly its share: all of its run of buckets exist, and all of them go to it.
pub proof fn arm_gets_its_share(plan: Plan, at: Int, bucket: Int) {
  require has_bucket(plan, at, bucket)

  claim 0 <= bucket < 1_000_000 and arm_at(plan, bucket) == at
}

pub spec fn has_bucket(plan: Plan, at: Int, bucket: Int) -> Bool {
  0 <= at < plan.arms.size and 0 <= bucket - first_bucket(plan, at) < plan.arms[at].share
}

spec fn first_bucket(plan: Plan, at: Int) -> Int { plan.arms[..at].sum(arm => arm.share) }
