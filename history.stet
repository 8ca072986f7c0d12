// An experiment's ramps and undos, and the split that they leave.

import ./buckets { Bucket, Split, may_move }
import ./plan { are_valid_shares }

// What opened a stage.
pub type Change = ramp(List<Int>) | undo

// The split that the first `depth` rows of the standing shares give.
type Snapshot { depth: Int, split: Split }

pub type History {
  pub readonly changes: List<Change>,
  // The plan's shares, and then those of each ramp that hasn't been undone.
  pub readonly standing: List<List<Int>>,
  pub readonly split: Split,
  // Where an undo can start its replay, shallowest first. A ramp takes none, since a split grows
  // with the ramps, and keeping each one can take gigabytes.
  snapshots: List<Snapshot>,
}
  claim @standing.size > 0
  claim every shares in @standing {
    shares.size == @split.shares.size and are_valid_shares(shares)
  }
  claim @split.shares == @standing[@standing.size - 1]
  claim buckets.split_after(@standing) == @split
  claim @standing == standing_after(@standing[0], @changes)
  claim are_allowed(@standing[0], @changes)
  claim are_in_order(@snapshots, @standing.size)
  claim every snapshot in @snapshots { snapshot.is_of(@standing) }

pub fn History.new(shares: [Int]) -> History {
  proved require are_valid_shares(shares)

  claim result.changes.is_empty() and result.standing == [shares]
  claim result.split.is_consecutive()

  History { changes: [], standing: [shares], split: Split.new(shares), snapshots: [] }
}

pub fn History.ramp(edit self, take shares: List<Int>) {
  proved require shares.size == @split.shares.size and are_valid_shares(shares)

  claim @changes == old @changes + [:ramp(old shares)] and @standing == old @standing + [old shares]
  claim every bucket: Bucket {
    may_move((old @split).arm_at(bucket), @split.arm_at(bucket), old @split.shares, old shares)
  }

  @split = @split.ramped(shares)
  @standing.push(shares)
  @changes.push(:ramp(shares))
}

pub fn History.can_undo(self) -> Bool { @standing.size > 1 }

// Drops the latest standing ramp, and replays the others from the nearest snapshot. It takes
// another each time that it halves the way left, so undoing all of n ramps replays about n log n.
pub fn History.undo(edit self) {
  proved require @can_undo()

  claim @changes == old @changes + [:undo]
    and @standing == (old @standing)[..old @standing.size - 1]
  claim every bucket: Bucket {
    may_move((old @split).arm_at(bucket), @split.arm_at(bucket), old @split.shares, @split.shares)
  }

  goal = @standing.size - 1
  var reached = @snapshots.pop() else Snapshot { depth: 1, split: Split.new(@standing[0]) }
  while reached.depth < goal {
    invariant reached.depth <= goal and reached.is_of(@standing)

    // The snapshots are all shallower than the replay, and each is the split at its depth.
    invariant are_in_order(@snapshots, reached.depth)
    invariant every snapshot in @snapshots { snapshot.is_of(@standing) }
    decreases goal - reached.depth

    @snapshots.push(reached)
    halfway = (reached.depth + goal + 1) / 2
    while reached.depth < halfway {
      // The replay gives the very split that the ramps first gave.
      invariant reached.depth <= halfway and reached.is_of(@standing)
      decreases halfway - reached.depth

      reached.split = reached.split.ramped(@standing[reached.depth])
      reached.depth += 1
    }
  }

  thin_out(edit @snapshots, goal)
  @split = reached.split
  @standing.truncate(goal)
  @changes.push(:undo)
}

// Drops a snapshot if the gap that it leaves takes no more ramps to replay than it takes undos to
// reach. Otherwise they'd pile up under an operator who keeps ramping twice and undoing once.
fn thin_out(edit snapshots: List<Snapshot>, depth: Int) {
  proved require are_in_order(snapshots, depth)

  claim are_in_order(snapshots, depth)
  claim every kept in snapshots { (old snapshots).has(kept) }

  var at = snapshots.size - 2
  while at > 0 {
    deeper = snapshots[at + 1].depth
    if deeper - snapshots[at - 1].depth <= depth - deeper { _ = snapshots.remove(at) }
    at -= 1
  }
}

spec fn Snapshot.is_of(self, standing: [List<Int>]) -> Bool {
  0 < @depth <= standing.size
    and @split.shares == standing[@depth - 1]
    and buckets.split_after(standing[..@depth]) == @split
}

// Each is deeper than those before it, and none is as deep as this.
spec fn are_in_order(snapshots: [Snapshot], depth: Int) -> Bool {
  every i, snapshot in snapshots {
    0 < snapshot.depth < depth and every j in 0..i { snapshots[j].depth < snapshot.depth }
  }
}

// The first shares, and then those of each ramp that a later undo hasn't taken back.
pub spec fn standing_after(first: List<Int>, changes: [Change]) -> [List<Int>] {
  decreases changes.size

  claim result.size > 0 and result[0] == first

  last = changes.last() else return [first]
  before = standing_after(first, changes[..changes.size - 1])
  match last {
    :ramp(shares) => before + [shares]
    :undo => before[..max(1, before.size - 1)]
  }
}

// The shares of each stage, which are the last that were standing when it opened.
pub spec fn stages_after(first: List<Int>, changes: [Change]) -> [List<Int>] {
  decreases changes.size

  claim result.size == changes.size + 1 and result[0] == first
  claim every at, change in changes {
    if change is :ramp(shares) { result[at + 1] == shares }
  }

  if changes.is_empty() { return [first] }
  standing = standing_after(first, changes)
  stages_after(first, changes[..changes.size - 1]) + [standing[standing.size - 1]]
}

// Each ramp has a valid share for each arm, and each undo has a ramp left to undo.
pub spec fn are_allowed(first: List<Int>, changes: [Change]) -> Bool {
  every at, change in changes {
    match change {
      :ramp(shares) => shares.size == first.size and are_valid_shares(shares)
      :undo => standing_after(first, changes[..at]).size > 1
    }
  }
}
