// An experiment's ramps and undos, and the split that they leave.

import ./buckets { Split }
import ./plan { are_valid_shares }

// What opened a stage.
pub type Change = ramp(List<Int>) | undo

// The split that the first `depth` rows of the standing shares give.
type Snapshot { depth: Int, split: Split }

pub type History {
  pub readonly changes: List<Change>,
  // The plan's shares, and then those of each ramp that hasn't been undone.
  pub readonly standing: List<List<Int>>,
  pub readonly split: Split,
  // Where an undo can start its replay, shallowest first. A ramp takes none, since a split grows
  // with the ramps, and keeping each one can take gigabytes.
  snapshots: List<Snapshot>,
}
  claim @standing.size > 0
  claim every shares in @standing {
    shares.size == @split.shares.size and are_valid_shares(shares)
  }
  claim @split.shares == @standing[@standing.size - 1]
  claim buckets.split_after(@standing) == @split

pub fn History.new(shares: [Int]) -> History {
  proved require are_valid_shares(shares)

  History { changes: [], standing: [shares], split: Split.new(shares), snapshots: [] }
}

pub fn History.ramp(edit self, shares: [Int]) {
  proved require shares.size == @split.shares.size and are_valid_shares(shares)

  @split = @split.ramped(shares)
  @standing.push(shares)
  @changes.push(:ramp(shares))
}

pub fn History.can_undo(self) -> Bool { @standing.size > 1 }

// Drops the latest standing ramp, and replays the others from the nearest snapshot. It takes
// another each time that it halves the way left, so undoing all of n ramps replays about n log n.
pub fn History.undo(edit self) {
  proved require @can_undo()

  goal = @standing.size - 1
  var reached = @snapshots.pop() else Snapshot { depth: 1, split: Split.new(@standing[0]) }
  while reached.depth < goal {
    @snapshots.push(reached)
    halfway = (reached.depth + goal + 1) / 2
    while reached.depth < halfway {
      reached.split = reached.split.ramped(@standing[reached.depth])
      reached.depth += 1
    }
  }

  thin_out(edit @snapshots, goal)
  @split = reached.split
  @standing.truncate(goal)
  @changes.push(:undo)
}

// Drops a snapshot if the gap that it leaves takes no more ramps to replay than it takes undos to
// reach. Otherwise they'd pile up under an operator who keeps ramping twice and undoing once.
fn thin_out(edit snapshots: List<Snapshot>, depth: Int) {
  var at = snapshots.size - 2
  while at > 0 {
    deeper = snapshots[at + 1].depth
    if deeper - snapshots[at - 1].depth <= depth - deeper { _ = snapshots.remove(at) }
    at -= 1
  }
}
