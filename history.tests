import random
import ./helpers { draw_shares }

type ArmCount = Int where 1 <= it <= 10

// This many ramps in a row, and then this many undos, or as many as there can be.
type Burst = Int where 0 <= it <= 20

test "undos agree with a model that keeps every split" (
  seed: u64,
  arms: ArmCount,
  bursts: List<(Burst, Burst)>,
) {
  var rng = random.new(seed)
  var history = History.new(draw_shares(edit rng, arms)), earlier = List<Split>()
  for (ramps, undos) in bursts {
    for _ in 0..ramps {
      shares = draw_shares(edit rng, arms)
      earlier.push(history.split)
      history.ramp(shares)
      expect history.split == earlier[earlier.size - 1].ramped(shares)
    }

    for _ in 0..undos {
      expect history.can_undo() == not earlier.is_empty()
      split = earlier.pop() else break
      history.undo()
      expect history.split == split
    }
  }
}

test "ramps take no snapshots, and undoing them all keeps only a few" {
  var history = History.new([1, 999_999])
  for share in 2..=1_024 { history.ramp([share, 1_000_000 - share]) }
  expect history.snapshots.is_empty()

  while history.can_undo() {
    history.undo()
    expect history.snapshots.size <= 10
  }
}

test "ramping twice for each undo keeps only a few snapshots too" {
  var history = History.new([1, 999_999])
  for share in 2..=1_024 {
    history.ramp([share, 1_000_000 - share])
    history.ramp([500_000, 500_000])
    history.undo()
    expect history.snapshots.size <= 20
  }
}
