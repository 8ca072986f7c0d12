// Counts by stage. There's a row for each stage, with a count in it for each arm.

import ./plan { Plan }

pub data WrongSize { arms: Size, counts: Size }
pub data Shrinkage { arm: Text, previous: Int, count: Int }
pub data WrongRows { stages: Size, rows: Size }

// After a ramp, the cases that name a stage take the place of the first two.
pub type CheckError =
  | wrong_size(WrongSize)
  | count_shrank(Shrinkage)
  | wrong_size_in_stage(Size, WrongSize)
  | count_shrank_in_stage(Size, Shrinkage)
  | wrong_rows(WrongRows)
  | total_too_large(Text)

pub CheckError is Shown {
  fn text(self) -> Text {
    match self {
      :wrong_size(size) => size.describe()
      :count_shrank(fall) => fall.describe()
      :wrong_size_in_stage(stage, size) => "in stage {stage}, {size.describe()}"
      :count_shrank_in_stage(stage, fall) => "in stage {stage}, {fall.describe()}"
      :wrong_rows(size) =>
        "expected a row of counts for each of {size.stages} stages, but got {size.rows}"
      :total_too_large(arm) => "arm {arm}'s total over the stages is above {Int.max_value()}"
    }
  }
}

fn WrongSize.describe(self) -> Text {
  "expected a count for each of {@arms} arms, but got {@counts}"
}

fn Shrinkage.describe(self) -> Text { "arm {@arm}'s count fell from {@previous} to {@count}" }

// Returns each arm's total over the stages, if these rows may follow the previous ones.
pub fn accepted_totals(plan: Plan, previous: [List<Int>], rows: [List<Int>]) -> List<Int>
    fails CheckError {
  proved require are_counts(previous, plan.arms.size)

  claim succeeds == (none_shrank(previous, rows) and totals_fit(rows, plan.arms.size))
  claim if succeeds { result.size == plan.arms.size and are_totals(result, rows) }

  if rows.size != previous.size {
    fail :wrong_rows(WrongRows { stages: previous.size, rows: rows.size })
  }

  is_ramped = rows.size > 1
  for stage, row in rows {
    if row.size != plan.arms.size {
      size = WrongSize { arms: plan.arms.size, counts: row.size }
      if is_ramped { fail :wrong_size_in_stage(stage, size) }
      fail :wrong_size(size)
    }

    for arm, count in row {
      if count < previous[stage][arm] {
        fall = Shrinkage { arm: plan.arms[arm].name, previous: previous[stage][arm], count }
        if is_ramped { fail :count_shrank_in_stage(stage, fall) }
        fail :count_shrank(fall)
      }
    }
  }

  var totals = List.filled(plan.arms.size, 0)
  for arm in 0..totals.size {
    total = rows.sum(row => i128(row[arm]))
    totals[arm] = Int.of(total) else fail :total_too_large(plan.arms[arm].name)
  }

  totals
}

pub spec fn are_counts(rows: [List<Int>], arms: Int) -> Bool {
  every row in rows {
    row.size == arms and every count in row { count >= 0 }
  }
}

pub spec fn are_zero(rows: [List<Int>]) -> Bool {
  every row in rows {
    every count in row { count == 0 }
  }
}

// There's one count for each that there was before, and it's no lower.
pub spec fn none_shrank(before: [List<Int>], after: [List<Int>]) -> Bool {
  after.size == before.size and are_kept(before, after)
}

// The same, except that there may be more stages.
pub spec fn are_kept(before: [List<Int>], after: [List<Int>]) -> Bool {
  after.size >= before.size and every stage, row in before {
    after[stage].size == row.size and every arm, count in row { after[stage][arm] >= count }
  }
}

pub spec fn totals_fit(rows: [List<Int>], arms: Int) -> Bool {
  every arm in 0..arms { total_of(rows, arm) <= 9_223_372_036_854_775_807 }
}

pub spec fn are_totals(totals: [Int], rows: [List<Int>]) -> Bool {
  every arm, total in totals { total == total_of(rows, arm) }
}

pub spec fn total_of(rows: [List<Int>], arm: Int) -> Int { rows.sum(row => row.get(arm) else 0) }

pub proof fn lower_totals_fit(lower: [List<Int>], higher: [List<Int>], arms: Int) {
  claim if none_shrank(lower, higher) and totals_fit(higher, arms) { totals_fit(lower, arms) }
}
