import ./helpers { arms_of }

fn even_plan(name: Str) -> Plan { Plan.new(name, arms_of([500_000, 500_000]), 0.001) }
fn bucket_in(experiment: Str, user: Str) -> Int { bucket_of(even_plan(experiment), user) }

fn arm_in(plan: Plan, user: Str) -> Int {
  Split.new([500_000, 500_000]).arm_at(bucket_of(plan, user))
}

// Every byte of a name and an id counts. The answers are from the xxHash project's own library.
test bucket_in {
  "checkout", "ann"                                  => 260_829
  "checkout", "bo"                                   => 810_408
  "search", "ann"                                    => 696_589
  "checkout", ""                                     => 516_748
  "checkout", "6f1c2a9e-8d4b-4c55-9a37-0e5d7b21c3f8" => 433_545
  "checkout", "Ann"                                  => 771_229
  "checkout", " ann\n"                               => 422_729
  "checkout", "Zoë"                                  => 240_822
  " Checkout ", "ann"                                => 953_353
  "checkout-button-color-for-returning-customers-2", "ann" => 405_502
}

test "each arm has exactly its share of the buckets" {
  split = Split.new([1, 333_333, 666_665, 1])
  var buckets = List.filled(4, 0)
  for bucket in 0..1_000_000 { buckets[split.arm_at(bucket)] += 1 }
  expect buckets == [1, 333_333, 666_665, 1]
}

test "two experiments split consecutive ids evenly, and independently of each other" {
  one = even_plan("banner-1")
  other = even_plan("banner-2")
  var pairs = List.filled(4, 0)
  for id in 0..100_000 { pairs[2 * arm_in(one, "{id}") + arm_in(other, "{id}")] += 1 }

  // The standard deviation is 137.
  expect pairs.all(count => (count - 25_000).abs() < 500)
}

test "ids that differ only at one end of a long text are still split evenly" {
  plan = even_plan("checkout")
  (prefix, suffix) = each(("é".repeat(200), ""), ("", "é".repeat(200)))
  var in_second = 0
  for id in 0..10_000 { in_second += arm_in(plan, "{prefix}{id}{suffix}") }

  // The standard deviation is 50.
  expect (in_second - 5_000).abs() < 200
}
