// Counts how often the hardest faults get through, in configurations that are small enough to miss.
import batchcheck { Configuration, Grouping, Plan, Record, Sort, Total }
import ./helpers { records_of, strict_plan }

const seeds = 20_000

// The count may exceed the promised mean by four standard deviations.
fn expect_rare_misses(passes: fn(Plan) -> Bool) {
  promised = each(Configuration.bytes32, Configuration.bytes64).miss_probability
  var misses = 0
  for seed in 0..seeds { misses += Int(passes(Plan.new(promised, u64(seed)))) }
  mean = promised * F64(seeds)
  expect F64(misses) <= mean + 4.0 * mean.sqrt()
}

// The sums are linear, so only the errors matter, and not the right records around them.
fn grouping_passes(plan: Plan, errors: [Total]) -> Bool {
  var grouping = Grouping.new("total", plan)
  grouping.leave(errors)
  grouping.report() is :passed
}

test "an amount that's moved to another key is seldom missed" {
  // The second amount is a multiple of eight of the moduli, and the third of every number to 40.
  amount = each<i128>(
    1,
    i128(16_411 * 16_417 * 16_421 * 16_427) * (16_433 * 16_447 * 16_451 * 16_453),
    i128(5_342_931_457_063_200) << 64,
  )

  errors = [Total { key: 0, sum: amount }, Total { key: 1, sum: -amount }]
  expect_rare_misses(plan => grouping_passes(plan, errors))
}

test "errors that a linear hash would cancel are seldom missed" {
  step = each(1, 1 << 32, 1 << 61)
  errors = List.filled_by(4, at => Total { key: at * step, sum: [1, -1, -1, 1][at] })
  expect_rare_misses(plan => grouping_passes(plan, errors))
}

test "a sort that changes a value or swaps two is seldom missed" {
  input = records_of([(0, 0), (1, 1)])
  output = records_of(each([(0, Int.min_value()), (1, 1)], [(0, 1), (1, 0)]))
  expect_rare_misses(plan => {
    var sort = Sort.new("sort", plan)
    sort.enter(input)
    sort.leave(0, output)
    sort.report() is :passed
  })
}

// A hash of three rounds missed each of these for one seed in some billions, whatever the plan.
const top_bit = Int.min_value()

test "a sort that flips the top bits of a record is caught under an unlucky seed" {
  var sort = Sort.new("sort", strict_plan(each(u64(2_577_773_983), 3_356_588_141)))
  sort.enter(records_of([(7, 0)]))
  sort.leave(0, records_of([(7 ^ top_bit, top_bit | (1 << 31))]))
  expect sort.report() == :failed("sort", :sums_differ)
}

test "a grouping that flips the top bit of two keys is caught under an unlucky seed" {
  var grouping = Grouping.new("total", strict_plan(each(u64(88_990_305_298), 108_696_434_954)))
  grouping.enter(records_of([(7, 100), (3 ^ top_bit, 100)]))
  grouping.leave([Total { key: 7 ^ top_bit, sum: 100 }, Total { key: 3, sum: 100 }])
  expect grouping.report() == :failed("total", :sums_differ)
}

test "a sort that gives one key's numbered records another key is caught under an unlucky seed" {
  // With seed 1, the hashes of these two keys differ only in their low 12 bits.
  var sort = Sort.new("sort", strict_plan(1))
  sort.enter(List.filled_by(1 << 12, value => Record { key: 13_087_583, value }))
  sort.leave(0, List.filled_by(1 << 12, value => Record { key: 23_361_067, value }))
  expect sort.report() == :failed("sort", :sums_differ)
}
