// Follows README.md's steps for checking a stage again after its suspects have done their work
// again.
import batchcheck { Collector, Plan, Sort }
import random
import ./helpers { records_of }

// Worker w of a sort sees (w, 1) enter, and (w, values[w]) leave, so any value but 1 spoils it.
fn checked(values: [Int], plan: Plan) -> Collector {
  var collector = Collector.new(:sort, "sort", plan, values.size)
  for worker, value in values {
    var sort = Sort.new("sort", plan)
    sort.enter(records_of([(worker, 1)]))
    sort.leave(worker, records_of([(worker, value)]))
    collector.collect(sort.receipt(worker, values.size))
  }

  collector
}

// The next check has a fresh seed.
fn next_plan(plan: Plan) -> Plan {
  Plan.new(plan.configuration.miss_probability, plan.seed +% 20_000) catch _ {
    panic("a plan's own miss probability was refused")
  }
}

test "a faulty worker that one check leaves off its list is caught by the next" {
  plan = Plan.new(4.3e-3, 35)
  first = checked([2, 2], plan)
  expect first.report() == :failed("sort", :sums_differ) and first.suspects() == [1]

  second = checked([2, 1], next_plan(plan))
  expect "{second.report()}" == `stage "sort" failed: what left doesn't match what entered`
  expect second.suspects() == [0]
  expect checked([1, 1], next_plan(next_plan(plan))).report() == :passed
}

const jobs = 400

// Each job runs its suspects again until the stage passes. The count of those that end spoiled may
// exceed the promised mean by four standard deviations.
fn expect_few_spoiled(faulty: Size, asked: F64, promised: F64, next: fn(Plan) -> Plan) {
  var spoiled = 0, rng = random.new(1)
  for _ in 0..jobs {
    var values = List.filled_by(faulty, _ => rng.between(2, 9)) + List.filled(rng.below(3), 1)
    var plan = Plan.new(asked, rng.next())
    loop {
      collector = checked(values, plan)
      if collector.report() is :passed { break }
      for worker in collector.suspects() { values[worker] = 1 }
      plan = next(plan)
    }

    spoiled += Int(values.any(value => value != 1))
  }

  mean = promised * F64(jobs)
  expect F64(spoiled) <= mean + 4.0 * mean.sqrt()
}

test "checking again seldom passes a spoiled stage, however many workers were faulty" {
  set_time_limit(120s)
  expect_few_spoiled(each(1, 2, 10, 100, 300), 4.3e-3, 4.3e-3, next_plan)
}

// Watching the same records under the same plan writes the same receipt.
test "keeping the old receipts multiplies the risk, and a stricter plan makes up for it" {
  set_time_limit(120s)
  faulty = each(2, 100)
  factor = F64(faulty + 2)
  expect_few_spoiled(faulty, 4.3e-3, 4.3e-3 * factor, plan => plan)
  expect_few_spoiled(faulty, 4.3e-3 / factor, 4.3e-3, plan => plan)
}
