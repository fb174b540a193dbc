// Follows README.md's steps for checking a stage again after its suspects have done their work
// again.
import batchcheck { Collector, Plan, Sort }
import ./helpers { records_of }

// Worker w of a sort sees (w, 1) enter, and (w, values[w]) leave, so any value but 1 spoils it.
fn checked(values: [Int], plan: Plan) -> Collector {
  var collector = Collector.new(:sort, "sort", plan, values.size)
  for worker, value in values {
    var sort = Sort.new("sort", plan)
    sort.enter(records_of([(worker, 1)]))
    sort.leave(worker, records_of([(worker, value)]))
    collector.collect(sort.receipt(worker, values.size))
  }

  collector
}

// The next check keeps the other workers' receipts, and so their plan.
fn next_plan(plan: Plan) -> Plan { plan }

test "a faulty worker that one check leaves off its list is caught by the next" {
  plan = Plan.new(4.3e-3, 35)
  first = checked([2, 2], plan)
  expect first.report() == :failed("sort", :sums_differ) and first.suspects() == [1]

  second = checked([2, 1], next_plan(plan))
  expect "{second.report()}" == `stage "sort" failed: what left doesn't match what entered`
  expect second.suspects() == [0]
  expect checked([1, 1], next_plan(next_plan(plan))).report() == :passed
}
