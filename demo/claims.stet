// A program with claims of its own about what it watches. slow/claims.sh releases it from another
// project, where the package's proofs that it relies on are made again.
import batchcheck { Merge, Plan, Record, Sort }

fn may_publish(plan: Plan, before: [Record], after: [Record]) -> Bool {
  claim if result { before.size == after.size }

  var sort = Sort.new("sort", plan)
  sort.enter(before)
  sort.leave(0, after)
  sort.report() is :passed
}

fn may_publish_merged(plan: Plan, before: [Record], after: [Record]) -> Bool {
  claim if result { before.size == after.size }

  var merge = Merge.new("merge", plan)
  merge.enter(0, 0, before)
  merge.leave(0, after)
  merge.report() is :passed
}

fn main() {
  plan = Plan.new(1e-9, 1)
  calls = [Record { key: 3, value: 45 }, Record { key: 7, value: 120 }]
  Console.print("{may_publish(plan, calls, calls)} {may_publish_merged(plan, calls, calls)}")
}
