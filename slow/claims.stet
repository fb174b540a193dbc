// The input of claims.sh: a program with claims of its own about what it watches. That script
// releases it from another project, where the package's proofs that it relies on are made again.
import batchcheck { Collector, Grouping, Kind, Merge, Plan, Record, Report, Sort, Total }

fn may_publish(plan: Plan, before: [Record], after: [Record]) -> Bool {
  claim if result { before.size == after.size }

  var sort = Sort.new("sort", plan)
  sort.enter(before)
  sort.leave(0, after)
  sort.report() is :passed
}

fn may_publish_merged(plan: Plan, before: [Record], after: [Record]) -> Bool {
  claim if result { before.size == after.size }

  var merge = Merge.new("merge", plan)
  merge.enter(0, 0, before)
  merge.leave(0, after)
  merge.report() is :passed
}

fn may_publish_totals(plan: Plan, calls: [Record], first: Total, second: Total) -> Bool {
  claim if result { first.key < second.key }

  var grouping = Grouping.new("total", plan)
  grouping.enter(calls)
  grouping.leave_sorted(0, [first, second])
  grouping.report() is :passed
}

fn receipt_of(kind: Kind, plan: Plan, call: Record, workers: Int) -> List<u8> {
  claim succeeds == (1 <= workers <= 1_000_000)

  match kind {
    :grouping => {
      var ours = Grouping.new("stage", plan), theirs = Grouping.new("stage", plan)
      ours.enter([call])
      theirs.leave([Total { key: call.key, sum: call.value }])
      ours.absorb(theirs)
      ours.receipt(0, workers)
    }
    :sort => {
      var ours = Sort.new("stage", plan), theirs = Sort.new("stage", plan)
      ours.enter([call])
      theirs.leave(0, [call])
      ours.absorb(theirs)
      ours.receipt(0, workers)
    }
    :merge => {
      var ours = Merge.new("stage", plan), theirs = Merge.new("stage", plan)
      ours.enter(0, 0, [call])
      theirs.leave(0, [call])
      ours.absorb(theirs)
      ours.receipt(0, workers)
    }
  }
}

fn judge(kind: Kind, plan: Plan, workers: Int, receipts: [List<u8>]) -> (Report, List<Int>) {
  claim if succeeds and result.0 is :passed { result.1.is_empty() }

  var collector = Collector.new(kind, "stage", plan, workers)
  for receipt in receipts { collector.collect(receipt) }
  (collector.report(), collector.missing() + collector.suspects())
}

fn main() {
  plan = Plan.new(1e-9, 1)
  calls = [Record { key: 3, value: 45 }, Record { key: 7, value: 120 }]
  Console.print("{may_publish(plan, calls, calls)} {may_publish_merged(plan, calls, calls)}")
  Console.print(
    "{may_publish_totals(plan, calls, Total { key: 3, sum: 45 }, Total { key: 7, sum: 120 })}"
  )
  for kind in Kind.all {
    Console.print("{judge(kind, plan, 1, [receipt_of(kind, plan, calls[0], 1)]).0}")
  }
}
