// Times a stage of 100,000 workers whose receipts all arrive twice, shuffled. The report and the
// suspects are asked for after each.
import batchcheck { Collector, Grouping, Kind, Merge, Plan, Record, Sort, Total }
import random

const workers = 100_000

fn receipt_of(kind: Kind, plan: Plan, worker: Size) -> List<u8> {
  input = [Record { key: 2 * worker, value: 1 }, Record { key: 2 * worker + 1, value: 1 }]
  position = worker * 700_000_000_000
  match kind {
    :grouping => {
      var grouping = Grouping.new(kind.name, plan)
      grouping.enter(input)
      grouping.leave_sorted(position, input.map(each => Total { key: each.key, sum: each.value }))
      grouping.receipt(worker, workers)
    }
    :sort => {
      var sort = Sort.new(kind.name, plan)
      sort.enter(input)
      sort.leave(position, input)
      sort.receipt(worker, workers)
    }
    :merge => {
      var merge = Merge.new(kind.name, plan)
      merge.enter(worker, 0, input)
      merge.leave(position, input)
      merge.receipt(worker, workers)
    }
  }
}

fn main() -> u8 {
  kind = stage_asked() else {
    Log.line("usage: redelivery KIND")
    return 2
  }

  plan = Plan.new(1e-9, 1)
  var receipts = List.filled_by(workers, worker => receipt_of(kind, plan, worker))
  var collector = Collector.new(kind, kind.name, plan, workers), rng = random.new(1)
  var report = collector.report(), suspects = collector.suspects()
  for delivery in 1..=2 {
    rng.shuffle(edit receipts)
    start = Clock.monotonic()
    for receipt in receipts {
      collector.collect(receipt)
      report = collector.report()
      suspects = collector.suspects()
    }

    Log.line("delivery {delivery}: {(Clock.monotonic() - start).ms()} ms")
  }

  Console.print("{report}, suspects: {suspects}")
  0
}

fn stage_asked() -> Kind? {
  [kind] = Env.args() else return none
  Kind.from_name(kind)
}
