// Times a stage of 100,000 workers whose receipts all arrive twice, shuffled. The report and the
// suspects are asked for after each.
import batchcheck { Collector, Grouping, Kind, Merge, Plan, Record, Sort, Total }
import random

const workers = 100_000
const faulty_worker = 617

// What the faulty worker does wrong. With `unsorted`, every worker passes on keys that fall.
type Slip = correct | changed | lost | swapped | overwritten | reread | unsorted

fn receipt_of(kind: Kind, slip: Slip, plan: Plan, worker: Size) -> List<u8> {
  var input = [Record { key: 2 * worker, value: 1 }, Record { key: 2 * worker + 1, value: 1 }]
  if slip is :unsorted { input.reverse() }
  var output = copy input[..], run = worker, position = worker * 700_000_000_000
  if worker == faulty_worker {
    match slip {
      :changed => output[0].value = 2
      :lost => output.truncate(1)
      :swapped => output.reverse()
      :overwritten => position = 0
      :reread => run = 0
      :correct | :unsorted => {}
    }
  }

  match kind {
    :grouping => {
      var grouping = Grouping.new(kind.name, plan)
      grouping.enter(input)
      grouping.leave_sorted(position, output.map(each => Total { key: each.key, sum: each.value }))
      grouping.receipt(worker, workers)
    }
    :sort => {
      var sort = Sort.new(kind.name, plan)
      sort.enter(input)
      sort.leave(position, output)
      sort.receipt(worker, workers)
    }
    :merge => {
      var merge = Merge.new(kind.name, plan)
      merge.enter(run, 0, input)
      merge.leave(position, output)
      merge.receipt(worker, workers)
    }
  }
}

fn main() -> u8 {
  (kind, slip) = stage_asked() else {
    Log.line("usage: redelivery KIND SLIP")
    return 2
  }

  plan = Plan.new(1e-9, 1)
  var receipts = List.filled_by(workers, worker => receipt_of(kind, slip, plan, worker))
  var collector = Collector.new(kind, kind.name, plan, workers), rng = random.new(1)
  var report = collector.report(), suspects = collector.suspects()
  for delivery in 1..=2 {
    rng.shuffle(edit receipts)
    start = Clock.monotonic()
    for receipt in receipts {
      collector.collect(receipt)
      report = collector.report()
      suspects = collector.suspects()
    }

    Log.line("delivery {delivery}: {(Clock.monotonic() - start).ms()} ms")
  }

  Console.print("{report}, suspects: {suspects}")
  0
}

fn stage_asked() -> (Kind, Slip)? {
  [kind, slip] = Env.args() else return none
  (try Kind.from_name(kind), try Slip.from_name(slip))
}
