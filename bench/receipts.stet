// Times a sort that has many workers, each with one record, whose receipts arrive shuffled.
import batchcheck { Collector, Plan, Record, Sort }
import random

fn receipt_of(plan: Plan, worker: Size, workers: Size) -> List<u8> {
  var watcher = Sort.new("sort", plan)
  watcher.enter([Record { key: worker, value: 1 }])
  watcher.leave(worker, [Record { key: worker, value: 1 }])
  watcher.receipt(worker, workers)
}

fn main() -> u8 {
  workers = workers_asked() else {
    Log.line("usage: receipts WORKERS")
    return 2
  }

  seed = Random.bytes(8).load_le64(0)
  plan = Plan.new(1e-9, seed)
  start = Clock.monotonic()
  var collector = Collector.new(:sort, "sort", plan, workers), receipts = List<List<u8>>()
  for worker in 0..workers { receipts.push(receipt_of(plan, worker, workers)) }
  var rng = random.new(seed)
  rng.shuffle(edit receipts)

  // It asks after each receipt, as a program that's waiting for the last would.
  var report = collector.report()
  for receipt in take receipts {
    collector.collect(receipt)
    report = collector.report()
  }

  Console.print("{workers} workers: {report} in {(Clock.monotonic() - start).ms()} ms")
  0
}

fn workers_asked() -> Size? {
  [argument] = Env.args() else return none
  Size.of(try argument.to_int())
}
