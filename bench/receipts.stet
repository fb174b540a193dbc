// Times a sort that has many workers, each with one record, whose receipts arrive shuffled.
// Name a worker, and its record leaves changed.
import batchcheck { Collector, Plan, Record, Sort }
import random

fn receipt_of(plan: Plan, worker: Size, workers: Size, is_faulty: Bool) -> List<u8> {
  var watcher = Sort.new("sort", plan)
  watcher.enter([Record { key: worker, value: 1 }])
  watcher.leave(worker, [Record { key: worker, value: if is_faulty { 2 } else { 1 } }])
  watcher.receipt(worker, workers)
}

fn main() -> u8 {
  (workers, faulty) = stage_asked() else {
    Log.line("usage: receipts WORKERS [FAULTY_WORKER]")
    return 2
  }

  seed = Random.bytes(8).load_le64(0)
  plan = Plan.new(1e-9, seed)
  start = Clock.monotonic()
  var collector = Collector.new(:sort, "sort", plan, workers), receipts = List<List<u8>>()
  for worker in 0..workers {
    receipts.push(receipt_of(plan, worker, workers, faulty == worker))
  }

  var rng = random.new(seed)
  rng.shuffle(edit receipts)

  // It asks after each receipt, as a program that's waiting for the last would.
  var report = collector.report(), suspects = collector.suspects()
  for receipt in take receipts {
    collector.collect(receipt)
    report = collector.report()
    suspects = collector.suspects()
  }

  Console.print("{workers} workers: {report} in {(Clock.monotonic() - start).ms()} ms")
  Console.print("suspects: {suspects}")
  0
}

fn stage_asked() -> (Size, Int?)? {
  match Env.args() {
    [workers] => (try Size.of(try workers.to_int()), none)
    [workers, faulty] => (try Size.of(try workers.to_int()), try faulty.to_int())
    else => none
  }
}
