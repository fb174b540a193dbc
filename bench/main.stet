// Times the checker alone, on all cores. Its argument is the millions of records for each stage.
//
// A worker shows its watcher the same batch over and over, so that making records isn't timed.
import batchcheck { Grouping, Merge, Plan, Record, Report, Sort, Total }
import parallel
import random

const batch_size = 10_000
const workers = 20

fn time(name: Str, records: Int, run: fn() -> Report fails batchcheck.Mismatch) {
  start = Clock.monotonic()
  report = run()
  seconds = (Clock.monotonic() - start).float_seconds()
  nanoseconds = seconds * 1e9 / F64(records)
  Console.print(
    "{name}: {report} in {seconds.to_fixed(2)} s, {nanoseconds.to_fixed(2)} ns a record"
  )
}

// Each value is a random number of `value_bits` bits.
fn check_grouping(plan: Plan, batches: Int, value_bits: Int) -> Report {
  watchers = parallel.filled_by(workers, worker => {
    var rng = random.new(worker), watcher = Grouping.new("total", plan)
    batch = List.filled_by(batch_size, at => {
      Record { key: worker * batch_size + at, value: Int.wrap(rng.next()) >> (64 - value_bits) }
    })

    for _ in 0..batches { watcher.enter(batch) }
    watcher.leave(batch.map(record => Total { key: record.key, sum: i128(record.value) * batches }))
    watcher
  })

  var all = Grouping.new("total", plan)
  for watcher in watchers { all.absorb(watcher) }
  all.report()
}

// All of a worker's records have one key, so its batch is still in order when it's repeated.
fn batch_of(worker: Int) -> List<Record> {
  List.filled_by(batch_size, value => Record { key: worker, value })
}

fn check_sort(plan: Plan, batches: Int) -> Report {
  watchers = parallel.filled_by(workers, worker => {
    var watcher = Sort.new("sort", plan)
    batch = batch_of(worker)
    for number in 0..batches {
      watcher.enter(batch)
      watcher.leave((worker * batches + number) * batch_size, batch)
    }

    watcher
  })

  var all = Sort.new("sort", plan)
  for watcher in watchers { all.absorb(watcher) }
  all.report()
}

fn check_merge(plan: Plan, batches: Int) -> Report {
  watchers = parallel.filled_by(workers, worker => {
    var watcher = Merge.new("merge", plan)
    batch = batch_of(worker)
    for number in 0..batches {
      watcher.enter(worker, number * batch_size, batch)
      watcher.leave((worker * batches + number) * batch_size, batch)
    }

    watcher
  })

  var all = Merge.new("merge", plan)
  for watcher in watchers { all.absorb(watcher) }
  all.report()
}

type Millions = Int where 1 <= it <= 1_000_000_000

fn main() -> u8 {
  millions = millions_asked() else {
    Log.line("usage: bench MILLIONS_OF_RECORDS")
    return 2
  }

  records = millions * 1_000_000
  batches = records / (workers * batch_size)
  plan = Plan.new(1e-9, Random.bytes(8).load_le64(0))
  time("grouping, 32-bit values", records, () => check_grouping(plan, batches, 32))
  time("grouping, 64-bit values", records, () => check_grouping(plan, batches, 64))
  time("sort", records, () => check_sort(plan, batches))
  time("merge", records, () => check_merge(plan, batches))
  0
}

fn millions_asked() -> Millions? {
  [argument] = Env.args() else return none
  Millions.of(try argument.to_int())
}
