// A report mustn't depend on how the records were cut into batches, on the order that those
// arrived in, or on which thread saw which.
import batchcheck { Grouping, Merge, Plan, Record, Report, Sort, Total }
import cores
import random
import ./helpers { sorted_by_key, strict_plan, totals_of }

// A batch of one of a stage's streams. Stream 0 is the output, and the rest are inputs.
data Batch { stream: Size, start: Size, end: Size }

// Cuts the streams at random, and returns each thread's share of the batches.
fn deal(sizes: [Int], edit rng: random.Rng) -> List<List<Batch>> {
  var shares = List.filled(rng.between(1, 5), List<Batch>())
  longest = [1, 20, 300][rng.below(3)]
  for stream, size in sizes {
    var start = 0
    while start < size {
      end = min(start + rng.between(0, longest), size)
      shares[rng.below(shares.size)].push(Batch { stream, start, end })
      start = end
    }
  }

  for edit share in shares { rng.shuffle(edit share) }
  shares
}

fn watch_grouping(plan: Plan, input: [Record], output: [Total], edit rng: random.Rng) -> Report {
  watchers = cores.map(deal([output.size, input.size], edit rng), share => {
    var watcher = Grouping.new("total", plan)
    for batch in share {
      if batch.stream == 0 {
        watcher.leave_sorted(batch.start, output[batch.start..batch.end])
      } else {
        watcher.enter(input[batch.start..batch.end])
      }
    }

    watcher
  })

  var all = Grouping.new("total", plan)
  for watcher in watchers { all.absorb(watcher) }
  all.report()
}

fn watch_sort(plan: Plan, input: [Record], output: [Record], edit rng: random.Rng) -> Report {
  watchers = cores.map(deal([output.size, input.size], edit rng), share => {
    var watcher = Sort.new("sort", plan)
    for batch in share {
      if batch.stream == 0 {
        watcher.leave(batch.start, output[batch.start..batch.end])
      } else {
        watcher.enter(input[batch.start..batch.end])
      }
    }

    watcher
  })

  var all = Sort.new("sort", plan)
  for watcher in watchers { all.absorb(watcher) }
  all.report()
}

fn watch_merge(plan: Plan, runs: [List<Record>], output: [Record], edit rng: random.Rng) -> Report {
  watchers = cores.map(deal([output.size] + runs.map(run => run.size), edit rng), share => {
    var watcher = Merge.new("merge", plan)
    for batch in share {
      if batch.stream == 0 {
        watcher.leave(batch.start, output[batch.start..batch.end])
      } else {
        watcher.enter(batch.stream, batch.start, runs[batch.stream - 1][batch.start..batch.end])
      }
    }

    watcher
  })

  var all = Merge.new("merge", plan)
  for watcher in watchers { all.absorb(watcher) }
  all.report()
}

// Numbers of every width, so that some keys repeat and some totals pass 64 bits.
fn any_records(edit rng: random.Rng) -> List<Record> {
  key_shift = [0, 56, 62][rng.below(3)]
  value_shift = [0, 31, 60][rng.below(3)]
  List.filled_by(rng.between(100, 400), _ => {
    key = Int.wrap(rng.next()) >> key_shift
    Record { key, value: Int.wrap(rng.next()) >> value_shift }
  })
}

test "a correct stage is never accused, however it's split" (seed: u64) {
  var rng = random.new(seed)
  plan = Plan.new(F64(0.1).powi(rng.below(19)), seed)
  records = any_records(edit rng)
  runs = records.chunks(90).map(chunk => sorted_by_key(chunk))
  sorted = sorted_by_key(records)
  expect watch_sort(plan, records, sorted, edit rng) == :passed
  expect watch_merge(plan, runs, sorted, edit rng) == :passed
  expect watch_grouping(plan, records, totals_of(sorted), edit rng) == :passed
}

test "a changed value is caught, whichever thread saw it" (seed: u64) {
  var rng = random.new(seed)
  plan = strict_plan(seed)
  sorted = sorted_by_key(any_records(edit rng))
  var spoiled = copy sorted
  spoiled[rng.below(spoiled.size)].value ^= 1 <<% rng.below(64)
  expect watch_sort(plan, sorted, spoiled, edit rng) == :failed("sort", :sums_differ)
  expect watch_merge(plan, [sorted], spoiled, edit rng) == :failed("merge", :sums_differ)
  expect watch_grouping(plan, sorted, totals_of(spoiled), edit rng)
    == :failed("total", :sums_differ)
}

test "a record out of order is found, whichever thread saw it" (seed: u64) {
  var rng = random.new(seed)
  plan = Plan.new(1.0, seed)
  sorted = List.filled_by(200, key => Record { key, value: 0 })
  at = rng.between(1, 199)
  var swapped = copy sorted
  swapped.swap(at - 1, at)
  expect watch_sort(plan, sorted, swapped, edit rng) == :failed("sort", :out_of_order(at))
  expect watch_merge(plan, [sorted], swapped, edit rng) == :failed("merge", :out_of_order(at))
  expect watch_merge(plan, [swapped], swapped, edit rng)
    == :bad_input("merge", 1, :out_of_order(at))
}
