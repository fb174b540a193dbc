// Times the checker on a carrier's nightly job: a sort, a merge of 64 runs and a grouping by
// caller, each watched by four threads. The stages' answers are worked out beforehand, and aren't
// timed.
//
// The arguments are the thousands of calls, and how many times to watch the job.
import batchcheck { Grouping, Merge, Mismatch, Plan, Record, Report, Sort, Total }
import parallel
import random

const threads = 4
const run_count = 64
const calls_per_caller = 20
const busy_callers = 10
const usual_batch_sizes = [64, 1000, 65_000]

// The records from `start` up to `end` of a stage's output, or else of one of its inputs.
data Batch { input: Size?, start: Size, end: Size }

// The batches that each thread sees, in the order that it sees them.
type Shares = List<List<Batch>>

fn make_up_calls(count: Size, edit rng: random.Rng) -> List<Record> {
  callers = List.filled_by(max(count / calls_per_caller, busy_callers), _ => {
    rng.between(10_000_000_000, 99_999_999_999)
  })

  List.filled_by(count, _ => {
    caller = rng.below(if rng.chance(0.1) { busy_callers } else { callers.size })
    Record { key: callers[caller], value: make_up_charge(edit rng) }
  })
}

fn make_up_charge(edit rng: random.Rng) -> Int {
  if rng.chance(1e-4) { return Int.wrap(rng.next()) }
  cents = rng.between(1, 4000)
  if rng.chance(0.03) { -cents } else { cents }
}

fn totals_of(sorted: [Record]) -> List<Total> {
  var totals = List<Total>()
  for call in sorted {
    if edit totals.last() is some(total) and total.key == call.key {
      total.sum += call.value
    } else {
      totals.push(Total { key: call.key, sum: call.value })
    }
  }

  totals
}

// Cuts a stage's streams so that each size of batch has a third of the records, and deals the
// batches in a random order to whichever thread has had the fewest records.
fn deal(input_sizes: [Int], output_size: Size, edit rng: random.Rng) -> Shares {
  var batches = List<Batch>(), records_by_size = [0; 3]
  for stream, size in input_sizes + [output_size] {
    input: Size? = if stream < input_sizes.size { stream } else { none }
    var start = 0
    while start < size {
      kind = records_by_size.find_min_by(records => records) else 0
      usual = usual_batch_sizes[kind]
      end = min(start + rng.between(usual * 3 / 4, usual * 5 / 4), size)
      batches.push(Batch { input, start, end })
      records_by_size[kind] += end - start
      start = end
    }
  }

  rng.shuffle(edit batches)
  var shares = List.filled(threads, List<Batch>()), records_by_thread = [0; threads]
  for batch in batches {
    thread = records_by_thread.find_min_by(records => records) else 0
    shares[thread].push(batch)
    records_by_thread[thread] += batch.end - batch.start
  }

  shares
}

fn watch_sort(plan: Plan, shares: Shares, calls: [Record], sorted: [Record]) -> Report {
  watchers = parallel.map(shares, share => {
    var watcher = Sort.new("sort", plan)
    for batch in share {
      if batch.input is none {
        watcher.leave(batch.start, sorted[batch.start..batch.end])
      } else {
        watcher.enter(calls[batch.start..batch.end])
      }
    }

    watcher
  })

  var all = Sort.new("sort", plan)
  for watcher in watchers { all.absorb(watcher) }
  all.report()
}

fn watch_merge(plan: Plan, shares: Shares, runs: [List<Record>], sorted: [Record]) -> Report {
  watchers = parallel.map(shares, share => {
    var watcher = Merge.new("merge", plan)
    for batch in share {
      if batch.input is some(run) {
        watcher.enter(run, batch.start, runs[run][batch.start..batch.end])
      } else {
        watcher.leave(batch.start, sorted[batch.start..batch.end])
      }
    }

    watcher
  })

  var all = Merge.new("merge", plan)
  for watcher in watchers { all.absorb(watcher) }
  all.report()
}

fn watch_grouping(plan: Plan, shares: Shares, calls: [Record], totals: [Total]) -> Report {
  watchers = parallel.map(shares, share => {
    var watcher = Grouping.new("total", plan)
    for batch in share {
      if batch.input is none {
        watcher.leave_sorted(batch.start, totals[batch.start..batch.end])
      } else {
        watcher.enter(calls[batch.start..batch.end])
      }
    }

    watcher
  })

  var all = Grouping.new("total", plan)
  for watcher in watchers { all.absorb(watcher) }
  all.report()
}

// Watches a stage once for each night, with a fresh seed each time.
fn time(name: Str, nights: Size, watch: fn(Plan) -> Report fails Mismatch) {
  start = Clock.monotonic()
  reports = List.filled_by(nights, _ => watch(Plan.new(1e-9, Random.bytes(8).load_le64(0))))
  seconds = (Clock.monotonic() - start).float_seconds()
  Console.print("{name}: {Report.first_failure(reports)} in {seconds.to_fixed(3)} s")
}

fn main() -> u8 {
  (thousands, nights) = sizes_asked() else {
    Log.line("usage: nightly THOUSANDS_OF_CALLS NIGHTS")
    return 2
  }

  var rng = random.new(1)
  calls = make_up_calls(1000 * thousands, edit rng)
  runs = calls.chunks(calls.size.ceil_div(run_count)).map(run => run.sorted_by(call => call.key))
  var sorted = copy calls
  sorted.sort_by_int(call => call.key)
  totals = totals_of(sorted)

  sort_shares = deal([calls.size], sorted.size, edit rng)
  merge_shares = deal(runs.map(run => run.size), sorted.size, edit rng)
  grouping_shares = deal([calls.size], totals.size, edit rng)
  time("sort", nights, plan => watch_sort(plan, sort_shares, calls, sorted))
  time("merge", nights, plan => watch_merge(plan, merge_shares, runs, sorted))
  time("grouping", nights, plan => watch_grouping(plan, grouping_shares, sorted, totals))

  // This isn't part of the job, whose grouping comes after the merge.
  time("grouping of unsorted calls", nights, plan => {
    watch_grouping(plan, grouping_shares, calls, totals)
  })

  0
}

fn sizes_asked() -> (Size, Size)? {
  [thousands, nights] = Env.args() else return none
  (try Size.of(try thousands.to_int()), try Size.of(try nights.to_int()))
}
