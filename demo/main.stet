// A fraud team totals made-up call charges by caller, in three stages that each run on four
// workers. Name a stage (sort, merge or total) as the argument, and one of its workers gets one
// number wrong by a cent.
import batchcheck { Grouping, Merge, Plan, Record, Report, Sort, Total }
import parallel
import random

const workers = 4
const callers_per_worker = 2500
const calls_per_worker = 250_000

type Stage = sort | merge | total

// What one worker made, and what its own watcher saw.
data Work<Item: Owned, Watcher: Owned> { output: List<Item>, watcher: Watcher }

// A call's key is its caller, and its value is its charge in cents.
fn make_up_calls(worker: Int) -> List<Record> {
  var rng = random.new(worker)
  List.filled_by(calls_per_worker, _ => {
    caller = rng.below(workers * callers_per_worker)
    Record { key: caller, value: rng.between(1, 2000) }
  })
}

// Each worker sorts its own calls.
fn sort_calls(plan: Plan, worker: Int, is_faulty: Bool) -> Work<Record, Sort> {
  var watcher = Sort.new("sort", plan), calls = make_up_calls(worker)
  watcher.enter(calls)
  calls.sort_by_int(call => call.key)
  if is_faulty { calls[1234].value += 1 }
  watcher.leave(0, calls)
  Work { output: calls, watcher }
}

// Each worker merges one range of callers out of all the runs.
fn merge_runs(
  plan: Plan,
  runs: [Work<Record, Sort>],
  worker: Int,
  is_faulty: Bool,
) -> Work<Record, Merge> {
  var watcher = Merge.new("merge", plan), calls = List<Record>(), position = 0
  for number, run in runs {
    start = run.output.partition_point(call => call.key < worker * callers_per_worker)
    end = run.output.partition_point(call => call.key < (worker + 1) * callers_per_worker)
    watcher.enter(number, start, run.output[start..end])
    calls = merge_two(calls, run.output[start..end])
    position += start
  }

  if is_faulty { calls[1234].value += 1 }
  watcher.leave(position, calls)
  Work { output: calls, watcher }
}

fn merge_two(first: [Record], second: [Record]) -> List<Record> {
  var merged = List<Record>(), next = 0
  for call in first {
    while next < second.size and second[next].key < call.key {
      merged.push(second[next])
      next += 1
    }

    merged.push(call)
  }

  merged.extend(second[next..])
  merged
}

// Each worker totals one range of callers.
fn total_calls(plan: Plan, calls: [Record], worker: Int, is_faulty: Bool) -> Work<Total, Grouping> {
  var watcher = Grouping.new("total", plan)
  watcher.enter(calls)
  var totals = calls.chunks_by(call => call.key).map(group => {
    Total { key: group[0].key, sum: group.sum(call => call.value) }
  })

  if is_faulty { totals[1234].sum += 1 }
  watcher.leave_sorted(worker * callers_per_worker, totals)
  Work { output: totals, watcher }
}

fn run_job(plan: Plan, faulty: Stage?) -> (List<Total>, Report) {
  runs =
    parallel.filled_by(workers, worker => sort_calls(plan, worker, worker == 2 and faulty == :sort))
  ranges = parallel.filled_by(workers, worker => {
    merge_runs(plan, runs, worker, worker == 2 and faulty == :merge)
  })

  totals = parallel.filled_by(workers, worker => {
    total_calls(plan, ranges[worker].output, worker, worker == 2 and faulty == :total)
  })

  // Each run is a whole sort, but the workers of the other two stages each saw only a part.
  var merge = Merge.new("merge", plan), grouping = Grouping.new("total", plan)
  for work in ranges { merge.absorb(work.watcher) }
  for work in totals { grouping.absorb(work.watcher) }
  reports = runs.map(work => work.watcher.report()) + [merge.report(), grouping.report()]
  (totals.flat_map(work => work.output), Report.first_failure(reports))
}

fn main() -> u8 {
  var faulty: Stage? = none
  for argument in Env.args() {
    faulty = Stage.from_name(argument.utf8_lossy()) else {
      Log.line("usage: demo [sort | merge | total]")
      return 2
    }
  }

  (totals, report) = run_job(Plan.new(1e-9, Random.bytes(8).load_le64(0)), faulty)
  Console.print("The check says: {report}")
  if report is not :passed { return 1 }
  if totals.max_by(total => total.sum) is some(top) {
    Console.print("Of {totals.size} callers, number {top.key} spent the most: {top.sum} cents")
  }

  0
}
