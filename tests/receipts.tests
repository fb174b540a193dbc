// What a watcher writes: who may, how much, and that it's always the same.
import batchcheck { Grouping, Kind, Merge, Plan, Record, Sort }
import random
import ./batches { Batch, watch, watch_on_threads }
import ./helpers { records_of }

test "a receipt is only for one of 1 to a million workers" {
  plan = Plan.new(1e-9, 1)
  (grouping, sort, merge) = (Grouping.new("a", plan), Sort.new("a", plan), Merge.new("a", plan))
  for (worker, workers) in [(0, 1), (1, 2), (999_999, 1_000_000)] {
    expect grouping.receipt(worker, workers) succeeds
    expect sort.receipt(worker, workers) succeeds
    expect merge.receipt(worker, workers) succeeds
  }

  for worker in [2, -1, Int.max_value(), Int.min_value()] {
    expect grouping.receipt(worker, 2) fails :no_such_worker
    expect sort.receipt(worker, 2) fails :no_such_worker
    expect merge.receipt(worker, 2) fails :no_such_worker
  }

  for workers in [0, -1, 1_000_001, Int.max_value()] {
    expect grouping.receipt(0, workers) fails :bad_count
    expect sort.receipt(0, workers) fails :bad_count
    expect merge.receipt(0, workers) fails :bad_count
  }
}

test "a watcher goes on as before once it has written a receipt" {
  var sort = Sort.new("sort", Plan.new(1e-9, 1))
  sort.enter(records_of([(7, 120), (3, 45)]))
  early = sort.receipt(0, 1)
  expect sort.receipt(0, 1) == early
  sort.leave(0, records_of([(3, 45), (7, 120)]))
  expect sort.report() == :passed and sort.receipt(0, 1) != early
}

// Stretches of four streams, some with gaps between them, in which a few keys may fall.
fn any_stretches(edit rng: random.Rng) -> List<Batch> {
  var stretches = List<Batch>(), position = 0
  fall_chance = [0.0, 0.01][rng.below(2)]
  for _ in 0..rng.below(12) {
    records = List.filled_by(rng.below([4, 400][rng.below(2)]), at => {
      key = position + at - if rng.chance(fall_chance) { 500 } else { 0 }
      Record { key, value: Int.wrap(rng.next()) >> [0, 50][at % 2] }
    })

    stretches.push(Batch { stream: rng.below(4), position, records })
    position += records.size + rng.below(2)
  }

  stretches
}

// Some of these totals need more than 64 bits.
fn wide_sum(record: Record) -> i128 { i128(record.value) * 9 }

test "a retried worker writes the same bytes, however its records were split" (seed: u64) {
  var rng = random.new(seed)
  plan = Plan.new(F64(0.1).powi(rng.below(19)), seed)
  stretches = any_stretches(edit rng)
  for kind in Kind.all {
    expect watch_on_threads(kind, plan, stretches, edit rng, wide_sum).receipt(0, 1)
      == watch(kind, plan, stretches, wide_sum).receipt(0, 1)
  }
}

// Every number here is about as long as it can be, and the output and each run have both faults.
test "a receipt takes at most 512 bytes, its name, 100 for a run and 40 for a gap" {
  (name, runs, gaps) = ("n".repeat(each(0, 70_000)), each(0, 1, 300), each(0, 1, 300))
  var merge = Merge.new(name, Plan.new(1e-9, u64.max_value()))
  falling = records_of([(Int.max_value(), 1), (Int.min_value(), 1)])
  for _ in 0..2 {
    for gap in 0..=gaps { merge.leave((1 << 56) - 3 * gap, falling) }

    for run in 0..runs { merge.enter(Int.min_value() + run, 1 << 56, falling) }
  }

  for _ in 0..90 { merge.absorb(copy merge) }
  expect merge.receipt(999_999, 1_000_000).size <= 512 + name.size + 100 * runs + 40 * gaps
}

test "batches that leave no gaps add nothing to a receipt's limit" {
  var rng = random.new(1), merge = Merge.new("", Plan.new(1e-9, 1))
  var positions = List.filled_by(3000, at => at)
  rng.shuffle(edit positions)
  for position in positions {
    merge.enter(0, position, records_of([(position, 1)]))
    merge.leave(position, records_of([(position, 1)]))
  }

  expect merge.receipt(0, 1).size <= 512 + 100
}
