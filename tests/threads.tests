// A report mustn't depend on how the records were cut into batches, on the order that those
// arrived in, or on which thread saw which.
import batchcheck { Kind, Plan, Record, Report }
import random
import ./batches { Batch, watch_on_threads }
import ./helpers { sorted_by_key, strict_plan, totals_of }

// A grouping's output is given as the records whose totals leave, sorted by key.
fn report_on(
  kind: Kind,
  plan: Plan,
  inputs: [List<Record>],
  take output: List<Record>,
  edit rng: random.Rng,
) -> Report {
  sums = Map.of(totals_of(output), total => (total.key, total.sum))
  if kind is :grouping { output.dedup_by(record => record.key) }
  streams = [output] + inputs
  stretches =
    List.filled_by(streams.size, stream => Batch { stream, position: 0, records: streams[stream] })
  watch_on_threads(kind, plan, stretches, edit rng, record => sums[record.key]).report()
}

// Numbers of every width, so that some keys repeat and some totals pass 64 bits.
fn any_records(edit rng: random.Rng) -> List<Record> {
  key_shift = [0, 56, 62][rng.below(3)]
  value_shift = [0, 31, 60][rng.below(3)]
  List.filled_by(rng.between(100, 400), _ => {
    key = Int.wrap(rng.next()) >> key_shift
    Record { key, value: Int.wrap(rng.next()) >> value_shift }
  })
}

test "a correct stage is never accused, however it's split" (seed: u64) {
  var rng = random.new(seed)
  plan = Plan.new(F64(0.1).powi(rng.below(19)), seed)
  records = any_records(edit rng)
  runs = records.chunks(90).map(chunk => sorted_by_key(chunk))
  sorted = sorted_by_key(records)
  expect report_on(:sort, plan, [records], sorted, edit rng) == :passed
  expect report_on(:merge, plan, runs, sorted, edit rng) == :passed
  expect report_on(:grouping, plan, [records], sorted, edit rng) == :passed
}

test "a changed value is caught, whichever thread saw it" (seed: u64) {
  var rng = random.new(seed)
  plan = strict_plan(seed)
  sorted = sorted_by_key(any_records(edit rng))
  var spoiled = copy sorted
  spoiled[rng.below(spoiled.size)].value ^= 1 <<% rng.below(64)
  expect report_on(:sort, plan, [sorted], spoiled, edit rng) == :failed("sort", :sums_differ)
  expect report_on(:merge, plan, [sorted], spoiled, edit rng) == :failed("merge", :sums_differ)
  expect report_on(:grouping, plan, [sorted], spoiled, edit rng) == :failed("total", :sums_differ)
}

test "a record out of order is found, whichever thread saw it" (seed: u64) {
  var rng = random.new(seed)
  plan = Plan.new(1.0, seed)
  sorted = List.filled_by(200, key => Record { key, value: 0 })
  at = rng.between(1, 199)
  var swapped = copy sorted
  swapped.swap(at - 1, at)
  expect report_on(:sort, plan, [sorted], swapped, edit rng) == :failed("sort", :out_of_order(at))
  expect report_on(:merge, plan, [sorted], swapped, edit rng) == :failed("merge", :out_of_order(at))
  expect report_on(:merge, plan, [swapped], swapped, edit rng)
    == :bad_input("merge", 1, :out_of_order(at))
}
