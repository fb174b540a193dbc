import ./grouping { Grouping }
import ./merge { Merge }
import ./records { Record, Total }
import ./sort { Sort }

fn through_bytes(written: [u8]) -> Summary {
  Summary.from_receipt(Receipt.read(written)) else panic("a real receipt was refused")
}

test "a summary that's read from a receipt reports what its watcher does" (
  input: List<Record>,
  order: List<Int>,
  is_faithful: Bool,
  position: Size,
  seed: u64,
) {
  plan = Plan.new(1e-9, seed)
  output = if is_faithful { input } else { order.map(key => Record { key, value: 0 }) }
  var grouping = Grouping.new("a", plan), sort = Sort.new("a", plan), merge = Merge.new("a", plan)
  grouping.enter(input)
  grouping.leave_sorted(position, output.map(record => Total {
    key: record.key,
    sum: record.value,
  }))

  sort.enter(input)
  sort.leave(position, output)
  merge.enter(-3, position, input)
  merge.leave(position, output)

  expect through_bytes(grouping.receipt(0, 1)).report() == grouping.report()
  expect through_bytes(sort.receipt(0, 1)).report() == sort.report()
  expect through_bytes(merge.receipt(0, 1)).report() == merge.report()
}

type Nonsense =
  | worker_too_high
  | runs_in_a_sort
  | count_in_a_grouping
  | negative_count
  | count_that_could_overflow
  | layer_missing
  | layer_too_many
  | layers_of_another_plan
  | sum_at_its_modulus
  | empty_span
  | falling_span_in_a_run
  | run_listed_twice

test "a receipt that makes no sense has no summary" {
  var merge = Merge.new("merge", Plan.new(1e-9, 1))
  merge.enter(6, 0, [Record { key: 9, value: 1 }])
  merge.leave(0, [Record { key: 9, value: 1 }])
  var receipt = Receipt.read(merge.receipt(1, 2))
  expect Summary.from_receipt(receipt) is not none

  edit side = if each(false, true) { receipt.entered } else { receipt.left }
  match each(Nonsense.all) {
    :negative_count => side.count = -1
    :count_that_could_overflow => side.count = i128.max_value() / 2 + 1
    :layer_missing => side.buckets.truncate(3)
    :layer_too_many => side.buckets.push([0; 4])
    :sum_at_its_modulus =>
      side.buckets[3][3] = u64(merge.summary().ledger.left.layers[3].modulus(3)) << 48
    :worker_too_high => receipt.worker = 2
    :runs_in_a_sort => receipt.kind = :sort
    :count_in_a_grouping => receipt = Receipt { ..receipt, kind: :grouping, shares: [] }
    :layers_of_another_plan => receipt.configuration = :bytes256
    :empty_span => receipt.output.spans[0].end = 0
    :falling_span_in_a_run => receipt.shares[0].outline.spans[0].last_key = 8
    :run_listed_twice => receipt.shares.push(receipt.shares[0])
  }

  expect Summary.from_receipt(Receipt.read(receipt.write())) is none
}
