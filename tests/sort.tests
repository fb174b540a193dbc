import batchcheck { Fault, Record, Report, Sort }
import ./batches { judged }
import ./helpers { records_of, sorted_by_key, sorter, strict_plan }

fn report_on(input: [Record], output: [Record], seed: u64 = 1) -> Report {
  var sort = Sort.new("sort", strict_plan(seed))
  sort.enter(input)
  sort.leave(0, output)
  sort.report()
}

test "a correct sort passes, whichever way it breaks ties" (records: List<Record>, seed: u64) {
  expect report_on(records, sorted_by_key(records), seed) == :passed
  expect report_on(records, sorted_by_key(records.reversed()), seed) == :passed
}

test "a sorted output with the wrong records is caught" {
  output = each<List<(Int, Int)>>(
    [(1, 10), (2, 20), (3, 31)],  // A value has changed.
    [(1, 10), (2, 20), (4, 30)],  // A key has changed.
    [(1, 20), (2, 10), (3, 30)],  // Two values have changed places.
    [(1, 10), (1, 10), (3, 30)],  // One record has overwritten another.
  )

  report = report_on(records_of([(3, 30), (1, 10), (2, 20)]), records_of(output))
  expect report == :failed("sort", :sums_differ)
}

test "a lost record is caught, even one of zeros" {
  report = report_on(records_of([(0, 0), (1, 1)]), records_of([(1, 1)]))
  expect "{report}" == `stage "sort" failed: 2 records entered, but 1 left`
}

test "two swapped neighbors are caught, inside a batch or across two" {
  input = List.filled_by(100, key => Record { key, value: 0 })
  at = each(1..100)
  var output = copy input, sort = Sort.new("sort", strict_plan())
  output.swap(at - 1, at)
  sort.enter(input)
  sort.leave(70, output[70..])
  sort.leave(0, output[..70])
  expect "{sort.report()}" == "stage \"sort\" failed: the record at position {at} is out of order"
}

test "workers may start far apart, but may not write over each other" {
  (position, expected) =
    each((1 << 40, "passed"), (1, `stage "sort" failed: position 1 was used twice`))
  records = records_of([(1, 0), (2, 0), (3, 0)])
  var sort = Sort.new("sort", strict_plan())
  sort.enter(records)
  sort.leave(0, records[..2])
  sort.leave(position, records[2..])
  expect "{sort.report()}" == expected
}

test "two swapped neighbors are caught anywhere in a batch that's read in several streams" {
  input = List.filled_by(600, key => Record { key, value: 0 })
  at = 64 * each(1..=9) + each(-1, 0, 1)
  var output = copy input
  output.swap(at - 1, at)
  expect report_on(input, output) == :failed("sort", :out_of_order(at))
}

test "of several faults, the count is named first, then the sums, a reused position, and the order" {
  (output, position, fault) = each<(List<(Int, Int)>, Size, Fault)>(
    ([(2, 0), (1, 9), (3, 0), (4, 0)], 1, :counts_differ(3, 4)),
    ([(2, 0), (1, 9), (3, 0)], 1, :sums_differ),
    ([(2, 0), (1, 0), (3, 0)], 1, :position_reused(1)),
    ([(2, 0), (1, 0), (3, 0)], 2, :out_of_order(1)),
  )

  records = records_of(output)
  var sort = Sort.new("sort", strict_plan())
  sort.enter(records_of([(1, 0), (2, 0), (3, 0)]))
  sort.leave(0, records[..2])
  sort.leave(position, records[2..])
  expect sort.report() == :failed("sort", fault)
}

test "a falling order is checked by flipping each key's bits" {
  (low, high) = (Int.min_value(), Int.max_value())
  (leaving, report) = each(
    ([high, 0, low], "passed"),
    ([low, 0, high], `stage "sort" failed: the record at position 1 is out of order`),
  )

  sort = sorter([0, low, high].map(key => ~key), [(0, leaving.map(key => ~key))])
  expect judged(:sort, [:sort(sort)]).0 == report
}
