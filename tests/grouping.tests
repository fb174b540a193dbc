import batchcheck { Grouping, Mismatch, Plan, Record, Report, Total }
import ./batches { judged }
import ./helpers { plan, records_of, strict_plan, totals_of }

fn report_on(records: [Record], totals: [Total], seed: u64 = 1) -> Report {
  var grouping = Grouping.new("total", strict_plan(seed))
  grouping.enter(records)
  grouping.leave(totals)
  grouping.report()
}

const caught = Report.failed("total", :sums_differ)

test "a correct grouping passes" (records: List<Record>, seed: u64) {
  expect report_on(records, totals_of(records), seed) == :passed
}

test "a total with any one bit flipped is caught" {
  records = records_of([(1, 40), (2, 7), (1, -15)])
  var totals = totals_of(records)
  totals[0].sum ^= i128(1) <<% each(0..128)
  expect report_on(records, totals) == caught
}

test "a record that's lost or counted twice is caught" (records: List<Record>, extra: Record) {
  if extra.value == 0 { return }
  expect report_on(records + [extra], totals_of(records)) == caught
  expect report_on(records + [extra], totals_of(records + [extra, extra])) == caught
}

test "a charge on the wrong key is caught, though the grand total is right" {
  misbilled = totals_of(records_of([(1, 40), (2, 7), (2, 5)]))
  expect report_on(records_of([(1, 40), (2, 7), (1, 5)]), misbilled) == caught
}

test "totals beyond 64 bits pass, and a worker whose own total wrapped is caught" {
  value = each(Int.max_value(), Int.min_value())
  records = List.filled(each(3, 1000), Record { key: 9, value })
  sum = i128(value) * records.size
  expect report_on(records, [Total { key: 9, sum }]) == :passed
  expect report_on(records, [Total { key: 9, sum: Int.wrap(sum) }]) == caught
}

test "a key whose total is 0 is the same as an absent one" {
  expect report_on(records_of([(1, 5), (1, -5)]), [Total { key: 2, sum: 0 }]) == :passed
}

test "a watcher of another stage or plan is refused, and changes nothing" {
  (stage, other_plan, mismatch) = each<(Str, Plan, Mismatch)>(
    ("other", strict_plan(), :other_stage),
    ("total", strict_plan(2), :other_plan),
    ("total", Plan.new(0.5, 1), :other_plan),
  )

  var grouping = Grouping.new("total", strict_plan()), stranger = Grouping.new(stage, other_plan)
  stranger.enter(records_of([(1, 1)]))
  expect grouping.absorb(stranger) fails mismatch
  expect grouping.report() == :passed
}

test "a key that's split over two totals is caught only in a sorted output" {
  records = records_of([(1, 40), (1, 5)])
  halves = [Total { key: 1, sum: 40 }, Total { key: 1, sum: 5 }]
  expect report_on(records, halves) == :passed

  var grouping = Grouping.new("total", strict_plan()), other = Grouping.new("total", strict_plan())
  cut = each(0..=2)
  grouping.enter(records)
  grouping.leave_sorted(cut, halves[cut..])
  other.leave_sorted(0, halves[..cut])
  grouping.absorb(other)
  expect "{grouping.report()}"
    == `stage "total" failed: the key at position 1 is repeated or out of order`
}

test "so a key may be split between `leave_sorted` and `leave`, if the parts add up" {
  (sum, report, suspects) = each<(i128, Text, List<Int>)>(
    (5, "passed", []),
    (6, `stage "total" failed: what left doesn't match what entered`, [0]),
  )

  var grouping = Grouping.new("total", plan())
  grouping.enter(records_of([(1, 40), (1, 5)]))
  grouping.leave_sorted(0, [Total { key: 1, sum: 40 }])
  grouping.leave([Total { key: 1, sum }])
  expect judged(:grouping, [:grouping(grouping)]) == (report, suspects)
}

test "a sorted output's totals are checked too" {
  (sum, expected) = each((45, Report.passed), (44, caught))
  var grouping = Grouping.new("total", strict_plan())
  grouping.enter(records_of([(2, 7), (1, 40), (1, 5)]))
  grouping.leave_sorted(0, [Total { key: 1, sum }, Total { key: 2, sum: 7 }])
  expect grouping.report() == expected
}

test "wrong totals are named before their disorder" {
  var grouping = Grouping.new("total", strict_plan())
  grouping.enter(records_of([(1, 40), (2, 7)]))
  grouping.leave_sorted(0, [Total { key: 2, sum: 7 }, Total { key: 1, sum: 41 }])
  expect grouping.report() == caught
}
