import batchcheck { Collector, Grouping, Merge, Sort, Total }
import ./helpers { collected, merger, plan, records_of, sorter }

fn sorted_by(workers: [Sort]) -> Collector {
  receipts = List.filled_by(workers.size, at => workers[at].receipt(at, workers.size))
  collected(:sort, workers.size, receipts)
}

fn merged_by(workers: [Merge]) -> Collector {
  receipts = List.filled_by(workers.size, at => workers[at].receipt(at, workers.size))
  collected(:merge, workers.size, receipts)
}

test "a fault between two workers' outputs names neither" {
  (position, fault) =
    each((1, "the record at position 1 is out of order"), (0, "position 0 was used twice"))
  collector = sorted_by([sorter([5], [(0, [5])]), sorter([4], [(position, [4])])])
  expect "{collector.report()}" == "stage \"sort\" failed: {fault}"
  expect collector.suspects() == []
}

test "a worker that uses a position twice is a suspect" {
  collector = sorted_by([sorter([5], [(0, [5])]), sorter([6, 7], [(1, [6]), (1, [7])])])
  expect "{collector.report()}" == `stage "sort" failed: position 1 was used twice`
  expect collector.suspects() == [1]
}

test "so is one whose keys fall across a gap, even if another worker fills it" {
  collector = sorted_by([sorter([5], [(1, [5])]), sorter([6, 4], [(0, [6]), (2, [4])])])
  expect collector.suspects() == [1]
}

test "equal keys are disorder in a grouping, and not in a sort" {
  var grouping = Grouping.new("total", plan())
  grouping.enter(records_of([(7, 100), (7, 20)]))
  grouping.leave_sorted(0, [Total { key: 7, sum: 100 }, Total { key: 7, sum: 20 }])
  expect collected(:grouping, 2, [grouping.receipt(1, 2)]).suspects() == [1]
  expect sorted_by([sorter([7, 7], [(0, [7, 7])])]).suspects() == []
}

test "an unsorted run excuses disorder in a merge" {
  collector =
    merged_by([merger([(6, 0, [9, 2])], [(0, [9, 2])]), merger([(7, 0, [10])], [(2, [10])])])
  expect "{collector.report()}"
    == `stage "merge" got bad input: in run 6, the record at position 1 is out of order`
  expect collector.suspects() == []
}

test "disorder in a merge waits for the last receipt, which may show an unsorted run" {
  last_key = each(1, 10)
  first = merger([(6, 0, [2, 9])], [(0, [9, 2])])
  var collector = collected(:merge, 2, [first.receipt(0, 2)])
  expect collector.suspects() == []

  collector.collect(merger([(6, 2, [last_key])], [(2, [last_key])]).receipt(1, 2))
  expect collector.suspects().has(0) == (last_key == 10)
  expect (collector.report() is :bad_input(_, 6, _)) == (last_key == 1)
}

test "an unsorted run doesn't excuse a position that's used twice" {
  merge = merger([(6, 0, [9, 2, 3])], [(0, [9, 2]), (1, [3])])
  expect merged_by([merge]).suspects() == [0]
  expect collected(:merge, 2, [merge.receipt(1, 2)]).suspects() == [1]
}

test "nor does it excuse a changed record" {
  var changer = merger([(7, 0, [10])], [])
  changer.leave(2, records_of([(10, 2)]))
  collector = merged_by([merger([(6, 0, [9, 2])], [(0, [9, 2])]), changer])
  expect "{collector.report()}" == `stage "merge" failed: what left doesn't match what entered`
  expect collector.suspects() == [1]
}

// One of a grouping's three workers, whose total should be 120.
fn total_receipt(worker: Size, sum: i128 = 120) -> List<u8> {
  var grouping = Grouping.new("total", plan())
  grouping.enter(records_of([(worker, 100), (worker, 20)]))
  grouping.leave_sorted(worker, [Total { key: worker, sum }])
  grouping.receipt(worker, 3)
}

fn totaled(middle_sum: i128) -> Collector {
  collected(:grouping, 3, [total_receipt(0), total_receipt(1, middle_sum), total_receipt(2)])
}

test "the worker whose total is a cent out is the only suspect" {
  expect totaled(120).report() == :passed and totaled(120).suspects() == []
  expect "{totaled(121).report()}" == `stage "total" failed: what left doesn't match what entered`
  expect totaled(121).suspects() == [1]
}

test "a refused receipt neither accuses nor clears its worker" {
  (first, second) = each((120, 121), (121, 120))
  var collector = totaled(first)
  expect collector.collect(total_receipt(1, second)) fails :conflicting(1)
  expect collector.suspects() == if first == 120 { [] } else { [1] }
}

// Of a sort's four workers, the first swaps its records and the last loses one.
fn spoiled_receipts(arrivals: [Size]) -> List<List<u8>> {
  workers = [
    sorter([0, 1], [(0, [1, 0])]),
    sorter([2, 3], [(2, [2, 3])]),
    sorter([4, 5], [(4, [4, 5])]),
    sorter([6, 7], [(6, [6])]),
  ]

  arrivals.map(worker => workers[worker].receipt(worker, 4))
}

test "every suspect is listed, whichever fault is reported" {
  collector = collected(:sort, 4, spoiled_receipts([3, 1, 0, 3, 2]))
  expect "{collector.report()}" == `stage "sort" failed: 8 records entered, but 7 left`
  expect collector.suspects() == [0, 3]
}

test "suspects may be asked for while receipts are missing" {
  var collector = Collector.new(:sort, "sort", plan(), 4)
  expect collector.suspects() == []

  for receipt in spoiled_receipts([1, 0]) { collector.collect(receipt) }
  expect "{collector.report()}" == `stage "sort" is incomplete: no receipt from worker 2`
  expect collector.suspects() == [0]

  for receipt in spoiled_receipts([2, 3]) { collector.collect(receipt) }
  expect collector.suspects() == [0, 3]
}

test "a worker with two faults is listed once" {
  expect sorted_by([sorter([1, 2, 3], [(0, [2, 1])])]).suspects() == [0]
}

test "a correct stage whose records move between workers never has a suspect" {
  var collector = Collector.new(:sort, "sort", plan(), 2)
  workers = [sorter([7, 3], []), sorter([], [(0, [3, 7])])]
  for worker in each([0, 1], [1, 0]) {
    collector.collect(workers[worker].receipt(worker, 2))
    expect collector.suspects() == []
  }

  expect collector.report() == :passed
}

test "nor does moving records make a suspect, if the stage's only fault is disorder" {
  collector = sorted_by([sorter([7, 3], []), sorter([], [(0, [7, 3])])])
  expect collector.report() == :failed("sort", :out_of_order(1))
  expect collector.suspects() == [1]
}

test "a record that's lost between workers makes suspects of both" {
  collector = sorted_by([sorter([7, 3], []), sorter([9], [(5, [9])]), sorter([], [(0, [3])])])
  expect collector.report() == :failed("sort", :counts_differ(3, 2))
  expect collector.suspects() == [0, 2]
}
