import batchcheck { Collector, Grouping, Merge, Plan, Record, Report, Sort, Total }
import cores
import ./helpers { collected, merger, plan, records_of, sorter }

// A grouping "total" has these two workers. The second's total should be 150.
fn first_worker(stage: Str = "total", seed: u64 = 1) -> Grouping {
  var grouping = Grouping.new(stage, plan(seed))
  grouping.enter(records_of([(7, 120), (3, 45)]))
  grouping.leave_sorted(0, [Total { key: 3, sum: 45 }])
  grouping
}

fn second_worker(sum: i128) -> Grouping {
  var grouping = Grouping.new("total", plan())
  grouping.enter(records_of([(7, 30)]))
  grouping.leave_sorted(1, [Total { key: 7, sum }])
  grouping
}

fn total_report(sum: i128, is_reversed: Bool = false) -> Report {
  var receipts = [first_worker().receipt(0, 2), second_worker(sum).receipt(1, 2)]
  if is_reversed { receipts.reverse() }
  collected(:grouping, 2, receipts).report()
}

// A worker of a sort sees one record enter and leave.
fn sort_receipt(worker: Int, workers: Int, key: Int, position: Size) -> List<u8> {
  sorter([key], [(position, [key])]).receipt(worker, workers)
}

test "a grouping is judged from its receipts, in either order" {
  is_reversed = each(false, true)
  expect total_report(150, is_reversed) == :passed
  expect "{total_report(151, is_reversed)}"
    == `stage "total" failed: what left doesn't match what entered`
}

test "a stage is incomplete until every worker's receipt is in" {
  var collector = Collector.new(:sort, "sort", plan(), 4)
  for worker in [3, 0] { collector.collect(sort_receipt(worker, 4, worker, worker)) }
  expect collector.missing() == [1, 2]
  report = collector.report()
  expect "{report}" == `stage "sort" is incomplete: no receipt from worker 1`
  expect Report.first_failure([:passed, report, total_report(151)]) == report

  for worker in [2, 1] { collector.collect(sort_receipt(worker, 4, worker, worker)) }
  expect collector.missing() == [] and collector.report() == :passed
}

test "a missing worker is reported whatever else looks wrong" {
  receipts = [sort_receipt(0, 3, 5, 0), sort_receipt(1, 3, 4, 0)]
  expect collected(:sort, 3, receipts).report() == :incomplete("sort", 2)
}

test "disorder between two workers is caught" {
  (position, fault) =
    each((10, "the record at position 10 is out of order"), (0, "position 0 was used twice"))
  receipts = [sort_receipt(0, 2, 5, 0), sort_receipt(1, 2, 4, position)]
  expect "{collected(:sort, 2, receipts).report()}" == "stage \"sort\" failed: {fault}"
}

test "a run that's unsorted between two workers is blamed" {
  var collector = Collector.new(:merge, "merge", plan(), 2)
  for worker, key in [9, 2] {
    var merge = Merge.new("merge", plan())
    merge.enter(6, worker, records_of([(key, 1)]))
    merge.leave(worker, records_of([(key, 1)]))
    collector.collect(merge.receipt(worker, 2))
  }

  expect "{collector.report()}"
    == `stage "merge" got bad input: in run 6, the record at position 1 is out of order`
}

test "a retried worker counts once, and a worker's first receipt stands" {
  threads = cores.map(records_of([(3, 45), (7, 120)]), record => {
    var thread = Grouping.new("total", plan())
    thread.enter([record])
    thread
  })

  var retried = copy threads[0]
  retried.absorb(threads[1])
  retried.leave_sorted(0, [Total { key: 3, sum: 45 }])
  copies = [first_worker().receipt(0, 2), retried.receipt(0, 2)]
  expect copies[0] == copies[1]

  var collector = collected(:grouping, 2, copies)
  collector.collect(second_worker(150).receipt(1, 2))
  expect collector.report() == :passed
  expect collector.collect(second_worker(151).receipt(1, 2)) fails :conflicting(1)
  expect collector.report() == :passed
}

test "a receipt that's damaged or is for something else is refused, and changes nothing" {
  var collector = Collector.new(:grouping, "total", plan(), 2)
  real = first_worker().receipt(0, 2)
  expect collector.collect(real + [0]) fails :damaged
  for at in 0..real.size {
    expect collector.collect(real[..at]) fails :damaged
    for bit in 0..8 {
      var changed = copy real
      changed[at] ^= u8(1) << bit
      expect collector.collect(changed) fails :damaged
    }
  }

  expect collector.collect(Sort.new("total", plan()).receipt(0, 2)) fails :other_kind
  expect collector.collect(first_worker("totals").receipt(0, 2)) fails :other_stage
  expect collector.collect(first_worker(seed: 2).receipt(0, 2)) fails :other_plan
  expect collector.collect(Grouping.new("total", Plan.new(1e-3, 1)).receipt(0, 2)) fails :other_plan
  expect collector.collect(first_worker().receipt(0, 3)) fails :other_worker_count
  expect collector.missing() == [0, 1]
  for receipt in [real, second_worker(150).receipt(1, 2)] { collector.collect(receipt) }
  expect collector.report() == :passed
}

test "of several reasons to refuse, the first is given" {
  var collector = collected(:grouping, 2, [first_worker().receipt(0, 2)])
  expect collector.collect(Sort.new("x", plan(2)).receipt(0, 3)) fails :other_kind
  expect collector.collect(Grouping.new("x", plan(2)).receipt(0, 3)) fails :other_stage
  expect collector.collect(Grouping.new("total", plan(2)).receipt(0, 3)) fails :other_plan
  expect collector.collect(Grouping.new("total", plan()).receipt(0, 3)) fails :other_worker_count
  expect collector.collect(Grouping.new("total", plan()).receipt(0, 2)) fails :conflicting(0)
}

test "two plans are the same if their seeds and configurations are, whatever was asked for" {
  receipt = sorter([], []).receipt(0, 1)
  var same = Collector.new(:sort, "sort", Plan.new(3.42e-10, plan().seed), 1)
  same.collect(receipt)
  expect same.report() == :passed and same.suspects() == []

  var stricter = Collector.new(:sort, "sort", Plan.new(3.41e-10, plan().seed), 1)
  expect stricter.collect(receipt) fails :other_plan
  expect "{stricter.report()}" == `stage "sort" is incomplete: no receipt from worker 0`
}

test "a job's first failure may be bad input, though a later stage failed" {
  (sort, merge) = (sorter([9, 2], [(0, [2, 9])]), merger([(3, 0, [9, 2])], [(0, [9, 2])]))
  var grouping = Grouping.new("total", plan())
  grouping.enter(records_of([(1, 40)]))
  reports = [sort.report(), merge.report(), grouping.report()]
  expect reports[2] == :failed("total", :sums_differ)
  expect "{Report.first_failure(reports)}"
    == `stage "merge" got bad input: in run 3, the record at position 1 is out of order`
  expect reports == [
    collected(:sort, 1, [sort.receipt(0, 1)]).report(),
    collected(:merge, 1, [merge.receipt(0, 1)]).report(),
    collected(:grouping, 1, [grouping.receipt(0, 1)]).report(),
  ]
}

test "a sort and a merge are different kinds" {
  var sort = Collector.new(:sort, "a", plan(), 1), merge = Collector.new(:merge, "a", plan(), 1)
  expect sort.collect(Merge.new("a", plan()).receipt(0, 1)) fails :other_kind
  expect merge.collect(Sort.new("a", plan()).receipt(0, 1)) fails :other_kind
}

test "a collector is only for 1 to a million workers" {
  expect Collector.new(:sort, "a", plan(), each(0, -1, 1_000_001)) fails :bad_count
  expect Collector.new(:sort, "a", plan(), 1_000_000).report() == :incomplete("a", 0)
}

test "a record that's lost between two stages is caught, if its sender is a worker of the second" {
  sent = records_of([(3, 45), (7, 120)])
  arrived = sent[..each(1, 2)]
  var sender = Sort.new("sort", plan()), receiver = Sort.new("sort", plan())
  sender.enter(sent)
  receiver.leave(0, arrived)
  receipts = [sender.receipt(0, 2), receiver.receipt(1, 2)]
  expect collected(:sort, 2, receipts).report()
    == if arrived == sent { :passed } else { :failed("sort", :counts_differ(2, 1)) }
}

test "a share that nobody shows passes, unless its sender shows it entering" {
  calls = records_of([(3, 45), (4, 10)])
  var receiver = Grouping.new("total", plan()), sender = Grouping.new("total", plan())
  receiver.leave([Total { key: 3, sum: 45 }])
  sender.enter(calls)

  var worker = copy receiver
  worker.enter(calls[..1])
  expect collected(:grouping, 2, [worker.receipt(0, 2), worker.receipt(1, 2)]).report() == :passed

  receipts = [receiver.receipt(0, 3), receiver.receipt(1, 3), sender.receipt(2, 3)]
  expect "{collected(:grouping, 3, receipts).report()}"
    == `stage "total" failed: what left doesn't match what entered`
}

test "so does a run that a merge skips some or all of" {
  run = records_of([(3, 45), (4, 10)])
  (size, is_shown_by_sender) = (each(0, 1), each(false, true))
  var merge = Merge.new("merge", plan()), sender = Merge.new("merge", plan())
  if is_shown_by_sender { sender.enter(0, 0, run) } else { merge.enter(0, 0, run[..size]) }
  merge.leave(0, run[..size])
  receipts = [sender.receipt(0, 2), merge.receipt(1, 2)]
  expect collected(:merge, 2, receipts).report()
    == if is_shown_by_sender { :failed("merge", :counts_differ(2, size)) } else { :passed }
}
