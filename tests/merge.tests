import batchcheck { Merge, Record, Report }
import ./helpers { sorted_by_key, strict_plan, with_keys }

fn report_on(runs: [List<Record>], output: [Record], seed: u64 = 1) -> Report {
  var merge = Merge.new("merge", strict_plan(seed))
  for number, run in reverse runs { merge.enter(number, 0, run) }
  merge.leave(0, output)
  merge.report()
}

test "a correct merge passes" (runs: List<List<Record>>, seed: u64) {
  expect report_on(runs.map(run => sorted_by_key(run)), sorted_by_key(runs.flatten()), seed)
    == :passed
}

test "a faulty merge of sorted runs is caught" {
  value = each(0, 1)
  runs = [with_keys([1, 3], value), with_keys([2, 4], value)]
  expect report_on(runs, with_keys([1, 3, 2, 4], value)) == :failed("merge", :out_of_order(2))
  expect report_on(runs, with_keys([1, 2, 3], value)) == :failed("merge", :counts_differ(4, 3))
  expect report_on(runs, with_keys([1, 2, 3, 3], value)) == :failed("merge", :sums_differ)
}

test "a correct merge isn't accused of the disorder of its runs" {
  runs = [with_keys([1]), with_keys([3, 2]), with_keys([5, 4])]
  report = report_on(runs, with_keys([1, 3, 2, 5, 4]))
  expect report == :bad_input("merge", 1, :out_of_order(1))
  expect "{report}"
    == `stage "merge" got bad input: in run 1, the record at position 1 is out of order`
}

test "an unsorted run doesn't excuse a changed record" {
  expect report_on([with_keys([3, 2])], with_keys([3, 1])) == :failed("merge", :sums_differ)
}

test "an unsorted run doesn't excuse a position that's used twice" {
  var merge = Merge.new("merge", strict_plan())
  merge.enter(0, 0, with_keys([2, 1]))
  merge.leave(0, with_keys([2]))
  merge.leave(0, with_keys([1]))
  expect merge.report() == :failed("merge", :position_reused(0))
}

test "a run that uses a position twice fails the merge, even if the records differ" {
  var merge = Merge.new("merge", strict_plan())
  merge.enter(0, 0, with_keys([1, 2]))
  merge.enter(0, 0, with_keys([3]))
  merge.leave(0, with_keys([3, 1, 2]))
  expect merge.report() == :failed("merge", :entered_twice(0, 0))
}

test "a right answer passes even if a run was unsorted" {
  expect report_on([with_keys([3, 2])], with_keys([2, 3])) == :passed
}
