test "a plan has the smallest configuration that will do" {
  expect Plan.new(1e-9, 7).configuration == :bytes128
}

test "a miss probability that can't be met is refused" {
  expect Plan.new(each(0.0, 1e-20), 7) fails :too_strict
}

test "a number that isn't a probability is refused" {
  expect Plan.new(each(-0.1, 1.5, F64.infinity(), 0.0 / 0.0), 7) fails :not_a_probability
}

test "the report names the first stage that fails" {
  first = Report.first_failure([:passed, :failed("b", :sums_differ), :failed("a", :sums_differ)])
  expect "{first}" == `stage "b" failed: what left doesn't match what entered`
  expect "{Report.first_failure([:passed, :passed])}" == "passed"
  expect Report.first_failure([]) == :passed
}

test "refusals and faults explain themselves" {
  expect "{PlanError.too_strict}" == "the lowest miss probability is 1.17e-19"
  expect "{PlanError.not_a_probability}" == "the miss probability isn't a number from 0 to 1"
  expect "{Mismatch.other_stage}" == "the watchers belong to different stages"
  expect "{Mismatch.other_plan}" == "the watchers have different plans"
  expect "{WorkerError.bad_count}" == "a stage has from 1 to 1,000,000 workers"
  expect "{WorkerError.no_such_worker}"
    == "a worker's number is from 0 to one less than the number of workers"
  expect "{Fault.counts_differ(1, 0)}" == "1 record entered, but 0 left"
}

test "a collector's refusals explain themselves" {
  expect "{Refusal.damaged}" == "the receipt is damaged, or isn't a receipt"
  expect "{Refusal.other_version}" == "the receipt is from another version of batchcheck"
  expect "{Refusal.other_kind}" == "the receipt is for another kind of stage"
  expect "{Refusal.other_stage}" == "the receipt is for a stage with another name"
  expect "{Refusal.other_plan}" == "the receipt is for another plan"
  expect "{Refusal.other_worker_count}" == "the receipt is for another number of workers"
  expect "{Refusal.conflicting(3)}" == "worker 3 has already handed in a different receipt"
}
