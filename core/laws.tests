import ./records { Record }

test "the law about receipts has a stage that passes, and one that doesn't" {
  (plan, last_key) = (Plan.new(1e-9, 1), each(4, 6))
  watchers = List.filled_by(2, worker => {
    var sort = Sort.new("sort", plan)
    records = [Record { key: [5, last_key][worker], value: 1 }]
    sort.enter(records)
    sort.leave(worker, records)
    Watcher.sort(sort)
  })

  report: Report = if last_key == 6 { :passed } else { :failed("sort", :out_of_order(1)) }
  expect receipts_pass_if_their_watchers_would(:sort, "sort", plan, watchers, [1, 1, 0])
    == (report, report)
}

test "the law about suspects has a stage with one" {
  plan = Plan.new(1e-9, 1)
  watchers = List.filled_by(2, worker => {
    var sort = Sort.new("sort", plan)
    sort.enter([Record { key: worker, value: 0 }])
    sort.leave(worker, [Record { key: worker, value: worker }])
    Watcher.sort(sort)
  })

  (report, suspects) = the_right_workers_are_suspected(:sort, "sort", plan, watchers, [1, 1, 0])
  expect report == :failed("sort", :sums_differ) and suspects == [1]
}
