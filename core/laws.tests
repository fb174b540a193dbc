import ./records { Record }

test "the law about receipts has a stage that passes, and one that doesn't" {
  (plan, last_key) = (Plan.new(1e-9, 1), each(4, 6))
  watchers = List.filled_by(2, worker => {
    var sort = Sort.new("sort", plan)
    records = [Record { key: [5, last_key][worker], value: 1 }]
    sort.enter(records)
    sort.leave(worker, records)
    Watcher.sort(sort)
  })

  report: Report = if last_key == 6 { :passed } else { :failed("sort", :out_of_order(1)) }
  expect receipts_pass_if_their_watchers_would(:sort, "sort", plan, watchers, [1, 1, 0])
    == (report, report)
}
