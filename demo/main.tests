test "the job passes when no worker is faulty" {
  (totals, report) = run_job(Plan.new(1e-9, 1), none)
  expect report == :passed and totals.size == 10_000
}

test "only the stage with the faulty worker is named" {
  stage = each(Stage.all)
  (_, report) = run_job(Plan.new(1e-9, 1), stage)
  expect report == :failed(stage.name, :sums_differ)
}
