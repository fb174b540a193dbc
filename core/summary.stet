// All that a watcher of any kind has seen, without its working space. It's what a receipt carries.
import ./ledger { Ledger }
import ./order { Order }
import ./receipt { Kind, Receipt, Side }
import ./runs { Runs }
import ./workers { Worker, WorkerCount, WorkerError }

// Only a merge has runs, and a grouping doesn't count its records.
pub data Summary {
  kind: Kind,
  ledger: Ledger,
  entered: i128 = 0,
  left: i128 = 0,
  output: Order,
  runs: Runs = Runs.new(),
}

pub fn Summary.receipt(self, worker: Int, workers: Int) -> Receipt fails WorkerError {
  if WorkerCount.of(workers) is none { fail :bad_count }
  if not (0 <= worker < workers) { fail :no_such_worker }
  Receipt {
    kind: @kind,
    stage: @ledger.stage,
    configuration: @ledger.plan.configuration,
    seed: @ledger.plan.seed,
    worker,
    workers,
    entered: Side { count: @entered, buckets: @ledger.entered.buckets() },
    left: Side { count: @left, buckets: @ledger.left.buckets() },
    output: @output.outline(),
    runs: @runs.outlines(),
  }
}
