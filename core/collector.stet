import ./plan { Plan }
import ./receipt { Kind, Receipt }
import ./refusal { Refusal }
import ./report { Report }
import ./summary { Summary }
import ./workers { WorkerCount, WorkerError }

// Judges one stage from its workers' receipts.
pub type Collector {
  workers: WorkerCount,
  // What those that have arrived add up to.
  summary: Summary,
  // Each worker's is kept whole, so that no other receipt can be taken for a copy of it.
  receipts: Map<Int, List<u8>> = Map(),
  // This is `workers` once none is missing. It saves a search each time that a report is asked for.
  lowest_missing: Size = 0,
}

pub fn Collector.new(kind: Kind, stage: Str, plan: Plan, workers: Int) -> Collector
    fails WorkerError {
  Collector {
    workers: WorkerCount.of(workers) else fail :bad_count,
    summary: Summary.new(kind, stage, plan),
  }
}

// Takes the bytes that a watcher's `receipt` returned. They may come in any order, and a receipt
// that it already has is accepted and counts once.
pub fn Collector.collect(edit self, written: [u8]) fails Refusal {
  receipt = Receipt.read(written)
  theirs = Summary.from_receipt(receipt) else fail :damaged
  if theirs.kind != @summary.kind { fail :other_kind }
  if theirs.ledger.stage != @summary.ledger.stage { fail :other_stage }
  if theirs.ledger.plan != @summary.ledger.plan { fail :other_plan }
  if receipt.workers != @workers { fail :other_worker_count }
  if @receipts.get(receipt.worker) is some(first) {
    if first != written { fail :conflicting(receipt.worker) }
    return
  }

  @summary.absorb(theirs) catch _ { panic("the stage and the plan were just compared") }
  @receipts[receipt.worker] = written
  while @lowest_missing < @workers and @receipts.has(@lowest_missing) {
    decreases @workers - @lowest_missing

    @lowest_missing += 1
  }
}

// The workers that have no receipt here yet, lowest first.
pub fn Collector.missing(self) -> List<Int> {
  var missing = List<Int>()
  for worker in @lowest_missing..@workers {
    if not @receipts.has(worker) { missing.push(worker) }
  }

  missing
}

// Judges the stage, unless a worker is missing. It may be asked at any time.
pub fn Collector.report(self) -> Report {
  if @lowest_missing < @workers { return :incomplete(@summary.ledger.stage, @lowest_missing) }
  @summary.report()
}
