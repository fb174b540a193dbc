import ./plan { Plan }
import ./receipt { Kind, Receipt }
import ./refusal { Refusal }
import ./report { Report }
import ./summary { Summary, max_count }
import ./workers { WorkerCount, WorkerError }

// Judges one stage from its workers' receipts.
pub type Collector {
  internal readonly workers: WorkerCount,
  // What those that have arrived add up to.
  summary: Summary,
  // Each worker's is kept whole, so that no other receipt can be taken for a copy of it.
  receipts: Map<Int, List<u8>> = Map(),
  // This is `workers` once none is missing. It saves a search each time that a report is asked for.
  lowest_missing: Size = 0,
}
  claim every worker, _ in @receipts { 0 <= worker < @workers }
  claim @lowest_missing <= @workers and not @receipts.has(@lowest_missing)
  claim every worker in 0..@lowest_missing { @receipts.has(worker) }
  // So no receipts can overflow the counts.
  claim @summary.has_counts_within(@receipts.size * max_count(@workers))

// Whether this worker's receipt is in.
internal spec fn Collector.has(self, worker: Int) -> Bool { @receipts.has(worker) }

pub fn Collector.new(kind: Kind, stage: Str, plan: Plan, workers: Int) -> Collector
    fails WorkerError {
  claim succeeds == (1 <= workers <= 1_000_000)
  claim if succeeds {
    result.workers == workers and every worker: Int { not result.has(worker) }
  }

  Collector {
    workers: WorkerCount.of(workers) else fail :bad_count,
    summary: Summary.new(kind, stage, plan),
  }
}

// Takes the bytes that a watcher's `receipt` returned. They may come in any order, and a receipt
// that it already has is accepted and counts once.
pub fn Collector.collect(edit self, written: [u8]) fails Refusal {
  claim if fails { identical(self, old self) }

  receipt = Receipt.read(written)
  theirs = Summary.from_receipt(receipt) else fail :damaged
  if theirs.kind != @summary.kind { fail :other_kind }
  if theirs.ledger.stage != @summary.ledger.stage { fail :other_stage }
  if theirs.ledger.plan != @summary.ledger.plan { fail :other_plan }
  if receipt.workers != @workers { fail :other_worker_count }
  if @receipts.get(receipt.worker) is some(first) {
    if first != written { fail :conflicting(receipt.worker) }
    return
  }

  @add(receipt.worker, written, theirs)
}

fn Collector.add(edit self, worker: Int, written: [u8], theirs: Summary) {
  require 0 <= worker < @workers, not @receipts.has(worker)
  require 0 <= theirs.entered <= max_count(@workers), 0 <= theirs.left <= max_count(@workers)

  @receipts[worker] = written
  proof pigeonhole_in_range(@receipts.keys(), each => each, 0, @workers)
  proof has_room(@receipts.size, @workers)
  @summary.absorb(theirs) catch _ { panic("the stage and the plan were just compared") }
  while @lowest_missing < @workers and @receipts.has(@lowest_missing) {
    decreases @workers - @lowest_missing

    @lowest_missing += 1
  }
}

// The workers that have no receipt here yet, lowest first.
pub fn Collector.missing(self) -> List<Int> {
  claim result == range_list(0, @workers).filter(worker => not @has(worker))

  var missing = List<Int>()
  for worker in @lowest_missing..@workers {
    if not @receipts.has(worker) { missing.push(worker) }
  }

  missing
}

// Judges the stage, unless a worker is missing. It may be asked at any time.
pub fn Collector.report(self) -> Report {
  // A stage never passes while a worker's receipt is missing.
  claim (result is :incomplete(_, _)) == any worker in 0..@workers { not @has(worker) }
  claim if result is :incomplete(stage, lowest) {
    stage == @summary.ledger.stage
      and 0 <= lowest < @workers
      and not @has(lowest)
      and every worker in 0..lowest { @has(worker) }
  }

  if @lowest_missing < @workers { return :incomplete(@summary.ledger.stage, @lowest_missing) }
  @summary.report()
}

proof fn has_room(receipts: Int, workers: WorkerCount) {
  require 1 <= receipts <= workers

  most = max_count(workers)
  claim (receipts - 1) * most + most == receipts * most and receipts * most <= i128.max_value()
}
