// The words of a collector's claims.
part of collector

// Whether this worker's receipt is in.
internal spec fn Collector.has(self, worker: Int) -> Bool { @receipts.has(worker) }

internal spec fn Collector.is_complete(self) -> Bool {
  every worker in 0..@workers { @has(worker) }
}

internal spec fn Collector.receipt_of(self, worker: Int) -> [u8] {
  if @receipts.get(worker) is some(written) { written } else { [] }
}

internal spec fn Collector.seen(self) -> Seen { @summary.seen() }

// What it has noted about one worker's receipt.
internal spec fn Collector.is_unordered(self, worker: Int) -> Bool {
  @disordered.has(worker) or @excusable.has(worker)
}

internal spec fn Collector.is_reusing(self, worker: Int) -> Bool { @reusing.has(worker) }

internal spec fn Collector.is_unbalanced(self, worker: Int) -> Bool { @unbalanced.has(worker) }

// Whether those notes are true of what the worker saw.
internal spec fn Collector.has_noted(self, worker: Int, seen: Seen) -> Bool {
  @is_unordered(worker) != seen.is_ordered()
    and @is_unbalanced(worker) != seen.balances()
    and @is_reusing(worker) == seen.has_run_reuse()
}

// Whether it knows just what it did before about a worker.
internal spec fn Collector.has_left_alone(self, before: Collector, worker: Int) -> Bool {
  @has(worker) == before.has(worker)
    and @receipt_of(worker) == before.receipt_of(worker)
    and @is_unordered(worker) == before.is_unordered(worker)
    and @is_unbalanced(worker) == before.is_unbalanced(worker)
    and @is_reusing(worker) == before.is_reusing(worker)
}

// Why it should refuse the bytes of an intact receipt of this version, if at all.
internal spec fn Collector.objection(self, receipt: Receipt, written: [u8]) -> Refusal? {
  (ours, theirs, worker) = (@seen(), seen_in(receipt), receipt.worker)
  if not makes_sense(receipt) { return :damaged }
  if theirs.kind != ours.kind { return :other_kind }
  if theirs.stage != ours.stage { return :other_stage }
  if theirs.plan != ours.plan { return :other_plan }
  if receipt.workers != @workers { return :other_worker_count }
  if @has(worker) and @receipt_of(worker) != written { return :conflicting(worker) }
  none
}

// Whether it's as it was before, but with one more worker's receipt.
internal spec fn Collector.has_added(
  self,
  before: Collector,
  worker: Int,
  written: [u8],
  seen: Seen,
) -> Bool {
  @workers == before.workers
    and @has(worker)
    and @receipt_of(worker) == written
    and @has_noted(worker, seen)
    and (every other: Int { other == worker or @has_left_alone(before, other) })
    and @seen() == before.seen().plus(seen)
}

proof fn has_room(receipts: Int, workers: WorkerCount) {
  require 1 <= receipts <= workers

  most = max_count(workers)
  claim (receipts - 1) * most + most == receipts * most and receipts * most <= i128.max_value()
}
