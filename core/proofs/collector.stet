// The words of a collector's claims.
part of collector

// Whether this worker's receipt is in.
internal spec fn Collector.has(self, worker: Int) -> Bool { @receipts.has(worker) }

internal spec fn Collector.is_complete(self) -> Bool {
  every worker in 0..@workers { @has(worker) }
}

internal spec fn Collector.receipt_of(self, worker: Int) -> [u8] {
  if @receipts.get(worker) is some(written) { written } else { [] }
}

internal spec fn Collector.seen(self) -> Seen { @summary.seen() }

// Why it should refuse the bytes of an intact receipt of this version, if at all.
internal spec fn Collector.objection(self, receipt: Receipt, written: [u8]) -> Refusal? {
  (ours, theirs, worker) = (@seen(), seen_in(receipt), receipt.worker)
  if not makes_sense(receipt) { return :damaged }
  if theirs.kind != ours.kind { return :other_kind }
  if theirs.stage != ours.stage { return :other_stage }
  if theirs.plan != ours.plan { return :other_plan }
  if receipt.workers != @workers { return :other_worker_count }
  if @has(worker) and @receipt_of(worker) != written { return :conflicting(worker) }
  none
}

// Whether it's as it was before, but with one more worker's receipt.
internal spec fn Collector.has_added(
  self,
  before: Collector,
  worker: Int,
  written: [u8],
  seen: Seen,
) -> Bool {
  @workers == before.workers
    and @has(worker)
    and @receipt_of(worker) == written
    and (every other: Int {
      other == worker
        or (@has(other) == before.has(other) and @receipt_of(other) == before.receipt_of(other))
    })
    and @seen() == before.seen().plus(seen)
}

proof fn has_room(receipts: Int, workers: WorkerCount) {
  require 1 <= receipts <= workers

  most = max_count(workers)
  claim (receipts - 1) * most + most == receipts * most and receipts * most <= i128.max_value()
}
