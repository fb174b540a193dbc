// The words of a collector's claims.
part of collector

// Whether this worker's receipt is in.
internal spec fn Collector.has(self, worker: Int) -> Bool { @arrivals.has(worker) }

internal spec fn Collector.is_complete(self) -> Bool {
  every worker in 0..@workers { @has(worker) }
}

internal spec fn Collector.receipt_of(self, worker: Int) -> [u8] {
  if @arrivals.get(worker) is some(arrival) { arrival.written } else { [] }
}

internal spec fn Collector.seen(self) -> Seen { @summary.seen() }

internal spec fn Collector.findings_of(self, worker: Int) -> Findings? {
  @arrivals.get(worker)?.findings
}

// Whether its findings about a worker are true of what that worker saw.
internal spec fn Collector.has_noted(self, worker: Int, seen: Seen) -> Bool {
  @findings_of(worker) is some(findings) and findings.are_true_of(seen)
}

// Whether it knows just what it did before about a worker.
internal spec fn Collector.has_left_alone(self, before: Collector, worker: Int) -> Bool {
  @has(worker) == before.has(worker)
    and @receipt_of(worker) == before.receipt_of(worker)
    and @findings_of(worker) == before.findings_of(worker)
}

spec fn is_suspect_among(
  arrivals: Map<Int, Arrival>,
  worker: Int,
  kind: Kind,
  verdict: Verdict?,
) -> Bool {
  arrivals.get(worker) is some(arrival) and is_suspect(arrival.findings, kind, verdict)
}

// Whether a list has each suspect once, and nobody else.
spec fn lists_suspects(
  listed: [Int],
  arrivals: Map<Int, Arrival>,
  kind: Kind,
  verdict: Verdict?,
) -> Bool {
  every worker: Int {
    listed.count_of(worker) == Int(is_suspect_among(arrivals, worker, kind, verdict))
  }
}

// Why it should refuse the bytes of an intact receipt of this version, if at all.
internal spec fn Collector.objection(self, receipt: Receipt, written: [u8]) -> Refusal? {
  (ours, theirs, worker) = (@seen(), seen_in(receipt), receipt.worker)
  if not makes_sense(receipt) { return :damaged }
  if theirs.kind != ours.kind { return :other_kind }
  if theirs.stage != ours.stage { return :other_stage }
  if theirs.plan != ours.plan { return :other_plan }
  if receipt.workers != @workers { return :other_worker_count }
  if @has(worker) and @receipt_of(worker) != written { return :conflicting(worker) }
  none
}

// Whether it's as it was before, but with one more worker's receipt.
internal spec fn Collector.has_added(
  self,
  before: Collector,
  worker: Int,
  written: [u8],
  seen: Seen,
) -> Bool {
  @workers == before.workers
    and @has(worker)
    and @receipt_of(worker) == written
    and @has_noted(worker, seen)
    and (every other: Int { other == worker or @has_left_alone(before, other) })
    and @seen() == before.seen().plus(seen)
}

proof fn has_room(receipts: Int, workers: WorkerCount) {
  require 1 <= receipts <= workers

  most = max_count(workers)
  claim (receipts - 1) * most + most == receipts * most and receipts * most <= i128.max_value()
}

proof fn rises_without_ties(sorted: [Int]) {
  require every at in 1..sorted.size { sorted[at - 1] <= sorted[at] }
  require every worker: Int { sorted.count_of(worker) <= 1 }

  claim every at in 1..sorted.size { sorted[at - 1] < sorted[at] }

  prove every at in 1..sorted.size { sorted[at - 1] != sorted[at] } by {
    prove sorted == sorted[..at] + sorted[at..]
    prove sorted[..at].count_of(sorted[at - 1]) >= 1 and sorted[at..].count_of(sorted[at]) >= 1
  }
}
