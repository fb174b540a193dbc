// The words of a collector's claims.
part of collector

// Whether this worker's receipt is in.
internal spec fn Collector.has(self, worker: Int) -> Bool { @receipts.has(worker) }

internal spec fn Collector.is_complete(self) -> Bool {
  every worker in 0..@workers { @has(worker) }
}

internal spec fn Collector.receipt_of(self, worker: Int) -> [u8] {
  if @receipts.get(worker) is some(written) { written } else { [] }
}

internal spec fn Collector.seen(self) -> Seen { @summary.seen() }

internal spec fn Collector.findings_of(self, worker: Int) -> Findings {
  findings_in(@noted, worker)
}

spec fn findings_in(noted: [(Int, Findings)], worker: Int) -> Findings {
  (last, findings) = noted.last() else return no_findings
  if last == worker { findings } else { findings_in(noted[..noted.size - 1], worker) }
}

spec fn are_each_noted_once(noted: [(Int, Findings)]) -> Bool {
  every at in 0..noted.size { findings_in(noted[..at], noted[at].0) == no_findings }
}

// Whether its findings about a worker are true of what that worker saw.
internal spec fn Collector.has_noted(self, worker: Int, seen: Seen) -> Bool {
  @findings_of(worker).are_true_of(seen)
}

// Whether it knows just what it did before about a worker.
internal spec fn Collector.has_left_alone(self, before: Collector, worker: Int) -> Bool {
  @has(worker) == before.has(worker)
    and @receipt_of(worker) == before.receipt_of(worker)
    and @findings_of(worker) == before.findings_of(worker)
}

// Whether a list has each suspect once, and nobody else.
spec fn lists_suspects(
  listed: [Int],
  noted: [(Int, Findings)],
  kind: Kind,
  verdict: Verdict?,
) -> Bool {
  every worker: Int {
    listed.count_of(worker) == Int(is_suspect(findings_in(noted, worker), kind, verdict))
  }
}

// Why it should refuse the bytes of an intact receipt of this version, if at all.
internal spec fn Collector.objection(self, receipt: Receipt, written: [u8]) -> Refusal? {
  (ours, theirs, worker) = (@seen(), seen_in(receipt), receipt.worker)
  if not makes_sense(receipt) { return :damaged }
  if theirs.kind != ours.kind { return :other_kind }
  if theirs.stage != ours.stage { return :other_stage }
  if theirs.plan != ours.plan { return :other_plan }
  if receipt.workers != @workers { return :other_worker_count }
  if @has(worker) and @receipt_of(worker) != written { return :conflicting(worker) }
  none
}

// Whether it's as it was before, but with one more worker's receipt.
internal spec fn Collector.has_added(
  self,
  before: Collector,
  worker: Int,
  written: [u8],
  seen: Seen,
) -> Bool {
  @workers == before.workers
    and @has(worker)
    and @receipt_of(worker) == written
    and @has_noted(worker, seen)
    and (every other: Int { other == worker or @has_left_alone(before, other) })
    and @seen() == before.seen().plus(seen)
}

proof fn has_room(receipts: Int, workers: WorkerCount) {
  require 1 <= receipts <= workers

  most = max_count(workers)
  claim (receipts - 1) * most + most == receipts * most and receipts * most <= i128.max_value()
}

proof fn rises_without_ties(sorted: [Int]) {
  require every at in 1..sorted.size { sorted[at - 1] <= sorted[at] }
  require every worker: Int { sorted.count_of(worker) <= 1 }

  claim every at in 1..sorted.size { sorted[at - 1] < sorted[at] }
}
