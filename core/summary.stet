// All that a watcher of any kind has seen, without its working space. It's what a receipt carries.
part proofs/summary

import ./envelope
import ./judge { judge }
import ./ledger { Ledger, Mismatch, empty_tally, modulus_of }
import ./order { Order }
import ./plan { Plan }
import ./receipt { Kind, Receipt, Side, spells }
import ./report { Report }
import ./runs { Runs }
import ./specs/seen { Seen, agree, cells_of }
import ./tally { Tally, remainder, sum_in }
import ./workers { Worker, WorkerCount, WorkerError }

// Only a merge has runs, and a grouping doesn't count its records.
pub data Summary {
  kind: Kind,
  ledger: Ledger,
  entered: i128 = 0,
  left: i128 = 0,
  output: Order,
  runs: Runs = Runs.new(),
}

pub fn Summary.new(kind: Kind, stage: Str, plan: Plan) -> Summary {
  claim result.is_sound() and result.has_counts_within(0)
  claim result.seen() == seen.nothing(kind, stage, plan)

  Summary { kind, ledger: Ledger.new(stage, plan), output: Order.new(kind is not :grouping) }
}

pub fn Summary.write(self, worker: Int, workers: Int) -> List<u8> fails WorkerError {
  claim succeeds == (0 <= worker < workers <= 1_000_000)
  claim if succeeds { envelope.is_intact(result) }
  claim if succeeds and @is_sound() and @fits_its_kind() and @has_counts_within((1 << 107) - 1) {
    is_receipt_of(result, @seen(), worker, workers)
  }

  @receipt(worker, workers).write()
}

fn Summary.receipt(self, worker: Int, workers: Int) -> Receipt fails WorkerError {
  claim succeeds == (0 <= worker < workers <= 1_000_000)
  claim if succeeds { result.worker == worker and result.workers == workers }
  claim if succeeds and @is_sound() { seen_in(result).stands_for(@seen()) }
  claim if succeeds
      and @is_sound()
      and @fits_its_kind()
      and @has_counts_within(max_count(workers)) {
    makes_sense(result)
  }

  if WorkerCount.of(workers) is none { fail :bad_count }
  if not (0 <= worker < workers) { fail :no_such_worker }
  receipt = Receipt {
    kind: @kind,
    stage: @ledger.stage,
    configuration: @ledger.plan.configuration,
    seed: @ledger.plan.seed,
    worker,
    workers,
    entered: Side { count: @entered, buckets: @ledger.entered.buckets() },
    left: Side { count: @left, buckets: @ledger.left.buckets() },
    output: @output.outline(),
    shares: @runs.list(),
  }

  proof if @is_sound() {
    buckets_agree(@ledger, @ledger.entered, receipt.entered.buckets)
    buckets_agree(@ledger, @ledger.left, receipt.left.buckets)
  }

  receipt
}

// Returns none for a receipt that makes no sense, as a forged one may, whatever its checksum.
pub fn Summary.from_receipt(receipt: Receipt) -> Summary? {
  claim (result is not none) == makes_sense(receipt)
  claim if result is some(summary) { summary.is_sound() and summary.seen() == seen_in(receipt) }
  claim if result is some(summary) {
    receipt.worker < receipt.workers and summary.has_counts_within(max_count(receipt.workers))
  }

  if receipt.worker >= receipt.workers { return none }
  if receipt.kind is not :merge and not receipt.shares.is_empty() { return none }
  limit = if receipt.kind is :grouping { 0 } else { max_count(receipt.workers) }
  if not (0 <= receipt.entered.count <= limit and 0 <= receipt.left.count <= limit) { return none }

  var ledger = Ledger.new(receipt.stage, Plan.of(receipt.configuration, receipt.seed))
  ledger.entered = try ledger.entered.with_buckets(receipt.entered.buckets)
  ledger.left = try ledger.left.with_buckets(receipt.left.buckets)
  Summary {
    kind: receipt.kind,
    ledger,
    entered: receipt.entered.count,
    left: receipt.left.count,
    output: try Order.from_outline(receipt.output, receipt.kind is not :grouping),
    runs: try Runs.from_list(receipt.shares),
  }
}

// The most records that each worker may count on one side, so that their total can't overflow.
pub fn max_count(workers: WorkerCount) -> i128 { i128.max_value() / workers }

pub spec fn Summary.has_counts_within(self, limit: Int) -> Bool {
  0 <= @entered <= limit and 0 <= @left <= limit
}

// Adds a summary of the same kind.
pub fn Summary.absorb(edit self, other: Summary) fails Mismatch {
  require @entered.checked_add(other.entered) is not none, @left.checked_add(other.left) is not none

  claim succeeds
    == (old @ledger.stage == other.ledger.stage and old @ledger.plan == other.ledger.plan)
  claim if succeeds and (old self).is_sound() and other.is_sound() and @kind == other.kind {
    @is_sound() and @seen() == (old self).seen().plus(other.seen())
  }

  claim if succeeds {
    @entered == old @entered + other.entered and @left == old @left + other.left
  }

  @ledger.absorb(other.ledger)
  @entered += other.entered
  @left += other.left
  @output.absorb(other.output)
  @runs.absorb(other.runs)
}

// What the watcher that it stands for would report.
pub fn Summary.report(self) -> Report {
  claim if @is_sound() { (result is :passed) == @seen().passes() }
  claim if @is_sound() {
    (result is :failed(_, :counts_differ(_, _) | :sums_differ)) == not @seen().balances()
  }

  claim result is :passed
    or (result is :failed(stage, _) | :bad_input(stage, _, _) and stage == @ledger.stage)

  judge(@ledger.stage, @entered, @left, @is_balanced(), @output, @runs)
}

// Whether what left matches what entered, in its count and its sums.
pub fn Summary.is_balanced(self) -> Bool {
  claim if @is_sound() { result == @seen().balances() }

  @entered == @left and @ledger.sums_agree()
}
