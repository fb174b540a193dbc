part proofs/collector

import ./envelope
import ./plan { Plan }
import ./receipt { Kind, Receipt, spells }
import ./refusal { Refusal }
import ./report { Report }
import ./specs/seen { Seen }
import ./summary { Summary, makes_sense, max_count, seen_in }
import ./suspects { Findings, Verdict, is_suspect, no_findings }
import ./workers { WorkerCount, WorkerError }

// Judges one stage from its workers' receipts.
pub type Collector {
  internal readonly workers: WorkerCount,
  // What those that have arrived add up to.
  summary: Summary,
  // Each worker's is kept whole, so that no other receipt can be taken for a copy of it.
  receipts: Map<Int, List<u8>> = Map(),
  // The workers whose receipts showed anything, and what. Most don't, and cost nothing here.
  noted: List<(Int, Findings)> = [],
  // This is `workers` once none is missing. It saves a search each time that a report is asked for.
  lowest_missing: Size = 0,
  // Judging sorts every worker's spans, so it's done once, when the last receipt comes in.
  verdict: Verdict? = none,
  // The suspects so far, in no order. It saves looking at every worker each time they're asked for.
  suspected: List<Int> = [],
}
  claim every worker, _ in @receipts { 0 <= worker < @workers }
  claim @lowest_missing <= @workers and not @receipts.has(@lowest_missing)
  claim every worker in 0..@lowest_missing { @receipts.has(worker) }
  // So no receipts can overflow the counts.
  claim @summary.has_counts_within(@receipts.size * max_count(@workers))
  claim @summary.is_sound()
  claim are_each_noted_once(@noted)
  claim every worker: Int {
    own = findings_in(@noted, worker)
    (own == no_findings or @receipts.has(worker))
      and (own.output is :in_order or not @summary.seen().is_ordered())
      and (not own.has_run_reuse or @summary.seen().has_run_reuse())
  }
  claim @summary.seen().balances()
    or any worker: Int { not findings_in(@noted, worker).is_balanced }
  claim lists_suspects(@suspected, @noted, @summary.kind, @verdict)
  claim (@verdict is none) == (@lowest_missing < @workers)
  claim if @verdict is some(verdict) {
    @summary.seen().deserves(verdict.report) and verdict.is_balanced == @summary.seen().balances()
  }

pub fn Collector.new(kind: Kind, stage: Str, plan: Plan, workers: Int) -> Collector
    fails WorkerError {
  claim succeeds == (1 <= workers <= 1_000_000)
  claim if succeeds {
    result.workers == workers and every worker: Int { not result.has(worker) }
  }

  claim if succeeds { result.seen() == seen.nothing(kind, stage, plan) }

  Collector {
    workers: WorkerCount.of(workers) else fail :bad_count,
    summary: Summary.new(kind, stage, plan),
  }
}

// Takes the bytes that a watcher's `receipt` returned. They may come in any order, and a receipt
// that it already has is accepted and counts once.
pub fn Collector.collect(edit self, written: [u8]) fails Refusal {
  claim if fails { identical(self, old self) }
  claim if not envelope.is_intact(written) { fails :damaged }
  claim every receipt: Receipt {
    if spells(written, receipt) {
      if (old self).objection(receipt, written) is some(reason) {
        fails Refusal(given) and given == reason
      } else {
        succeeds
      }
    }
  }

  // A copy changes nothing, and any other receipt counts for its own worker alone.
  claim every receipt: Receipt {
    if spells(written, receipt) and succeeds {
      if (old self).has(receipt.worker) {
        identical(self, old self)
      } else {
        @has_added(old self, receipt.worker, written, seen_in(receipt))
      }
    }
  }

  claim every worker: Int {
    if @has(worker) and not (old self).has(worker) { Receipt.read(written).worker == worker }
  }

  receipt = Receipt.read(written)
  theirs = Summary.from_receipt(receipt) else fail :damaged
  if @mismatch(theirs, receipt.workers) is some(reason) { fail reason }
  if @receipts.get(receipt.worker) is some(first) {
    if first != written { fail :conflicting(receipt.worker) }
    return
  }

  findings = Findings.of(receipt, theirs)
  if findings != no_findings { @noted.push((receipt.worker, findings)) }
  @receipts[receipt.worker] = written
  proof pigeonhole_in_range(@receipts.keys(), worker => worker, 0, @workers)
  proof has_room(@receipts.size, @workers)
  proof seen.parts_decide(@summary.seen(), theirs.seen())
  @summary.absorb(theirs) catch _ { panic("the stage and the plan were just compared") }

  @lowest_missing = next_missing(@receipts, @lowest_missing, @workers)
  if @lowest_missing == @workers {
    @verdict = verdict_on(@summary, @noted)
    @suspected = suspects_among(@noted, @summary.kind, @verdict)
  } else if is_suspect(findings, @summary.kind, none) {
    @suspected.push(receipt.worker)
  }
}

// How a receipt's stage differs from this one, if it does.
fn Collector.mismatch(self, theirs: Summary, workers: WorkerCount) -> Refusal? {
  if theirs.kind != @summary.kind { return :other_kind }
  if theirs.ledger.stage != @summary.ledger.stage { return :other_stage }
  if theirs.ledger.plan != @summary.ledger.plan { return :other_plan }
  if workers != @workers { return :other_worker_count }
  none
}

fn verdict_on(whole: Summary, noted: [(Int, Findings)]) -> Verdict {
  claim if whole.is_sound() {
    whole.seen().deserves(result.report) and result.is_balanced == whole.seen().balances()
  }

  // Looking at the runs sorts each one's spans, so it's only done if there's something to excuse.
  has_disorder = noted.any(((_, own)) => own.output is :out_of_order)
  Verdict {
    report: whole.report(),
    is_balanced: whole.is_balanced(),
    excuses_disorder: has_disorder and not whole.runs.are_in_order(),
  }
}

fn suspects_among(noted: [(Int, Findings)], kind: Kind, verdict: Verdict?) -> List<Int> {
  claim if are_each_noted_once(noted) { lists_suspects(result, noted, kind, verdict) }

  var found = List<Int>()
  for (worker, own) in noted {
    if is_suspect(own, kind, verdict) { found.push(worker) }
  }

  found
}

fn next_missing(receipts: Map<Int, List<u8>>, start: Size, workers: WorkerCount) -> Size {
  require start <= workers

  claim start <= result <= workers and (result == workers or not receipts.has(result))
  claim every worker in start..result { receipts.has(worker) }

  for worker in start..workers {
    if not receipts.has(worker) { return worker }
  }

  workers
}

// The workers that have no receipt here yet, lowest first. It may look at every worker, so to
// wait for the last receipt, ask for the report instead.
pub fn Collector.missing(self) -> List<Int> {
  claim result == range_list(0, @workers).filter(worker => not @has(worker))

  var missing = List<Int>()
  for worker in @lowest_missing..@workers {
    if not @receipts.has(worker) { missing.push(worker) }
  }

  missing
}

// Judges the stage, unless a worker is missing. It may be asked at any time.
pub fn Collector.report(self) -> Report {
  // A stage never passes while a worker's receipt is missing.
  claim (result is :incomplete(_, _)) == any worker in 0..@workers { not @has(worker) }
  claim if result is :incomplete(stage, lowest) {
    stage == @summary.ledger.stage
      and 0 <= lowest < @workers
      and not @has(lowest)
      and every worker in 0..lowest { @has(worker) }
  }

  claim (result is :passed) == ((every worker in 0..@workers { @has(worker) }) and @seen().passes())
  claim if result is :failed(stage, _) | :bad_input(stage, _, _) { stage == @seen().stage }
  claim (result is :failed(_, :counts_differ(_, _) | :sums_differ))
    == (@is_complete() and not @seen().balances())

  verdict = @verdict else return :incomplete(@summary.ledger.stage, @lowest_missing)
  verdict.report
}

// The workers that the receipts show to have spoiled the stage, lowest first. It may be asked at
// any time, and later receipts only add to the list. If the stage's count or sums are wrong, it has
// every worker whose own two sides differ, even one that only passed records on to another.
pub fn Collector.suspects(self) -> List<Int> {
  claim every at in 1..result.size { result[at - 1] < result[at] }
  claim every worker in result { @has(worker) }

  // It leaves open which of a merge's workers are excused.
  claim every worker: Int {
    own = @findings_of(worker)
    is_to_blame =
      own.has_run_reuse or (@is_complete() and not @seen().balances() and not own.is_balanced)
    if is_to_blame or own.output is :in_order {
      result.has(worker) == is_to_blame
    } else {
      result.has(worker) or @seen().kind is :merge
    }
  }

  // A stage that passes has none, and a wrong count or wrong sums always have one.
  claim if @report() returns report { report is not :passed or result.is_empty() }
  claim if @report() returns report {
    report is not :failed(_, :counts_differ(_, _) | :sums_differ) or not result.is_empty()
  }

  sorted = @suspected.sorted()
  proof rises_without_ties(sorted)
  sorted
}
