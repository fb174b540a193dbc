// Laws about a whole stage whose workers hand in receipts. This file is only here for its proofs.
import ./collector { Collector }
import ./envelope
import ./grouping { Grouping }
import ./ledger { Mismatch }
import ./merge { Merge }
import ./plan { Plan }
import ./receipt { Kind }
import ./refusal { Refusal }
import ./report { Report }
import ./sort { Sort }
import ./specs/seen { Seen }
import ./summary { is_receipt_of }
import ./workers { WorkerError }

// Each arrival is a worker's number, so receipts come in any order and any number of times. It
// returns the collector's report, and that of a watcher that absorbed each of those workers once.
pub fn receipts_pass_if_their_watchers_would(
  kind: Kind,
  stage: Str,
  plan: Plan,
  watchers: [Watcher],
  arrivals: [Size],
) -> (Report, Report) fails WorkerError | Refusal | Mismatch {
  require 1 <= watchers.size <= 1_000_000, every worker in arrivals { worker < watchers.size }

  spec is_one_stage = every watcher in watchers { belongs(watcher.seen(), kind, stage, plan) }
  spec is_complete = every worker in 0..watchers.size { arrivals.has(worker) }
  claim if is_one_stage { succeeds }
  claim if is_one_stage and is_complete {
    succeeds and (result.0 is :passed) == (result.1 is :passed)
  }

  claim if is_one_stage and not is_complete { succeeds and result.0 is :incomplete(_, _) }

  (collector, whole) = deliver(kind, stage, plan, watchers, arrivals)
  proof if is_one_stage { seen.stand_ins_pass_alike(collector.seen(), whole.seen()) }
  (collector.report(), whole.report())
}

// Returns the report and the suspects of a collector that has had those arrivals.
pub fn the_right_workers_are_suspected(
  kind: Kind,
  stage: Str,
  plan: Plan,
  watchers: [Watcher],
  arrivals: [Size],
) -> (Report, List<Int>) fails WorkerError | Refusal | Mismatch {
  require 1 <= watchers.size <= 1_000_000, every worker in arrivals { worker < watchers.size }

  spec is_one_stage = every watcher in watchers { belongs(watcher.seen(), kind, stage, plan) }
  claim if is_one_stage {
    succeeds and every worker, watcher in watchers {
      is_unordered = arrivals.has(worker) and not watcher.seen().is_ordered()
      is_to_blame = (arrivals.has(worker) and watcher.seen().has_run_reuse())
        or (result.0 is :failed(_, :counts_differ(_, _) | :sums_differ)
          and not watcher.seen().balances())

      // So moving records between workers never makes a suspect, unless the stage's sums are wrong.
      if is_to_blame or not is_unordered {
        result.1.has(worker) == is_to_blame
      } else {
        result.1.has(worker) or kind is :merge
      }
    }
  }

  (collector, _) = deliver(kind, stage, plan, watchers, arrivals)
  (collector.report(), collector.suspects())
}

// Returns the collector, and a watcher that absorbed each worker that arrived once.
fn deliver(
  kind: Kind,
  stage: Str,
  plan: Plan,
  watchers: [Watcher],
  arrivals: [Size],
) -> (Collector, Watcher) fails WorkerError | Refusal | Mismatch {
  require 1 <= watchers.size <= 1_000_000, every worker in arrivals { worker < watchers.size }

  spec is_one_stage = every watcher in watchers { belongs(watcher.seen(), kind, stage, plan) }
  claim if is_one_stage {
    succeeds
      and result.0.workers == watchers.size
      and result.0.seen().kind == kind
      and result.0.seen().stands_for(result.1.seen())
      and every worker, watcher in watchers {
        result.0.has(worker) == arrivals.has(worker)
          and (not arrivals.has(worker) or result.0.has_noted(worker, watcher.seen()))
      }
  }

  var receipts = List<List<u8>>()
  for worker, watcher in watchers {
    invariant receipts.size == worker
    invariant if is_one_stage {
      every each in 0..worker {
        is_receipt_of(receipts[each], watchers[each].seen(), each, watchers.size)
      }
    }

    receipts.push(watcher.receipt(worker, watchers.size))
  }

  var collector = Collector.new(kind, stage, plan, watchers.size)
  var whole = Watcher.new(kind, stage, plan)
  proof seen.nothing_stands_for_itself(kind, stage, plan)
  for at, worker in arrivals {
    invariant collector.workers == watchers.size
    invariant if is_one_stage {
      collector.seen().stands_for(whole.seen())
        and whole.seen().has_stage_of(seen.nothing(kind, stage, plan))
    }

    invariant if is_one_stage {
      every each in 0..watchers.size {
        collector.has(each) == arrivals[..at].has(each)
          and (not collector.has(each) or collector.receipt_of(each) == receipts[each])
          and (not collector.has(each) or collector.has_noted(each, watchers[each].seen()))
      }
    }

    hand_in(
      edit collector,
      edit whole,
      watchers[worker],
      worker,
      receipts[worker],
      arrivals[..at].has(worker),
    )
  }

  (collector, whole)
}

// Whether a watcher is for this stage, and has seen fewer than 2^107 records on each side.
spec fn belongs(watched: Seen, kind: Kind, stage: [u8], plan: Plan) -> Bool {
  watched.has_stage_of(seen.nothing(kind, stage, plan)) and watched.is_countable()
}

fn hand_in(
  edit collector: Collector,
  edit whole: Watcher,
  watcher: Watcher,
  worker: Int,
  written: [u8],
  is_copy: Bool,
) fails Refusal | Mismatch {
  claim collector.workers == old collector.workers
  claim if is_receipt_of(written, watcher.seen(), worker, old collector.workers)
      and (old collector).seen().stands_for((old whole).seen())
      and watcher.seen().has_stage_of((old whole).seen())
      and is_copy == (old collector).has(worker)
      and (not is_copy or (old collector).receipt_of(worker) == written) {
    succeeds
      and collector.seen().stands_for(whole.seen())
      and whole.seen().has_stage_of((old whole).seen())
      and collector.has(worker)
      and collector.receipt_of(worker) == written
      and (if is_copy {
        collector.has_left_alone(old collector, worker)
      } else {
        collector.has_noted(worker, watcher.seen())
      })
      and every other: Int {
        other == worker or collector.has_left_alone(old collector, other)
      }
  }

  spec (ours, theirs) = (collector.seen(), whole.seen())
  prove every part: Seen {
    if ours.stands_for(theirs) and part.stands_for(watcher.seen()) and ours.has_stage_of(part) {
      ours.plus(part).stands_for(theirs.plus(watcher.seen()))
    }
  } by {
    if ours.stands_for(theirs) and part.stands_for(watcher.seen()) and ours.has_stage_of(part) {
      seen.stand_ins_add_up(ours, theirs, part, watcher.seen())
    }
  }

  prove every part: Seen {
    if part.stands_for(watcher.seen()) {
      part.balances() == watcher.seen().balances()
        and part.is_ordered() == watcher.seen().is_ordered()
        and part.has_run_reuse() == watcher.seen().has_run_reuse()
    }
  } by {
    if part.stands_for(watcher.seen()) { seen.stand_ins_pass_alike(part, watcher.seen()) }
  }

  collector.collect(written)
  if not is_copy { whole.absorb(watcher) }
}

pub fn a_damaged_receipt_is_refused(
  edit collector: Collector,
  watcher: Watcher,
  worker: Int,
  workers: Int,
  written: [u8],
) -> ProofOnly<Bool> fails WorkerError {
  claim if succeeds { result }

  real = watcher.receipt(worker, workers)
  spec before = collector
  spec is_damaged = envelope.is_damaged_copy(written, real)
  proof if is_damaged { envelope.damage_shows(written, real) }
  collector.collect(written) catch reason {
    return proof_only(identical(collector, before) and (not is_damaged or reason is :damaged))
  }

  proof_only(not is_damaged)
}

// This lets one law cover all three kinds.
pub type Watcher = grouping(Grouping) | sort(Sort) | merge(Merge)

spec fn Watcher.seen(self) -> Seen {
  match self {
    :grouping(watcher) => watcher.seen()
    :sort(watcher) => watcher.seen()
    :merge(watcher) => watcher.seen()
  }
}

fn Watcher.new(kind: Kind, stage: Str, plan: Plan) -> Watcher {
  claim result.seen() == seen.nothing(kind, stage, plan)

  match kind {
    :grouping => :grouping(Grouping.new(stage, plan))
    :sort => :sort(Sort.new(stage, plan))
    :merge => :merge(Merge.new(stage, plan))
  }
}

fn Watcher.receipt(self, worker: Int, workers: Int) -> List<u8> fails WorkerError {
  claim succeeds == (0 <= worker < workers <= 1_000_000)
  claim if succeeds { envelope.is_intact(result) }
  claim if succeeds and @seen().is_countable() { is_receipt_of(result, @seen(), worker, workers) }

  match self {
    :grouping(watcher) => watcher.receipt(worker, workers)
    :sort(watcher) => watcher.receipt(worker, workers)
    :merge(watcher) => watcher.receipt(worker, workers)
  }
}

fn Watcher.absorb(edit self, other: Watcher) fails Mismatch {
  claim if (old self).seen().has_stage_of(other.seen()) {
    succeeds and @seen() == (old self).seen().plus(other.seen())
  }

  if edit self is :grouping(ours) and other is :grouping(theirs) { ours.absorb(theirs) }
  if edit self is :sort(ours) and other is :sort(theirs) { ours.absorb(theirs) }
  if edit self is :merge(ours) and other is :merge(theirs) { ours.absorb(theirs) }
}

fn Watcher.report(self) -> Report {
  claim (result is :passed) == @seen().passes()

  match self {
    :grouping(watcher) => watcher.report()
    :sort(watcher) => watcher.report()
    :merge(watcher) => watcher.report()
  }
}
