import ./envelope
import ./ledger { Mismatch }
import ./plan { Plan }
import ./records { Record, keys_of }
import ./report { Report }
import ./runs { Runs, Share }
import ./sort { Sort }
import ./spans { Span }
import ./specs/seen { Seen }
import ./specs/sequence { is_in_order, placed }
import ./specs/shares { has_reuse, is_first_reuse, times_entered }
import ./summary { Summary, is_receipt_of }
import ./workers { WorkerError }

// Watches a stage that merges sorted runs. It has to do all that a sort does, unless one of its
// runs wasn't sorted, and no position of a run may enter twice.
pub type Merge { internal readonly as_sort: Sort, runs: Runs }
  claim @runs.are_trusted()

// The position and the key of each record that it saw enter in one run.
internal spec fn Merge.places_in(self, run: Int) -> [Span] { @runs.places_in(run) }

// How often it saw a position of a run enter.
internal spec fn Merge.times_entered(self, run: Int, position: Int) -> Int {
  times_entered(@runs.shares, run, position)
}

// For proved.stet's steps. It isn't a method, since importers would see one that's `pub`.
pub spec fn shares_in(merge: Merge) -> [Share] { merge.runs.shares }

internal spec fn Merge.seen(self) -> Seen {
  Seen { ..@as_sort.seen(), kind: :merge, shares: @runs.shares }
}

pub fn Merge.new(stage: Str, plan: Plan) -> Merge {
  spec sort = Sort.new(stage, plan)
  claim result.as_sort.has_also_seen(sort, [], [], [])
  claim every run: Int { result.places_in(run).size == 0 }
  claim result.runs.shares.size == 0

  Merge { as_sort: Sort.new(stage, plan), runs: Runs.new() }
}

// Watches a batch of records enter. `run` is any number that tells their run from the others, and
// the first of them is at `position` in it.
pub fn Merge.enter(edit self, run: Int, position: Size, records: [Record]) {
  claim @as_sort.has_also_seen(old @as_sort, records, [], [])
  claim @places_in(run) == (old self).places_in(run) + placed(position, keys_of(records))
  claim every other: Int {
    other == run or @places_in(other) == (old self).places_in(other)
  }

  claim every each: Int {
    every at: Int {
      is_in_batch = each == run and position <= at < position + records.size
      @times_entered(each, at) == (old self).times_entered(each, at) + Int(is_in_batch)
    }
  }

  is_sorted_batch = @as_sort.enter_sorted(records)
  @runs.add(run, position, records, is_sorted_batch)
}

// Watches a batch of records leave. The first is at `position` in the output, as in `Sort.leave`.
pub fn Merge.leave(edit self, position: Size, records: [Record]) {
  claim @as_sort.has_also_seen(old @as_sort, [], records, placed(position, keys_of(records)))
  claim identical(@runs, old @runs)

  @as_sort.leave(position, records)
}

// Adds what another watcher of the same stage has seen, such as another thread's.
pub fn Merge.absorb(edit self, other: Merge) fails Mismatch {
  spec ours = old @as_sort
  spec theirs = other.as_sort
  claim succeeds == (ours.stage() == theirs.stage() and ours.plan() == theirs.plan())
  claim if fails { identical(self, old self) }
  claim if succeeds {
    @as_sort.has_also_seen(ours, theirs.records_in, theirs.records_out, theirs.places())
  }

  claim if succeeds {
    every run: Int {
      @places_in(run) == (old self).places_in(run) + other.places_in(run)
    }
  }

  claim if succeeds { @runs.shares == old @runs.shares + other.runs.shares }

  @as_sort.absorb(other.as_sort)
  @runs.absorb(other.runs)
}

// Judges the stage, once it has finished and all its other watchers have been absorbed.
pub fn Merge.report(self) -> Report {
  spec sort = @as_sort
  spec is_ordered = is_in_order(sort.places(), true)
  spec has_run_reuse = has_reuse(@runs.shares)

  // A correct merge is never accused.
  claim if is_permutation(sort.records_in, sort.records_out) and is_ordered and not has_run_reuse {
    result is :passed
  }

  // Disorder is always caught, and so is any fault that even one of the plan's checks can see.
  claim (result is :passed)
    == (sort.records_in.size == sort.records_out.size
      and sort.checks_agree()
      and is_ordered
      and not has_run_reuse)
  claim if result is :failed(stage, _) | :bad_input(stage, _, _) { stage == sort.stage() }
  claim result is not :incomplete(_, _)

  // A merge that read a position twice never passes, and no other is accused of that.
  claim if result is :passed | :failed(_, :out_of_order(_)) | :bad_input(_, _, _) {
    every run: Int {
      every at: Int { @times_entered(run, at) <= 1 }
    }
  }

  claim if result is :failed(_, :entered_twice(run, at)) { is_first_reuse(@runs.shares, run, at) }

  // Disorder is put down to a run exactly if one was unsorted, and that excuses nothing else.
  claim if result is :failed(_, :out_of_order(_)) {
    every run: Int { is_in_order(@places_in(run), true) }
  }

  claim if result is :bad_input(_, run, _) {
    not is_in_order(@places_in(run), true)
      and sort.records_in.size == sort.records_out.size
      and sort.checks_agree()
  }

  @as_sort.report_with(@runs)
}

// Returns bytes that stand for all that it has seen or absorbed, for a Collector in any process.
// `worker` says which of the stage's `workers` this is, counting from 0.
pub fn Merge.receipt(self, worker: Int, workers: Int) -> List<u8> fails WorkerError {
  claim succeeds == (0 <= worker < workers <= 1_000_000)
  claim if succeeds { envelope.is_intact(result) }
  claim if succeeds and @seen().is_countable() { is_receipt_of(result, @seen(), worker, workers) }

  @summary().write(worker, workers)
}

internal fn Merge.summary(self) -> Summary {
  claim result.is_sound() and result.fits_its_kind() and result.seen() == @seen()

  Summary { ..@as_sort.summary(), kind: :merge, runs: @runs }
}
