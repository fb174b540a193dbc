// One way to cut up a stage's records and show them to a watcher, whatever its kind.
import batchcheck { Grouping, Kind, Merge, Plan, Record, Report, Sort, Total }
import cores
import random
import ./helpers { collected, stage_name }

// Records that are next to each other in one of a stage's streams. Stream 0 is the output, and the
// rest are its inputs or runs.
pub data Batch { stream: Int, position: Size, records: List<Record> }

// Cuts stretches at random, and returns each thread's share. Some batches are empty, in any stream.
pub fn deal(stretches: [Batch], edit rng: random.Rng) -> List<List<Batch>> {
  var shares = List.filled(rng.between(1, 5), List<Batch>())
  shares[0].push(Batch { stream: rng.below(9), position: rng.below(999), records: [] })
  longest = [1, 20, 400][rng.below(3)]
  for stretch in stretches {
    var start = 0
    while start < stretch.records.size {
      end = min(start + rng.between(0, longest), stretch.records.size)
      records = stretch.records[start..end]
      batch = Batch { stream: stretch.stream, position: stretch.position + start, records }
      shares[rng.below(shares.size)].push(batch)
      start = end
    }
  }

  for edit share in shares { rng.shuffle(edit share) }
  shares
}

pub type Watcher = grouping(Grouping) | sort(Sort) | merge(Merge)

pub fn Watcher.new(kind: Kind, plan: Plan) -> Watcher {
  match kind {
    :grouping => :grouping(Grouping.new(stage_name(kind), plan))
    :sort => :sort(Sort.new(stage_name(kind), plan))
    :merge => :merge(Merge.new(stage_name(kind), plan))
  }
}

// A record that leaves a grouping stands for its key's total, which `sum_of` gives, since a total
// may be too wide for a record.
pub fn watch(kind: Kind, plan: Plan, batches: [Batch], sum_of: fn(Record) -> i128) -> Watcher {
  var watcher = Watcher.new(kind, plan)
  for batch in batches {
    Batch { stream, position, records } = batch
    match edit watcher {
      :grouping(grouping) if stream == 0 => grouping.leave_sorted(
        position,
        records.map(each => Total { key: each.key, sum: sum_of(each) }),
      )
      :grouping(grouping) => grouping.enter(records)
      :sort(sort) if stream == 0 => sort.leave(position, records)
      :sort(sort) => sort.enter(records)
      :merge(merge) if stream == 0 => merge.leave(position, records)
      :merge(merge) => merge.enter(stream, position, records)
    }
  }

  watcher
}

// Deals the stretches to threads that watch them at the same time, and absorbs those.
pub fn watch_on_threads(
  kind: Kind,
  plan: Plan,
  stretches: [Batch],
  edit rng: random.Rng,
  sum_of: concurrent fn(Record) -> i128,
) -> Watcher {
  threads = cores.map(deal(stretches, edit rng), share => watch(kind, plan, share, sum_of))
  absorbed(kind, plan, threads)
}

pub fn absorbed(kind: Kind, plan: Plan, watchers: [Watcher]) -> Watcher {
  var all = Watcher.new(kind, plan)
  for watcher in watchers {
    if edit all is :grouping(ours) and watcher is :grouping(theirs) {
      ours.absorb(theirs)
    } else if edit all is :sort(ours) and watcher is :sort(theirs) {
      ours.absorb(theirs)
    } else if edit all is :merge(ours) and watcher is :merge(theirs) {
      ours.absorb(theirs)
    } else {
      panic("the watcher is of another kind")
    }
  }

  all
}

pub fn Watcher.report(self) -> Report {
  match self {
    :grouping(grouping) => grouping.report()
    :sort(sort) => sort.report()
    :merge(merge) => merge.report()
  }
}

pub fn Watcher.receipt(self, worker: Int, workers: Int) -> List<u8> {
  match self {
    :grouping(grouping) => grouping.receipt(worker, workers)
    :sort(sort) => sort.receipt(worker, workers)
    :merge(merge) => merge.receipt(worker, workers)
  }
}

pub fn receipts_of(workers: [Watcher]) -> List<List<u8>> {
  List.filled_by(workers.size, at => workers[at].receipt(at, workers.size))
}

// Returns a collector's report and suspects. Absorbing the watchers has to give the same report.
pub fn judged(kind: Kind, workers: [Watcher]) -> (Text, List<Int>) {
  collector = collected(kind, workers.size, receipts_of(workers))
  expect collector.report() == absorbed(kind, helpers.plan(), workers).report()
  ("{collector.report()}", collector.suspects())
}

pub fn judged_merge(workers: [Merge]) -> (Text, List<Int>) {
  judged(:merge, workers.map(merge => Watcher.merge(merge)))
}
