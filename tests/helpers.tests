// What several files of tests share.
import batchcheck { Collector, Kind, Merge, Plan, Record, Sort, Total }

pub fn plan(seed: u64 = 1) -> Plan { Plan.new(1e-9, seed) }

// With this plan, no test will ever see a miss.
pub fn strict_plan(seed: u64 = 1) -> Plan { Plan.new(1e-18, seed) }

pub fn records_of(pairs: [(Int, Int)]) -> List<Record> {
  pairs.map(((key, value)) => Record { key, value })
}

pub fn with_keys(keys: [Int], value: Int = 1) -> List<Record> {
  keys.map(key => Record { key, value })
}

// These two are plain versions of the jobs that the package checks. They use none of its code.
pub fn totals_of(records: [Record]) -> List<Total> {
  var sums = Map<Int, i128>()
  for record in records { sums.get_or_insert(record.key, 0) += record.value }
  sums.map((key, sum) => Total { key, sum })
}

pub fn sorted_by_key(records: [Record]) -> List<Record> { records.sorted_by(record => record.key) }

// What the tests call a stage of each kind.
pub table stage_name(kind: Kind) -> Str {
  :grouping => "total"
  :sort     => "sort"
  :merge    => "merge"
}

// A worker of a sort sees some keys enter, and some batches of keys leave at their positions.
pub fn sorter(entering: [Int], leaving: [(Size, List<Int>)]) -> Sort {
  var sort = Sort.new("sort", plan())
  sort.enter(with_keys(entering))
  for (position, keys) in leaving { sort.leave(position, with_keys(keys)) }
  sort
}

// The same for a merge, where each batch that enters is a run, a position and some keys.
pub fn merger(entering: [(Int, Size, List<Int>)], leaving: [(Size, List<Int>)]) -> Merge {
  var merge = Merge.new("merge", plan())
  for (run, position, keys) in entering { merge.enter(run, position, with_keys(keys)) }
  for (position, keys) in leaving { merge.leave(position, with_keys(keys)) }
  merge
}

pub fn collected(kind: Kind, workers: Int, receipts: [List<u8>]) -> Collector {
  var collector = Collector.new(kind, stage_name(kind), plan(), workers)
  for receipt in receipts { collector.collect(receipt) }
  collector
}
