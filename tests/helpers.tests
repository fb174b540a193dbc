// Plain versions of the jobs that the package checks. They use none of its code.
import batchcheck { Plan, Record, Total }

// With this plan, no test will ever see a miss.
pub fn strict_plan(seed: u64 = 1) -> Plan { Plan.new(1e-18, seed) }

pub fn records_of(pairs: [(Int, Int)]) -> List<Record> {
  pairs.map(((key, value)) => Record { key, value })
}

pub fn totals_of(records: [Record]) -> List<Total> {
  var sums = Map<Int, i128>()
  for record in records { sums.get_or_insert(record.key, 0) += record.value }
  sums.map((key, sum) => Total { key, sum })
}

pub fn sorted_by_key(records: [Record]) -> List<Record> { records.sorted_by(record => record.key) }
