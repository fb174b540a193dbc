import ./ledger { Ledger, Mismatch }
import ./plan { Plan }
import ./records { Record, Total }
import ./report { Report }

// Watches a stage that adds up the values of each key. A key's values and its total go to the same
// buckets, so the two sides agree if the totals are right.
pub type Grouping { ledger: Ledger }

pub fn Grouping.new(stage: Str, plan: Plan) -> Grouping {
  Grouping { ledger: Ledger.new(stage, plan) }
}

// Watches a batch of records enter.
pub fn Grouping.enter(edit self, records: [Record]) {
  hasher = @ledger.hasher
  @ledger.entered.add_all(records, record => hasher.of_key(record.key), record => record.value)
}

// Watches a batch of totals leave, in no particular order.
pub fn Grouping.leave(edit self, totals: [Total]) {
  hasher = @ledger.hasher
  for total in totals { @ledger.left.add(hasher.of_key(total.key), total.sum) }
}

// Adds what another watcher of the same stage has seen, such as another thread's.
pub fn Grouping.absorb(edit self, other: Grouping) fails Mismatch { @ledger.absorb(other.ledger) }

// Judges the stage, once it has finished and all its other watchers have been absorbed.
pub fn Grouping.report(self) -> Report { @ledger.report_of(@ledger.fault()) }
