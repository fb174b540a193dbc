import ./ledger { Ledger, Mismatch }
import ./order { Order }
import ./plan { Plan }
import ./records { Record, Total }
import ./report { Report }

// Watches a stage that adds up the values of each key. A key's values and its total go to the same
// buckets, so the two sides agree if the totals are right.
pub type Grouping { ledger: Ledger, output: Order }

pub fn Grouping.new(stage: Str, plan: Plan) -> Grouping {
  Grouping { ledger: Ledger.new(stage, plan), output: Order.without_ties() }
}

// Watches a batch of records enter.
pub fn Grouping.enter(edit self, records: [Record]) {
  hasher = @ledger.hasher
  @ledger.entered.add_all(records, record => hasher.of_key(record.key), record => record.value)
}

// Watches a batch of totals leave, in no particular order. Two totals for one key pass if they add
// up to the right one, since finding a repeat would take memory for every key.
pub fn Grouping.leave(edit self, totals: [Total]) {
  hasher = @ledger.hasher

  // The fast path takes the totals that fit in an Int, and the rest follow one by one.
  @ledger.left.add_all(totals, total => hasher.of_key(total.key), total => Int.of(total.sum) else 0)
  for total in totals {
    if Int.of(total.sum) is none { @ledger.left.add(hasher.of_key(total.key), total.sum) }
  }
}

// Like `leave`, for a stage whose output is sorted by key. This catches a repeated key too. The
// first total is at `position` in the output, as in `Sort.leave`.
pub fn Grouping.leave_sorted(edit self, position: Size, totals: [Total]) {
  @leave(totals)
  @output.add(position, totals, total => total.key)
}

// Adds what another watcher of the same stage has seen, such as another thread's.
pub fn Grouping.absorb(edit self, other: Grouping) fails Mismatch {
  @ledger.absorb(other.ledger)
  @output.absorb(other.output)
}

// Judges the stage, once it has finished and all its other watchers have been absorbed.
pub fn Grouping.report(self) -> Report { @ledger.report_of(@ledger.fault() else @output.fault()) }
