import ./adder { Adder }
import ./feeder { block_size }
import ./ledger { Ledger, Mismatch }
import ./order { Order }
import ./plan { Plan }
import ./records { Record, Total }
import ./report { Report }

// Watches a stage that adds up the values of each key. A key's values and its total go to the same
// buckets, so the two sides agree if the totals are right.
pub type Grouping { ledger: Ledger, entering: Adder, leaving: Adder, output: Order }
  claim not @output.allows_ties

pub fn Grouping.new(stage: Str, plan: Plan) -> Grouping {
  Grouping {
    ledger: Ledger.new(stage, plan),
    entering: Adder.new(),
    leaving: Adder.new(),
    output: Order.without_ties(),
  }
}

// Watches a batch of records enter.
pub fn Grouping.enter(edit self, records: [Record]) {
  @entering.add_all(edit @ledger.entered, @ledger.hasher, records)
}

// Watches a batch of totals leave, in no particular order. Two totals for one key pass if they add
// up to the right one, since finding a repeat would take memory for every key.
pub fn Grouping.leave(edit self, totals: [Total]) {
  var records = [Record { key: 0, value: 0 }; block_size]
  for start in 0..totals.size by block_size {
    chunk = totals[start..min(start + block_size, totals.size)]
    for at, total in chunk {
      totals.prefetch(start + at + 2 * block_size)
      records[at] = Record { key: total.key, value: Int.of(total.sum) else 0 }

      // The rare total that doesn't fit in a record is added by itself.
      if Int.of(total.sum) is none {
        @ledger.left.add(@ledger.hasher.of_key(total.key), total.sum)
      }
    }

    @leaving.add_all(edit @ledger.left, @ledger.hasher, records[..chunk.size])
  }
}

// Like `leave`, for a stage whose output is sorted by key. This catches a repeated key too. The
// first total is at `position` in the output, as in `Sort.leave`.
pub fn Grouping.leave_sorted(edit self, position: Size, totals: [Total]) {
  @leave(totals)
  @output.add(position, totals)
}

// Adds what another watcher of the same stage has seen, such as another thread's.
pub fn Grouping.absorb(edit self, other: Grouping) fails Mismatch {
  @ledger.absorb(other.ledger)
  other.settle(edit @ledger)
  @output.absorb(other.output)
}

// Judges the stage, once it has finished and all its other watchers have been absorbed.
pub fn Grouping.report(self) -> Report {
  var ledger = copy @ledger
  @settle(edit ledger)
  ledger.report_of(ledger.fault() else @output.fault())
}

fn Grouping.settle(self, edit ledger: Ledger) {
  @entering.settle(edit ledger.entered, @ledger.hasher)
  @leaving.settle(edit ledger.left, @ledger.hasher)
}
