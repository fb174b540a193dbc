import ./counter { Counter }
import ./hashing { Hasher }
import ./ledger { Ledger, Mismatch }
import ./order { Order, is_sorted }
import ./plan { Plan }
import ./records { Record, is_rising }
import ./report { Fault, Report }
import ./tally { Tally }

// Watches a stage that sorts records by rising key. The buckets count whole records, so the two
// sides agree if the records that left are the ones that entered.
pub type Sort {
  ledger: Ledger,
  entering: Counter,
  leaving: Counter,
  output: Order,
  entered: i128 = 0,
  left: i128 = 0,
}
  claim @output.allows_ties

pub fn Sort.new(stage: Str, plan: Plan) -> Sort {
  Sort {
    ledger: Ledger.new(stage, plan),
    entering: Counter.new(),
    leaving: Counter.new(),
    output: Order.with_ties(),
  }
}

// Watches a batch of records enter.
pub fn Sort.enter(edit self, records: [Record]) {
  @entering.add_all(edit @ledger.entered, @ledger.hasher, records, _ => {})
  @entered += records.size
}

// Like `enter`, and returns whether the batch's keys are in order.
internal fn Sort.enter_sorted(edit self, records: [Record]) -> Bool {
  claim result == is_rising(records)

  @entered += records.size
  count_sorted(edit @entering, edit @ledger.entered, @ledger.hasher, records)
}

// Watches a batch of records leave. They're next to each other in the output, and the first is at
// `position`. Batches may come in any order. Positions may be skipped, so workers that don't know
// how much the others will write can just start far apart.
pub fn Sort.leave(edit self, position: Size, records: [Record]) {
  is_in_order = count_sorted(edit @leaving, edit @ledger.left, @ledger.hasher, records)
  @left += records.size
  @output.add(position, records, is_in_order)
}

// Adds what another watcher of the same stage has seen, such as another thread's.
pub fn Sort.absorb(edit self, other: Sort) fails Mismatch {
  @ledger.absorb(other.ledger)
  other.settle(edit @ledger)
  @output.absorb(other.output)
  @entered = @entered.checked_add(other.entered) else panic("2^127 records entered")
  @left = @left.checked_add(other.left) else panic("2^127 records left")
}

// Judges the stage, once it has finished and all its other watchers have been absorbed.
pub fn Sort.report(self) -> Report { @ledger.report_of(@fault()) }

fn Sort.fault(self) -> Fault? {
  if @entered != @left { return :counts_differ(@entered, @left) }
  var ledger = copy @ledger
  @settle(edit ledger)
  ledger.fault() else @output.fault()
}

fn Sort.settle(self, edit ledger: Ledger) {
  @entering.settle(edit ledger.entered, @ledger.hasher)
  @leaving.settle(edit ledger.left, @ledger.hasher)
}

// Counts a batch, and returns whether its keys are in order.
fn count_sorted(
  edit counter: Counter,
  edit tally: Tally,
  hasher: Hasher,
  records: [Record],
) -> Bool {
  claim result == is_rising(records)

  var is_in_order = true
  counter.add_all(edit tally, hasher, records, piece => {
    invariant is_in_order == counter.feeder.did_pieces_rise

    is_in_order &= is_sorted(piece)
  })

  is_in_order
}
