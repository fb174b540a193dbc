part proofs/grouping

import ./adder { Adder }
import ./envelope
import ./feeder { block_size }
import ./hashing { Hasher }
import ./judge { judge }
import ./ledger { Ledger, Mismatch }
import ./order { Order }
import ./plan { Plan }
import ./records { Record, Total, keys_of }
import ./report { Report }
import ./runs { Runs }
import ./spans { Span }
import ./specs/cell { Cell, contribution }
import ./specs/seen { Seen, cells_of }
import ./specs/sequence { is_in_order, placed }
import ./summary { Summary, is_receipt_of }
import ./tally { Tally }
import ./workers { WorkerError }

// Watches a stage that adds up the values of each key. A key's values and its total go to the same
// buckets, so the two sides agree if the totals are right.
pub type Grouping {
  ledger: Ledger,
  entering: Adder,
  leaving: Adder,
  output: Order,
  // For proofs: all that it, or a watcher that it absorbed, saw enter and leave.
  internal readonly records_in: ProofOnly<List<Record>> = proof_only([]),
  internal readonly totals_out: ProofOnly<List<Total>> = proof_only([]),
}
  claim @output.is_trusted and not @output.allows_ties and @ledger.has_all_checks()
  claim every cell in 0..@ledger.cells() {
    @ledger.entered.exact(cell) + @entering.held(@ledger.hasher, cell)
      == @ledger.hasher.added(@records_in, cell)
  }
  claim every cell in 0..@ledger.cells() {
    @ledger.left.exact(cell) + @leaving.held(@ledger.hasher, cell)
      == totaled(@totals_out, @ledger.hasher, cell)
  }

// What some totals add to a cell.
spec fn totaled(totals: [Total], hasher: Hasher, cell: Cell) -> Int {
  totals.sum(total => contribution(cell, hasher.key_hash(total.key), total.sum))
}

// Whether each key's totals add up to its values.
internal spec fn are_right(records: [Record], totals: [Total]) -> Bool {
  every key: Int { sum_of_values(records, key) == sum_of_totals(totals, key) }
}

spec fn sum_of_values(records: [Record], key: Int) -> Int {
  records.sum(record => if record.key == key { record.value } else { 0 })
}

spec fn sum_of_totals(totals: [Total], key: Int) -> Int {
  totals.sum(total => if total.key == key { total.sum } else { 0 })
}

// The position and the key of each total that `leave_sorted` saw.
internal spec fn Grouping.places(self) -> [Span] { @output.seen }

internal spec fn Grouping.stage(self) -> [u8] { @ledger.stage }

internal spec fn Grouping.plan(self) -> Plan { @ledger.plan }

internal spec fn Grouping.seen(self) -> Seen {
  Seen {
    kind: :grouping,
    stage: @stage(),
    plan: @plan(),
    entered: 0,
    left: 0,
    sums_in: range_list(0, cells_of(@plan())).map(cell => @ledger.hasher.added(@records_in, cell)),
    sums_out: range_list(0, cells_of(@plan()))
      .map(cell => totaled(@totals_out, @ledger.hasher, cell)),
    places: @places(),
    shares: [],
  }
}

// Whether none of the plan's checks can tell what entered from what left.
internal spec fn Grouping.checks_agree(self) -> Bool {
  every cell in 0..16 * @plan().configuration.layers {
    @ledger.confuses(
      cell,
      @ledger.hasher.added(@records_in, cell),
      totaled(@totals_out, @ledger.hasher, cell),
    )
  }
}

// Whether it has seen what it had before, and these too.
internal spec fn Grouping.has_also_seen(
  self,
  before: Grouping,
  entered: [Record],
  left: [Total],
  places: [Span],
) -> Bool {
  @stage() == before.stage()
    and @plan() == before.plan()
    and @records_in == before.records_in + entered
    and @totals_out == before.totals_out + left
    and @places() == before.places() + places
}

pub fn Grouping.new(stage: Str, plan: Plan) -> Grouping {
  claim result.stage() == stage and result.plan() == plan
  claim result.records_in.size == 0 and result.totals_out.size == 0 and result.places().size == 0

  Grouping {
    ledger: Ledger.new(stage, plan),
    entering: Adder.new(),
    leaving: Adder.new(),
    output: Order.without_ties(),
  }
}

// Watches a batch of records enter.
pub fn Grouping.enter(edit self, records: [Record]) {
  claim @has_also_seen(old self, records, [], [])

  @entering.add_all(edit @ledger.entered, @ledger.hasher, records)
  @records_in = proof_only(@records_in + records)
}

// Watches a batch of totals leave, in no particular order. Two totals for one key pass if they add
// up to the right one, since finding a repeat would take memory for every key.
pub fn Grouping.leave(edit self, totals: [Total]) {
  claim @has_also_seen(old self, [], totals, [])

  add_totals(edit @leaving, edit @ledger.left, @ledger.hasher, totals)
  @totals_out = proof_only(@totals_out + totals)
}

// Like `leave`, for a stage whose output is sorted by key. This catches a repeated key too. The
// first total is at `position` in the output, as in `Sort.leave`.
pub fn Grouping.leave_sorted(edit self, position: Size, totals: [Total]) {
  claim @has_also_seen(old self, [], totals, placed(position, keys_of(totals)))

  @leave(totals)
  @output.add(position, totals)
}

// Adds what another watcher of the same stage has seen, such as another thread's.
pub fn Grouping.absorb(edit self, other: Grouping) fails Mismatch {
  claim succeeds == ((old self).stage() == other.stage() and (old self).plan() == other.plan())
  claim if fails { identical(self, old self) }
  claim if succeeds {
    @has_also_seen(old self, other.records_in, other.totals_out, other.places())
  }

  @ledger.absorb(other.ledger)
  other.settle(edit @ledger)
  @output.absorb(other.output)
  @records_in = proof_only(@records_in + other.records_in)
  @totals_out = proof_only(@totals_out + other.totals_out)
}

// Judges the stage, once it has finished and all its other watchers have been absorbed.
pub fn Grouping.report(self) -> Report {
  spec is_ordered = is_in_order(@places(), false)

  // A correct grouping is never accused.
  claim if are_right(@records_in, @totals_out) and is_ordered { result is :passed }

  // Disorder is always caught, and so is any fault that even one of the plan's checks can see.
  claim (result is :passed) == (@checks_agree() and is_ordered)
  claim result is :passed or (result is :failed(stage, _) and stage == @stage())

  proof if are_right(@records_in, @totals_out) { right_totals_agree(self) }
  var ledger = copy @ledger
  @settle(edit ledger)
  prove every cell in 0..@ledger.cells() {
    ledger.confuses(cell, ledger.entered.exact(cell), ledger.left.exact(cell)) == @ledger.confuses(
      cell,
      @ledger.hasher.added(@records_in, cell),
      totaled(@totals_out, @ledger.hasher, cell),
    )
  }

  judge(ledger.stage, 0, 0, ledger.sums_agree(), @output, Runs.new())
}

// Returns bytes that stand for all that it has seen or absorbed, for a Collector in any process.
// `worker` says which of the stage's `workers` this is, counting from 0.
pub fn Grouping.receipt(self, worker: Int, workers: Int) -> List<u8> fails WorkerError {
  claim succeeds == (0 <= worker < workers <= 1_000_000)
  claim if succeeds { envelope.is_intact(result) }
  claim if succeeds and @seen().is_countable() { is_receipt_of(result, @seen(), worker, workers) }

  @summary().write(worker, workers)
}

internal fn Grouping.summary(self) -> Summary {
  claim result.is_sound() and result.fits_its_kind() and result.seen() == @seen()

  var ledger = copy @ledger
  @settle(edit ledger)
  Summary { kind: :grouping, ledger, output: @output }
}

fn Grouping.settle(self, edit ledger: Ledger) {
  @entering.settle(edit ledger.entered, @ledger.hasher)
  @leaving.settle(edit ledger.left, @ledger.hasher)
}

fn add_totals(edit adder: Adder, edit tally: Tally, hasher: Hasher, totals: [Total]) {
  claim tally.is_like(old tally)
  claim every cell in 0..tally.cells() {
    tally.exact(cell) + adder.held(hasher, cell)
      == (old tally).exact(cell) + (old adder).held(hasher, cell) + totaled(totals, hasher, cell)
  }

  var records = [Record { key: 0, value: 0 }; block_size]
  for block in 0..totals.size.ceil_div(block_size) {
    invariant every cell in 0..tally.cells() {
      tally.exact(cell) + adder.held(hasher, cell)
        == (old tally).exact(cell)
          + (old adder).held(hasher, cell)
          + totaled(totals[..min(block * block_size, totals.size)], hasher, cell)
    }

    start = block * block_size
    chunk = totals[start..min(start + block_size, totals.size)]
    spec before = tally
    for at, total in chunk {
      invariant every cell in 0..tally.cells() {
        tally.exact(cell) + hasher.added(records[..at], cell)
          == before.exact(cell) + totaled(chunk[..at], hasher, cell)
      }

      totals.prefetch(start + at + 2 * block_size)
      records[at] = Record { key: total.key, value: Int.of(total.sum) else 0 }
      prove hasher.key_hash(total.key) == hasher.of_key(total.key)

      // The rare total that doesn't fit in a record is added by itself.
      if Int.of(total.sum) is none { tally.add(hasher.of_key(total.key), total.sum) }
    }

    adder.add_all(edit tally, hasher, records[..chunk.size])
  }
}
