import ./counter { Counter }
import ./envelope
import ./hashing { Hasher }
import ./judge { judge }
import ./ledger { Ledger, Mismatch }
import ./order { Order }
import ./plan { Plan }
import ./records { Record, is_rising, keys_at, keys_before, keys_of }
import ./report { Report }
import ./runs { Runs }
import ./spans { Span }
import ./specs/seen { Seen, cells_of }
import ./specs/sequence { is_in_order, placed }
import ./summary { Summary, is_receipt_of }
import ./tally { Tally }
import ./workers { WorkerError }

// Watches a stage that sorts records by rising key. The buckets count whole records, so the two
// sides agree if the records that left are the ones that entered.
pub type Sort {
  internal readonly ledger: Ledger,
  entering: Counter,
  leaving: Counter,
  output: Order,
  entered: i128 = 0,
  left: i128 = 0,
  // For proofs: all the records that it, or a watcher that it absorbed, saw enter and leave.
  internal readonly records_in: ProofOnly<List<Record>> = proof_only([]),
  internal readonly records_out: ProofOnly<List<Record>> = proof_only([]),
}
  claim @output.is_trusted and @output.allows_ties and @ledger.has_all_checks()
  claim @entered == @records_in.size and @left == @records_out.size
  claim has_counted(@entering, @ledger.entered, @ledger.hasher, @records_in)
  claim has_counted(@leaving, @ledger.left, @ledger.hasher, @records_out)

// Whether each cell has had just what these records add to it, or is owed it by the counter.
spec fn has_counted(counter: Counter, tally: Tally, hasher: Hasher, records: [Record]) -> Bool {
  every cell in 0..tally.cells() {
    tally.exact(cell) + counter.held(hasher, cell) == hasher.counted(records, cell)
  }
}

// The position and the key of each record that it saw leave.
internal spec fn Sort.places(self) -> [Span] { @output.seen }

internal spec fn Sort.stage(self) -> [u8] { @ledger.stage }

internal spec fn Sort.plan(self) -> Plan { @ledger.plan }

internal spec fn Sort.seen(self) -> Seen {
  Seen {
    kind: :sort,
    stage: @stage(),
    plan: @plan(),
    entered: @records_in.size,
    left: @records_out.size,
    sums_in: range_list(0, cells_of(@plan()))
      .map(cell => @ledger.hasher.counted(@records_in, cell)),
    sums_out: range_list(0, cells_of(@plan()))
      .map(cell => @ledger.hasher.counted(@records_out, cell)),
    places: @places(),
    shares: [],
  }
}

// Whether none of the plan's checks can tell what entered from what left.
internal spec fn Sort.checks_agree(self) -> Bool {
  every cell in 0..16 * @plan().configuration.layers {
    @ledger.confuses(
      cell,
      @ledger.hasher.counted(@records_in, cell),
      @ledger.hasher.counted(@records_out, cell),
    )
  }
}

// Whether it has seen what it had before, and these too.
internal spec fn Sort.has_also_seen(
  self,
  before: Sort,
  entered: [Record],
  left: [Record],
  places: [Span],
) -> Bool {
  @stage() == before.stage()
    and @plan() == before.plan()
    and @records_in == before.records_in + entered
    and @records_out == before.records_out + left
    and @places() == before.places() + places
}

pub fn Sort.new(stage: Str, plan: Plan) -> Sort {
  claim result.stage() == stage and result.plan() == plan
  claim result.records_in.size == 0 and result.records_out.size == 0 and result.places().size == 0

  Sort {
    ledger: Ledger.new(stage, plan),
    entering: Counter.new(),
    leaving: Counter.new(),
    output: Order.with_ties(),
  }
}

// Watches a batch of records enter.
pub fn Sort.enter(edit self, records: [Record]) {
  claim @has_also_seen(old self, records, [], [])

  @entering.add_all(edit @ledger.entered, @ledger.hasher, records, _ => {})
  @entered += records.size
  @records_in = proof_only(@records_in + records)
}

// Like `enter`, and returns whether the batch's keys are in order.
internal fn Sort.enter_sorted(edit self, records: [Record]) -> Bool {
  claim @has_also_seen(old self, records, [], [])
  claim result == is_rising(records)

  @entered += records.size
  @records_in = proof_only(@records_in + records)
  count_sorted(edit @entering, edit @ledger.entered, @ledger.hasher, records)
}

// Watches a batch of records leave. They're next to each other in the output, and the first is at
// `position`. Batches may come in any order. Positions may be skipped, so workers that don't know
// how much the others will write can just start far apart.
pub fn Sort.leave(edit self, position: Size, records: [Record]) {
  claim @has_also_seen(old self, [], records, placed(position, keys_of(records)))

  is_sorted_batch = count_sorted(edit @leaving, edit @ledger.left, @ledger.hasher, records)
  @left += records.size
  @records_out = proof_only(@records_out + records)
  @output.add(position, records, is_sorted_batch)
}

// Adds what another watcher of the same stage has seen, such as another thread's.
pub fn Sort.absorb(edit self, other: Sort) fails Mismatch {
  claim succeeds == ((old self).stage() == other.stage() and (old self).plan() == other.plan())
  claim if fails { identical(self, old self) }
  claim if succeeds {
    @has_also_seen(old self, other.records_in, other.records_out, other.places())
  }

  @ledger.absorb(other.ledger)
  other.settle(edit @ledger)
  @output.absorb(other.output)
  @entered = @entered.checked_add(other.entered) else panic("2^127 records entered")
  @left = @left.checked_add(other.left) else panic("2^127 records left")
  @records_in = proof_only(@records_in + other.records_in)
  @records_out = proof_only(@records_out + other.records_out)
}

// Judges the stage, once it has finished and all its other watchers have been absorbed.
pub fn Sort.report(self) -> Report {
  spec is_ordered = is_in_order(@places(), true)

  // A correct sort is never accused.
  claim if is_permutation(@records_in, @records_out) and is_ordered { result is :passed }

  // Disorder is always caught, and so is any fault that even one of the plan's checks can see.
  claim (result is :passed)
    == (@records_in.size == @records_out.size and @checks_agree() and is_ordered)
  claim result is :passed or (result is :failed(stage, _) and stage == @stage())
  claim result is not :failed(_, :entered_twice(_, _))
  claim if result is :failed(_, :out_of_order(_)) {
    @records_in.size == @records_out.size and @checks_agree()
  }

  @report_with(Runs.new())
}

// Like `report`, for a merge whose records entered in these runs.
internal fn Sort.report_with(self, runs: Runs) -> Report {
  judge(@ledger.stage, @entered, @left, @is_balanced(), @output, runs)
}

// Returns bytes that stand for all that it has seen or absorbed, for a Collector in any process.
// `worker` says which of the stage's `workers` this is, counting from 0.
pub fn Sort.receipt(self, worker: Int, workers: Int) -> List<u8> fails WorkerError {
  claim succeeds == (0 <= worker < workers <= 1_000_000)
  claim if succeeds { envelope.is_intact(result) }
  claim if succeeds and @seen().is_countable() { is_receipt_of(result, @seen(), worker, workers) }

  @summary().write(worker, workers)
}

internal fn Sort.summary(self) -> Summary {
  claim result.is_sound() and result.fits_its_kind() and result.seen() == @seen()

  var ledger = copy @ledger
  @settle(edit ledger)
  Summary { kind: :sort, ledger, entered: @entered, left: @left, output: @output }
}

// Whether what left matches what entered, in its count and its sums.
fn Sort.is_balanced(self) -> Bool {
  claim result == (@entered == @left and @checks_agree())
  claim if is_permutation(@records_in, @records_out) { result }

  // The same records add the same to each cell, in any order.
  prove if is_permutation(@records_in, @records_out) { @checks_agree() }
  if @entered != @left { return false }
  var ledger = copy @ledger
  @settle(edit ledger)
  prove every cell in 0..@ledger.cells() {
    ledger.confuses(cell, ledger.entered.exact(cell), ledger.left.exact(cell)) == @ledger.confuses(
      cell,
      @ledger.hasher.counted(@records_in, cell),
      @ledger.hasher.counted(@records_out, cell),
    )
  }

  ledger.sums_agree()
}

fn Sort.settle(self, edit ledger: Ledger) {
  @entering.settle(edit ledger.entered, @ledger.hasher)
  @leaving.settle(edit ledger.left, @ledger.hasher)
}

// Counts a batch, and returns whether its keys are in order.
fn count_sorted(
  edit counter: Counter,
  edit tally: Tally,
  hasher: Hasher,
  records: [Record],
) -> Bool {
  claim result == is_rising(records) and tally.is_like(old tally)
  claim every cell in 0..tally.cells() {
    tally.exact(cell) + counter.held(hasher, cell)
      == (old tally).exact(cell) + (old counter).held(hasher, cell) + hasher.counted(records, cell)
  }

  var is_sorted_so_far = true
  counter.add_all(edit tally, hasher, records, piece => {
    invariant is_sorted_so_far == counter.feeder.did_pieces_rise

    is_sorted_so_far &= is_sorted(piece)
  })

  is_sorted_so_far
}

// Whether no key is less than the one before it.
inline fn is_sorted(records: [Record]) -> Bool {
  claim result == is_rising(records)

  if records.size <= 8 { return records.is_sorted_by(record => record.key) }

  // The last row overlaps the one before it, so that no records are left over.
  var earlier = [records[0].key; 8], falls = [0; 8], at: Size = 1
  while at + 8 <= records.size {
    invariant 1 <= at <= records.size and earlier[7] == records[at - 1].key
    invariant (every k in 0..8 { falls[k] == 0 }) == rises_before(records, at)

    keys = keys_at(records, at)
    before = keys_before(keys, earlier)
    note_falls(edit falls, keys, before)

    earlier = keys
    at += 8
  }

  if at < records.size {
    keys = keys_at(records, records.size - 8)
    before = keys_at(records, records.size - 9)
    note_falls(edit falls, keys, before)
  }

  var bits = 0
  for fall in falls { bits |= fall }
  prove (bits == 0) == every k in 0..8 { falls[k] == 0 }
  bits == 0
}

spec fn rises_before(records: [Record], end: Int) -> Bool {
  require end <= records.size

  every at in 1..end { records[at - 1].key <= records[at].key }
}

inline fn note_falls(edit falls: [Int; 8], keys: [Int; 8], before: [Int; 8]) {
  claim (every k in 0..8 { falls[k] == 0 })
    == ((every k in 0..8 { (old falls)[k] == 0 }) and every k in 0..8 { before[k] <= keys[k] })

  for k in 0..8 {
    falls[k] = if keys[k] < before[k] { 1 } else { falls[k] }
  }
}
