// Checks that a sequence is sorted, when its batches are seen in any order.
//
// Each batch is checked by itself, and then only its two ends are kept. Batches that touch are
// joined, so memory grows with the gaps between them, and not with the records.
import ./records { Record, keys_at, keys_before, is_rising }
import ./report { Fault }
import ./spans { Span, Spans }

pub type Order {
  allows_ties: Bool,
  spans: Spans,
  spans_after_join: Size = 0,
  // Only the lowest of each is kept, so that the fault doesn't depend on which batch came first.
  reused_at: Int? = none,
  misplaced_at: Int? = none,
}

pub fn Order.with_ties() -> Order { Order { allows_ties: true, spans: Spans.new() } }

pub fn Order.without_ties() -> Order { Order { allows_ties: false, spans: Spans.new() } }

// Sees a batch whose first item is at `position` in the sequence. A caller that has just found the
// batch to be in order can say so, and save reading it again.
pub fn Order.add<T>(
  edit self,
  position: Size,
  items: [T],
  key_of: fn(T) -> Int,
  is_known_in_order: Bool = false,
) {
  if items.is_empty() { return }
  if not is_known_in_order and first_misplaced(items, key_of, @allows_ties) is some(at) {
    @misplaced_at = lowest(@misplaced_at, position + at)
  }

  @spans.push(Span {
    start: position,
    end: position + items.size,
    first_key: key_of(items[0]),
    last_key: key_of(items[items.size - 1]),
  })

  // Waiting for the list to double keeps the cost of each batch low, however many gaps there are.
  if @spans.size > 2 * @spans_after_join + 16 { @join() }
}

pub fn Order.absorb(edit self, other: Order) {
  @reused_at = lowest(@reused_at, other.reused_at)
  @misplaced_at = lowest(@misplaced_at, other.misplaced_at)
  @spans.extend(other.spans)

  // The other threads wait for this, so a few watchers' spans are left for `fault` to sort once.
  if @spans.size > 2 * @spans_after_join + 8 * other.spans.size + 16 { @join() }
}

// A reused position is reported first, since it leaves no one sequence to call sorted or not.
pub fn Order.fault(self) -> Fault? {
  var reused_at = @reused_at, misplaced_at = @misplaced_at, end = 0, last_key: Int? = none
  var visited: ProofOnly<List<Span>> = proof_only([])
  @spans.by_start(edit visited, span => {
    // Positions may be skipped, so the keys on either side of a gap are neighbors too.
    if span.start < end {
      reused_at = lowest(reused_at, span.start)
    } else if last_key is some(before) and not may_follow(before, span.first_key, @allows_ties) {
      misplaced_at = lowest(misplaced_at, span.start)
    }

    (end, last_key) = (max(end, span.end), span.last_key)
  })

  if reused_at is some(position) { return :position_reused(position) }
  position = try misplaced_at
  if @allows_ties { :out_of_order(position) } else { :key_not_rising(position) }
}

// Sorts the spans, and joins those that touch or overlap.
fn Order.join(edit self) {
  unjoined = replace(edit @spans, Spans.new())
  var open: Span? = none
  var visited: ProofOnly<List<Span>> = proof_only([])
  unjoined.by_start(edit visited, span => {
    if edit open is some(last) and span.start <= last.end {
      if span.start < last.end {
        @reused_at = lowest(@reused_at, span.start)
      } else if not may_follow(last.last_key, span.first_key, @allows_ties) {
        @misplaced_at = lowest(@misplaced_at, span.start)
      }

      if span.end > last.end {
        last = Span { ..last, end: span.end, last_key: span.last_key }
      }
    } else {
      if open is some(closed) { @spans.push(closed) }
      open = span
    }
  })

  if open is some(closed) { @spans.push(closed) }
  @spans_after_join = @spans.size
}

simd fn first_misplaced<T>(items: [T], key_of: fn(T) -> Int, allows_ties: Bool) -> Size? {
  for at in 1..items.size {
    if not may_follow(key_of(items[at - 1]), key_of(items[at]), allows_ties) { return at }
  }

  none
}

inline fn may_follow(before: Int, key: Int, allows_ties: Bool) -> Bool {
  if allows_ties { before <= key } else { before < key }
}

fn lowest(a: Int?, b: Int?) -> Int? {
  if a is some(x) and b is some(y) { min(x, y) } else { a else b }
}

// Whether no key is less than the one before it.
pub inline fn is_sorted(records: [Record]) -> Bool {
  claim result == is_rising(records)

  if records.size <= 8 { return records.is_sorted_by(record => record.key) }

  // The last row overlaps the one before it, so that no records are left over.
  var earlier = [records[0].key; 8], falls = [0; 8], at: Size = 1
  while at + 8 <= records.size {
    invariant 1 <= at <= records.size and earlier[7] == records[at - 1].key
    invariant (every k in 0..8 { falls[k] == 0 }) == rises_before(records, at)

    keys = keys_at(records, at)
    before = keys_before(keys, earlier)
    prove every k in 0..8 { before[k] == records[at + k - 1].key } by { cases k }
    proof checks_a_row(records, at, at, keys, before)
    note_falls(edit falls, keys, before)

    earlier = keys
    at += 8
  }

  if at < records.size {
    keys = keys_at(records, records.size - 8)
    before = keys_at(records, records.size - 9)
    proof checks_a_row(records, at, records.size - 8, keys, before)
    note_falls(edit falls, keys, before)
  }

  var bits = 0
  for fall in falls { bits |= fall }
  prove (bits == 0) == every k in 0..8 { falls[k] == 0 }
  bits == 0
}

inline fn note_falls(edit falls: [Int; 8], keys: [Int; 8], before: [Int; 8]) {
  claim (every k in 0..8 { falls[k] == 0 })
    == ((every k in 0..8 { (old falls)[k] == 0 }) and every k in 0..8 { before[k] <= keys[k] })

  for k in 0..8 {
    falls[k] = if keys[k] < before[k] { 1 } else { falls[k] }
  }
}

spec fn rises_before(records: [Record], end: Int) -> Bool {
  require end <= records.size

  every at in 1..end { records[at - 1].key <= records[at].key }
}

proof fn checks_a_row(records: [Record], done: Int, start: Int, keys: [Int; 8], before: [Int; 8]) {
  require 1 <= start <= done <= start + 8 <= records.size
  require every k in 0..8 {
    keys[k] == records[start + k].key and before[k] == records[start + k - 1].key
  }

  claim rises_before(records, start + 8)
    == (rises_before(records, done) and every k in 0..8 { before[k] <= keys[k] })

  prove every at in start..start + 8 {
    records[at].key == keys[at - start] and records[at - 1].key == before[at - start]
  }
}
