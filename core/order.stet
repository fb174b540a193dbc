// Checks that a sequence is sorted, when its batches are seen in any order.
//
// Each batch is checked by itself, and then only its two ends are kept. Batches that touch are
// joined, so memory grows with the gaps between them, and not with the records.
part proofs/order, proofs/reuse

import ./records { Keyed, keys_of }
import ./report { Fault }
import ./spans { Span, Spans, are_by_start }
import ./specs/positions { count_alike, covering, covers, is_known, none_is_empty, times_used }
import ./specs/sequence {
  are_sound, is_chain, is_in_order, is_sound, keys_rise, placed, precedes, stand_for,
}

pub type Order {
  pub readonly allows_ties: Bool,
  spans: Spans,
  // How many its last join left, or that of an order that it absorbed since, if that left more.
  spans_after_join: Size = 0,
  // Only the lowest of each is kept, so that the fault doesn't depend on which batch came first.
  reused_at: Int? = none,
  misplaced_at: Int? = none,
  // For proofs: every item that it has been shown.
  pub readonly seen: ProofOnly<List<Span>> = proof_only([]),
  // For proofs: that no unsorted batch was said to be in order, and no order of the other kind was
  // absorbed. Each watcher claims this of its own.
  pub readonly is_trusted: ProofOnly<Bool> = proof_only(true),
}
  claim if @is_trusted {
    stand_for(is_clean(@reused_at, @misplaced_at), @spans.all(), @seen, @allows_ties)
  }
  claim none_is_empty(@spans.all())

// How often it has seen a position used, if it knows: 0, 1 or more.
pub spec fn Order.times_used(self, position: Int) -> Int {
  times_used(@reused_at, @spans.all(), position)
}

pub spec fn Order.knows(self, position: Int) -> Bool { is_known(@reused_at, position) }

// All that matters about an order, as plain data for a receipt.
pub data Outline { spans: List<Span>, reused_at: Int?, misplaced_at: Int? }

pub spec fn Outline.times_used(self, position: Int) -> Int {
  times_used(@reused_at, @spans, position)
}

pub spec fn Outline.knows(self, position: Int) -> Bool { is_known(@reused_at, position) }

pub spec fn Outline.makes_sense(self) -> Bool {
  not is_clean(@reused_at, @misplaced_at) or are_sound(@spans)
}

// What an order that's made from it is taken to have seen: its spans, or after a fault, any two
// items that clash.
pub spec fn Outline.items(self) -> [Span] {
  item = Span { start: 0, end: 1, first_key: 0, last_key: 0 }
  if is_clean(@reused_at, @misplaced_at) { @spans } else { [item, item] }
}

// Whether it says all that matters about some items.
pub spec fn Outline.stands_for(self, seen: [Span], allows_ties: Bool) -> Bool {
  @makes_sense() and stand_for(true, @items(), seen, allows_ties)
}

spec fn is_clean(reused_at: Int?, misplaced_at: Int?) -> Bool {
  reused_at is none and misplaced_at is none
}

pub fn Order.with_ties() -> Order { Order.new(true) }

pub fn Order.without_ties() -> Order { Order.new(false) }

pub fn Order.new(allows_ties: Bool) -> Order {
  claim result.allows_ties == allows_ties and result.seen.size == 0 and result.is_trusted

  Order { allows_ties, spans: Spans.new() }
}

// Sees a batch whose first item is at `position` in the sequence. A caller that has just found the
// batch to be in order can say so, and save reading it again.
pub fn Order.add<T: Keyed>(edit self, position: Size, items: [T], is_known_in_order: Bool = false) {
  spec keys = keys_of(items)
  claim if old @is_trusted and (not is_known_in_order or keys_rise(keys, @allows_ties)) {
    @is_trusted
  }

  claim @allows_ties == old @allows_ties and @seen == old @seen + placed(position, keys)
  claim every at: Int {
    is_in_batch = position <= at < position + items.size
    if @knows(at) {
      (old self).knows(at)
        and count_alike(@times_used(at), (old self).times_used(at) + Int(is_in_batch))
    }
  }

  if items.is_empty() { return }
  if not is_known_in_order and first_misplaced(items, @allows_ties) is some(at) {
    @misplaced_at = lowest(@misplaced_at, position + at)
  }

  span = Span {
    start: position,
    end: position + items.size,
    first_key: items[0].order_key(),
    last_key: items[items.size - 1].order_key(),
  }

  proof if @is_trusted { adds_a_batch(old self, span, position, keys) }
  @is_trusted = proof_only(@is_trusted and (not is_known_in_order or keys_rise(keys, @allows_ties)))
  @spans.push(span)
  @seen = proof_only(@seen + placed(position, keys))

  // Waiting for the list to double keeps the cost of each batch low, however many gaps there are.
  if @spans.size > 2 * @spans_after_join + 16 { @join() }
}

pub fn Order.absorb(edit self, other: Order) {
  claim @is_trusted == (old @is_trusted and other.is_trusted and @allows_ties == other.allows_ties)
  claim @allows_ties == old @allows_ties and @seen == old @seen + other.seen
  claim every at: Int {
    if @knows(at) {
      (old self).knows(at)
        and other.knows(at)
        and count_alike(@times_used(at), (old self).times_used(at) + other.times_used(at))
    }
  }

  @is_trusted = proof_only(@is_trusted and other.is_trusted and @allows_ties == other.allows_ties)
  proof if @is_trusted { adds_another(old self, other) }
  @seen = proof_only(@seen + other.seen)
  @reused_at = lowest(@reused_at, other.reused_at)
  @misplaced_at = lowest(@misplaced_at, other.misplaced_at)
  @spans.extend(other.spans)

  // The other threads wait for this, so a few watchers' spans are left for `fault` to sort once.
  @spans_after_join = max(@spans_after_join, other.spans_after_join)
  if @spans.size > 8 * (@spans_after_join + 16) { @join() }
}

// A reused position is reported first, since it leaves no one sequence to call sorted or not.
pub fn Order.fault(self) -> Fault? {
  // Disorder is always found, and nothing else is called disorder.
  claim if @is_trusted { (result is none) == is_in_order(@seen, @allows_ties) }
  claim result is none | some(:position_reused(_) | :out_of_order(_) | :key_not_rising(_))

  // If any position was used twice, it names the lowest.
  claim if result is some(:position_reused(reused)) {
    every at: Int {
      at > reused or (@knows(at) and (@times_used(at) > 1) == (at == reused))
    }
  } else {
    every at: Int { @knows(at) and @times_used(at) <= 1 }
  }

  var reused_at = @reused_at, misplaced_at = @misplaced_at, end = 0, last_key: Int? = none
  var visited: ProofOnly<List<Span>> = proof_only([])
  @spans.by_start(edit visited, span => {
    invariant is_clean(reused_at, misplaced_at)
        == (is_clean(@reused_at, @misplaced_at) and is_chain(visited, @allows_ties))
      or not are_sound(visited)
    invariant is_clean(@reused_at, @misplaced_at) or not is_clean(reused_at, misplaced_at)
    invariant if visited.last() is some(last) {
      last_key == last.last_key
        and (end == last.end or not is_clean(reused_at, misplaced_at) or not are_sound(visited))
    } else {
      end == 0 and last_key is none
    }

    // `reused_at` is the lowest position that the spans so far have used twice.
    invariant has_swept(@reused_at, reused_at, end, visited)

    proof sweeps_next(@reused_at, reused_at, end, visited, span)

    // Positions may be skipped, so the keys on either side of a gap are neighbors too.
    if span.start < end {
      reused_at = lowest(reused_at, span.start)
    } else if last_key is some(before) and not may_follow(before, span.first_key, @allows_ties) {
      misplaced_at = lowest(misplaced_at, span.start)
    }

    (end, last_key) = (max(end, span.end), span.last_key)
  })

  proof if @is_trusted { chain_gives_verdict(self, visited) }
  proof arrival_keeps_uses(visited, @spans.all())
  if reused_at is some(position) { return :position_reused(position) }
  position = try misplaced_at
  if @allows_ties { :out_of_order(position) } else { :key_not_rising(position) }
}

// The lowest position that was used twice.
pub fn Order.first_reuse(self) -> Int? {
  claim every at: Int {
    if is_known(result, at) { @knows(at) and (@times_used(at) > 1) == (result == at) }
  }

  // A merge may have a million runs that each came in one piece, and those need no sorting.
  if @spans.is_single() { return @reused_at }
  if @fault() is some(:position_reused(position)) { position } else { none }
}

// Has one span for each stretch between gaps, lowest first. Unless a position was reused, it's the
// same however the items were batched. Keys aren't compared across a gap, which another worker may
// yet fill.
pub fn Order.outline(self) -> Outline {
  claim if @is_trusted { result.stands_for(@seen, @allows_ties) }
  claim every at: Int {
    if result.knows(at) {
      @knows(at) and count_alike(result.times_used(at), @times_used(at))
    }
  }

  var joined = copy self
  joined.join()
  outline = Outline {
    spans: joined.spans.list(),
    reused_at: joined.reused_at,
    misplaced_at: joined.misplaced_at,
  }

  outline
}

// Whether it has no fault, and lists its spans lowest first, as `outline` does. That's much quicker
// to tell than what `fault` would say, since nothing needs sorting.
pub fn Outline.is_plainly_in_order(self, allows_ties: Bool) -> Bool {
  claim if result and @makes_sense() { is_in_order(@items(), allows_ties) }
  claim if result and @makes_sense() {
    every position: Int { @times_used(position) <= 1 }
  }

  if @reused_at is not none or @misplaced_at is not none { return false }
  for at in 1..@spans.size {
    (before, span) = (@spans[at - 1], @spans[at])
    if span.start < before.end or not may_follow(before.last_key, span.first_key, allows_ties) {
      return false
    }
  }

  proof if @makes_sense() { sequence.neighbors_decide(@spans, allows_ties) }
  proof if @makes_sense() { chain_has_no_reuse(@spans, allows_ties) }
  true
}

// Returns none if an outline that has found no fault has a span that's empty, or whose keys fall.
pub fn Order.from_outline(outline: Outline, allows_ties: Bool) -> Order? {
  claim (result is not none) == outline.makes_sense()
  claim if result is some(order) {
    order.is_trusted and order.allows_ties == allows_ties and order.seen == outline.items()
  }

  claim if result is some(order) {
    every at: Int {
      order.knows(at) == outline.knows(at) and order.times_used(at) == outline.times_used(at)
    }
  }

  has_fault = outline.reused_at is not none or outline.misplaced_at is not none
  var spans = Spans.new()
  for at, span in outline.spans {
    invariant has_fault or spans.all() == outline.spans[..at]
    invariant every position: Int {
      covering(spans.all(), position) == covering(outline.spans[..at], position)
    }

    if not has_fault and (span.end <= span.start or span.last_key < span.first_key) { return none }

    // Only a forged span is empty. If it were kept, it could be taken for a reuse of its start.
    if span.start < span.end { spans.push(span) }
  }

  Order {
    allows_ties,
    spans,
    spans_after_join: spans.size,
    reused_at: outline.reused_at,
    misplaced_at: outline.misplaced_at,
    seen: proof_only(outline.items()),
  }
}

// Sorts the spans, and joins those that touch or overlap.
fn Order.join(edit self) {
  claim @allows_ties == old @allows_ties and @seen == old @seen and @is_trusted == old @is_trusted
  claim keeps_uses(old @reused_at, (old @spans).all(), @reused_at, @spans.all())

  spec was_clean = is_clean(@reused_at, @misplaced_at)
  unjoined = replace(edit @spans, Spans.new())
  var open: Span? = none
  var visited: ProofOnly<List<Span>> = proof_only([])
  unjoined.by_start(edit visited, span => {
    // The joined spans are in order just if the visited ones are.
    invariant has_joined(
      was_clean,
      is_clean(@reused_at, @misplaced_at),
      @spans.all(),
      open,
      visited,
      @allows_ties,
    )

    // And they use the same positions, up to the lowest that's used twice.
    invariant has_kept_uses(old @reused_at, @reused_at, @spans.all(), open, visited)

    proof keeps_next(old @reused_at, @reused_at, @spans.all(), open, visited, span)
    proof takes_next(
      was_clean,
      is_clean(@reused_at, @misplaced_at),
      @spans.all(),
      open,
      visited,
      span,
      @allows_ties,
    )
    if edit open is some(last) and span.start <= last.end {
      if span.start < last.end {
        @reused_at = lowest(@reused_at, span.start)
      } else if not may_follow(last.last_key, span.first_key, @allows_ties) {
        @misplaced_at = lowest(@misplaced_at, span.start)
      }

      if span.end > last.end {
        last = Span { ..last, end: span.end, last_key: span.last_key }
      }
    } else {
      if open is some(closed) { @spans.push(closed) }
      open = span
    }
  })

  proof if @is_trusted {
    has_joined_all(old self, is_clean(@reused_at, @misplaced_at), @spans.all(), open, visited)
  }

  proof arrival_keeps_uses(visited, unjoined.all())
  if open is some(closed) { @spans.push(closed) }
  @spans_after_join = @spans.size
}

simd fn first_misplaced<T: Keyed>(items: [T], allows_ties: Bool) -> Size? {
  claim (result is none) == keys_rise(keys_of(items), allows_ties)

  for at in 1..items.size {
    if not may_follow(items[at - 1].order_key(), items[at].order_key(), allows_ties) { return at }
  }

  none
}

inline fn may_follow(before: Int, key: Int, allows_ties: Bool) -> Bool {
  if allows_ties { before <= key } else { before < key }
}

fn lowest(a: Int?, b: Int?) -> Int? {
  if a is some(x) and b is some(y) { min(x, y) } else { a else b }
}
