import random

data Batch { position: Size, keys: List<Int> }

// The plain version remembers every key.
fn plain_fault(batches: [Batch], allows_ties: Bool) -> Fault? {
  var seen = List<(Int, Int)>()
  for batch in batches {
    for at, key in batch.keys { seen.push((batch.position + at, key)) }
  }

  seen.sort()
  for at in 1..seen.size {
    if seen[at].0 == seen[at - 1].0 { return :position_reused(seen[at].0) }
  }

  for at in 1..seen.size {
    if allows_ties and seen[at].1 < seen[at - 1].1 { return :out_of_order(seen[at].0) }
    if not allows_ties and seen[at].1 <= seen[at - 1].1 { return :key_not_rising(seen[at].0) }
  }

  none
}

// Deals the batches to three threads in a random order.
fn dealt(take batches: List<Batch>, allows_ties: Bool, edit rng: random.Rng) -> List<Order> {
  var threads = List.filled(3, Order.new(allows_ties))
  rng.shuffle(edit batches)
  for batch in batches { threads[rng.below(3)].add(batch.position, batch.keys) }
  threads
}

// Combines what those threads saw.
fn order_of(batches: List<Batch>, allows_ties: Bool, edit rng: random.Rng) -> Order {
  var all = Order.new(allows_ties)
  for thread in dealt(batches, allows_ties, edit rng) { all.absorb(thread) }
  all
}

fn fault_of(batches: List<Batch>, allows_ties: Bool, edit rng: random.Rng) -> Fault? {
  order_of(batches, allows_ties, edit rng).fault()
}

fn rising_batches(count: Size, edit rng: random.Rng) -> List<Batch> {
  var batches = List<Batch>(), position = 0, key = -100
  for _ in 0..count {
    if rng.chance(0.2) { position += rng.below(3) }
    size = rng.below(5)
    batches.push(Batch { position, keys: List.filled_by(size, at => key + at) })
    position += size
    key += size
  }

  batches
}

test "any batches get the plain version's answer" (
  batches: List<Batch>,
  allows_ties: Bool,
  seed: u64,
) {
  var rng = random.new(seed)
  expect fault_of(batches, allows_ties, edit rng) == plain_fault(batches, allows_ties)
}

test "a long sequence with few slips or none gets the plain version's answer" (
  allows_ties: Bool,
  seed: u64,
) {
  var rng = random.new(seed)
  var batches = rising_batches(150, edit rng)
  expect fault_of(batches, allows_ties, edit rng) is none

  for _ in 0..4 {
    edit batch = batches[rng.below(batches.size)]
    if batch.keys.is_empty() or rng.chance(0.25) {
      batch.position = rng.below(300)
    } else {
      batch.keys[rng.below(batch.keys.size)] += rng.between(-2, 2)
    }

    expect fault_of(batches, allows_ties, edit rng) == plain_fault(batches, allows_ties)
  }
}

test "memory doesn't grow with the batches of streams that have no gaps" {
  var order = Order.with_ties()
  for step in 0..5000 {
    for position in [step, 20_000 - step] { order.add(position, [position]) }
    expect order.spans.size <= 20
  }

  expect order.fault() is none
}

test "batches that start too far out to pack get the plain version's answer" (seed: u64) {
  var rng = random.new(seed)
  var batches = rising_batches(100, edit rng)
  far = (1 << 56) - 1000
  for edit batch in batches[50..] { batch.position += far }
  expect fault_of(batches, true, edit rng) is none

  batches[rng.below(batches.size)].keys = [rng.between(-100, 100)]
  expect fault_of(batches, true, edit rng) == plain_fault(batches, true)
}

test "memory doesn't grow with the watchers that are absorbed, if they leave no gaps" {
  var all = Order.with_ties()
  for pair in 0..200 {
    for start in [100 * pair, 100 * pair + 1] {
      var part = Order.with_ties()
      for position in start..start + 100 by 2 { part.add(position, [position]) }
      all.absorb(part)
      expect all.spans.size <= 12 * 50
    }
  }

  expect all.fault() is none
}

test "nor if each new watcher absorbs all that came before" {
  var all = Order.with_ties()
  for position in 0..2000 {
    var next = Order.with_ties()
    next.add(position, [position])
    next.absorb(all)
    all = next
  }

  expect all.spans.size <= 200
  expect all.fault() is none
}

// Who absorbs whom, among watchers that have each seen one stretch of the sequence.
type Shape = into_first | into_last | in_pairs | at_random

// Combines the watchers of the stretches from `start` up to `end`, none of which has a gap.
fn combined(start: Size, end: Size, shape: Shape, edit rng: random.Rng) -> Order {
  max_depth 400

  if end - start == 1 {
    var order = Order.with_ties()
    for position in 3 * start..3 * end { order.add(position, [position]) }
    return order
  }

  (cut, is_into_first) = match shape {
    :into_first => (end - 1, true)
    :into_last => (end - 1, false)
    :in_pairs => ((start + end) / 2, true)
    :at_random => (rng.between(start + 1, end - 1), rng.chance(0.5))
  }

  var ours = combined(start, cut, shape, edit rng), theirs = combined(cut, end, shape, edit rng)
  if not is_into_first { swap(edit ours, edit theirs) }
  ours.absorb(theirs)
  expect ours.spans.size <= 200
  ours
}

test "nor in any other way of combining them" (shape: Shape, seed: u64) {
  var rng = random.new(seed)
  expect combined(0, 300, shape, edit rng).fault() is none
}

test "outlines of any batches get the plain version's answer" (
  batches: List<Batch>,
  allows_ties: Bool,
  seed: u64,
) {
  var rng = random.new(seed), all = Order.new(allows_ties)
  for worker in dealt(batches, allows_ties, edit rng) {
    all.absorb(Order.from_outline(worker.outline(), allows_ties) else panic("it was refused"))
  }

  expect all.fault() == plain_fault(batches, allows_ties)
}

test "an outline doesn't depend on the batches, even if keys fall" (allows_ties: Bool, seed: u64) {
  var rng = random.new(seed), singles = List<Batch>()
  var batches = rising_batches(150, edit rng)
  for edit batch in batches {
    for at, edit key in batch.keys {
      if rng.chance(0.01) { key -= rng.below(4) }
      singles.push(Batch { position: batch.position + at, keys: [key] })
    }
  }

  outline = order_of(batches, allows_ties, edit rng).outline()
  expect outline == order_of(singles, allows_ties, edit rng).outline()
  gaps = singles.count(one => not singles.any(next => next.position == one.position + 1)) - 1
  expect outline.spans.size == gaps + 1
}

test "an outline leaves a fall across a gap for whoever sees all the positions" {
  var ends = Order.with_ties(), middle = Order.with_ties()
  ends.add(0, [5])
  ends.add(10, [4])
  middle.add(3, [1])
  middle.absorb(Order.from_outline(ends.outline(), true) else panic("it was refused"))
  expect middle.fault() == :out_of_order(3)
}

test "an outline can't hide a span that's empty or whose keys fall" {
  (end, last_key) = each((5, 1), (Int.min_value(), 1), (7, 0))
  spans = [Span { start: 5, end, first_key: 1, last_key }]
  expect Order.from_outline(Outline { spans, reused_at: none, misplaced_at: none }, true) is none
}

test "a real outline is plainly in order just if it has no fault" (allows_ties: Bool, seed: u64) {
  var rng = random.new(seed)
  var batches = rising_batches(10, edit rng)
  for edit batch in batches {
    if rng.chance(0.1) { batch.position = rng.below(40) }
    if rng.chance(0.1) {
      for edit key in batch.keys { key -= 1 }
    }
  }

  expect order_of(batches, allows_ties, edit rng).outline().is_plainly_in_order(allows_ties)
    == (plain_fault(batches, allows_ties) is none)
}

test "a forged span that's empty isn't taken for a reused position" {
  whole = Span { start: 0, end: 9, first_key: 1, last_key: 1 }
  empty = Span { ..whole, start: each(0, 5), end: 0 }
  outline = Outline {
    spans: each([whole, empty], [empty, whole]),
    reused_at: none,
    misplaced_at: 7,
  }

  expect Order.from_outline(outline, true)?.fault() == :out_of_order(7)
}
