// Receipts that were forged with care, so that their sizes and checksums are right.
import random
import ../tests/helpers { plan }
import ./envelope
import ./merge { Merge }
import ./order { Outline }
import ./receipt { Side }
import ./records { Record }
import ./runs { Share }
import ./summary { max_count }

// A receipt that has every part: gaps, runs and both faults.
fn sample(worker: Int, workers: Int) -> List<u8> {
  var merge = Merge.new("merge", plan())
  falling = [Record { key: 300, value: 1 }, Record { key: -2, value: 1 }]
  for position in [0, 1, 70_000] {
    merge.enter(position % 2, position, falling)
    merge.leave(position, falling)
  }

  merge.receipt(worker, workers)
}

// Offers worker 0's bytes to a collector that has worker 1's, and expects all or nothing.
fn offer(forged: [u8]) {
  var collector = Collector.new(:merge, "merge", plan(), 2)
  collector.collect(sample(1, 2))
  var is_refused = false
  collector.collect(forged) catch _ { is_refused = true }

  // A change to the worker's number can make it a true copy of the other's.
  if is_refused or forged == sample(1, 2) {
    expect collector.missing() == [0] and collector.suspects() == [1]
    collector.collect(sample(0, 2))
    expect collector.report() == :failed("merge", :position_reused(0))
  } else {
    expect collector.missing() == [] and collector.report() is not :incomplete(_, _)
    expect collector.suspects() is [1] | [0, 1]
  }
}

test "any bytes in a sound envelope are refused" (contents: List<u8>) {
  var collector = Collector.new(:merge, "merge", plan(), 2)
  expect collector.collect(envelope.wrap(contents)) fails :damaged
}

test "no change to a real receipt's contents crashes a collector" (seed: u64) {
  var rng = random.new(seed)
  real = copy envelope.unwrap(sample(0, 2))
  for _ in 0..40 {
    var contents = copy real
    for _ in 0..rng.between(1, 3) {
      at = rng.below(contents.size)
      match rng.below(4) {
        0 => contents.insert(at, u8.wrap(rng.next()))
        1 => _ = contents.remove(at)
        else => contents[at] = u8.wrap(rng.next())
      }
    }

    offer(envelope.wrap(contents))
  }
}

test "no size that's far beyond the bytes that follow is believed" {
  size = each(u64(1) << 32, 1 << 47, 1 << 56, 1 << 62, u64.max_value())
  real = copy envelope.unwrap(sample(0, 2))
  for at in 0..=real.size - 8 {
    offer(envelope.wrap(concat([real[..at], size.be_bytes(), real[at + 8..]])))
  }
}

test "no spans crash a collector" (output: Outline, shares: List<Share>) {
  offer(Receipt { ..Receipt.read(sample(0, 2)), output, shares }.write())
}

test "nor do the spans of many workers, which get joined" (outputs: List<Outline>) {
  var collector = Collector.new(:merge, "merge", plan(), 100)
  real = Receipt.read(sample(0, 100))
  for worker in 0..100 {
    // An outline that admits a fault may have any spans.
    spans = if outputs.is_empty() {
      real.output.spans
    } else {
      outputs[worker % outputs.size].spans
    }

    output = Outline { spans, reused_at: none, misplaced_at: -1 }
    collector.collect(Receipt { ..real, worker, output }.write())
  }

  expect collector.report() is :failed("merge", :position_reused(_) | :entered_twice(0, 0))
  expect collector.suspects().all(worker => 0 <= worker < 100)
}

test "the largest counts that are accepted add up" {
  workers = each(1, 2, 3, 1000)
  var collector = Collector.new(:merge, "merge", plan(), workers)
  real = Receipt.read(sample(0, workers))
  most = max_count(workers)
  for worker in 0..workers {
    collector.collect(Receipt { ..real, worker, left: Side { ..real.left, count: most } }.write())
  }

  expect collector.report() == :failed("merge", :counts_differ(6 * workers, most * workers))
  expect collector.suspects() == List.filled_by(workers, worker => worker)
}

test "nonsense is called damage before the receipt's stage is looked at" {
  var collector = Collector.new(:sort, "other", Plan.new(1e-3, 2), 3)
  var receipt = Receipt.read(sample(0, 2))
  receipt.left.buckets[0][0] = u64.max_value()
  expect collector.collect(receipt.write()) fails :damaged
}
