// However its receipts arrive, a collector has to say just what absorbing the watchers would, and
// to suspect just the workers that a look at all their records would.
import batchcheck { Collector, Kind, Plan, Record, Report }
import random
import ./batches { Batch, absorbed, receipts_of, watch }
import ./helpers { sorted_by_key, stage_name, strict_plan }

// The batches of a correct merge, which has a gap after each. Its keys differ, so it's a correct
// sort and a correct grouping too.
fn correct_batches(edit rng: random.Rng) -> List<Batch> {
  var runs = List.filled(3, List<Record>()), batches = List<Batch>()
  for key in -20..rng.below(80) - 20 {
    runs[rng.below(3)].push(Record { key, value: Int.wrap(rng.next()) })
  }

  (size, gap) = (rng.between(1, 6), rng.below(2))
  for stream, records in [sorted_by_key(runs.flatten())] + runs {
    for at, chunk in records.chunks(size) {
      batches.push(Batch { stream, position: at * (size + gap), records: chunk })
    }
  }

  batches
}

fn spoil(edit batches: List<Batch>, edit rng: random.Rng) {
  if batches.is_empty() { return }
  edit batch = batches[rng.below(batches.size)]
  match rng.below(6) {
    0 => batch.records.clear()
    1 => for edit record in batch.records { record.value ^= 1 }
    2 | 3 => batch.records.reverse()
    4 => batch.position = rng.below(100)
    else => batch.position += 1000
  }
}

// Has each worker watch its share, and delivers the receipts at random, some often and some
// damaged. After each it checks the report, and calls `look` with the workers that have arrived.
fn deliver(
  kind: Kind,
  plan: Plan,
  shares: [List<Batch>],
  edit rng: random.Rng,
  look: fn(Collector, Set<Int>),
) -> Report {
  workers = shares.map(share => watch(kind, plan, share, record => record.value))
  (receipts, whole) = (receipts_of(workers), absorbed(kind, plan, workers).report())

  var collector = Collector.new(kind, stage_name(kind), plan, workers.size)
  var arrived = Set<Int>(), late_copies = 2
  while late_copies > 0 {
    worker = rng.below(workers.size)
    if rng.chance(0.2) {
      expect collector.collect(receipts[worker][1..]) fails :damaged
    } else {
      collector.collect(receipts[worker])
      arrived.add(worker)
    }

    missing = List.filled_by(workers.size, each => each).filter(each => not arrived.has(each))
    expect collector.missing() == missing
    expect collector.report()
      == if missing.first() is some(lowest) { :incomplete(stage_name(kind), lowest) } else { whole }
    look(collector, arrived)
    if missing.is_empty() { late_copies -= 1 }
  }

  collector.report()
}

// Any plan will do here, since absorbing misses just what a collector does.
fn try_a_stage(kind: Kind, faults: Size, edit rng: random.Rng) -> Report {
  plan = Plan.new(F64(0.1).powi(rng.below(19)), rng.next())
  var batches = correct_batches(edit rng), shares = List.filled(rng.between(1, 6), List<Batch>())
  for _ in 0..faults { spoil(edit batches, edit rng) }
  for batch in batches { shares[rng.below(shares.size)].push(batch) }
  deliver(kind, plan, shares, edit rng, (_, _) => {})
}

test "a collector reports what absorbing would, in any order of arrival" (kind: Kind, seed: u64) {
  var rng = random.new(seed)
  expect try_a_stage(kind, 0, edit rng) == :passed
  _ = try_a_stage(kind, rng.between(1, 5), edit rng)
}

test "and so it does for every kind of fault" {
  var rng = random.new(1), seen = Set<Text>()
  for round in 0..600 {
    seen.add(match try_a_stage(Kind.all[round % 3], rng.between(1, 4), edit rng) {
      :failed(_, :sums_differ) => "sums"
      :failed(_, :counts_differ(_, _)) => "counts"
      :failed(_, :out_of_order(_)) => "order"
      :failed(_, :key_not_rising(_)) => "keys"
      :failed(_, :position_reused(_)) => "reuse"
      :failed(_, :entered_twice(_, _)) => "reuse in a run"
      :bad_input(_, _, _) => "order in a run"
      :passed | :incomplete(_, _) => continue
    })
  }

  expect seen.size == 7
}

// The plain version of the suspects keeps every record.
type Verdict = sorted | unsorted | reused

fn verdict_on(batches: [Batch], stream: Int, allows_ties: Bool) -> Verdict {
  var places = List<(Int, Int)>()
  for batch in batches.filter(batch => batch.stream == stream) {
    for at, record in batch.records { places.push((batch.position + at, record.key)) }
  }

  places.sort()
  var verdict = Verdict.sorted
  for at in 1..places.size {
    ((last_position, last_key), (position, key)) = (places[at - 1], places[at])
    if position == last_position { return :reused }
    if key < last_key or (key == last_key and not allows_ties) { verdict = :unsorted }
  }

  verdict
}

// No key enters twice, so a grouping's totals should be just its records too.
fn sides_match(batches: [Batch]) -> Bool {
  var entered = List<(Int, Int)>(), left = List<(Int, Int)>()
  for batch in batches {
    edit side = if batch.stream == 0 { left } else { entered }
    for record in batch.records { side.push((record.key, record.value)) }
  }

  entered.sorted() == left.sorted()
}

fn plain_suspects(kind: Kind, shares: [List<Batch>], arrived: Set<Int>) -> List<Int> {
  all = shares.flatten()
  is_complete = arrived.size == shares.size
  may_be_excused = kind is :merge
    and (not is_complete or [1, 2, 3].any(run => verdict_on(all, run, true) is not :sorted))
  arrived.keys().sorted().filter(worker => {
    verdict = verdict_on(shares[worker], 0, kind is not :grouping)
    verdict is :reused
      or (kind is :merge and [1, 2, 3].any(run => verdict_on(shares[worker], run, true) is :reused))
      or (verdict is :unsorted and not may_be_excused)
      or (is_complete and not sides_match(all) and not sides_match(shares[worker]))
  })
}

// Deals out a correct stage. Unless a record strays, it enters at the worker where it leaves.
fn dealt(workers: Size, stray_chance: F64, edit rng: random.Rng) -> List<List<Batch>> {
  var shares = List.filled(workers, List<Batch>()), owners = Map<Int, Int>()
  for batch in correct_batches(edit rng) {
    if batch.stream == 0 {
      worker = rng.below(workers)
      for record in batch.records { owners[record.key] = worker }
      shares[worker].push(batch)
      continue
    }

    for at, record in batch.records {
      worker = if rng.chance(stray_chance) { rng.below(workers) } else { owners[record.key] }
      shares[worker].push(Batch { ..batch, position: batch.position + at, records: [record] })
    }
  }

  shares
}

// Asks for the suspects after each receipt, and returns the last of those lists.
fn try_suspects(kind: Kind, faults: Size, edit rng: random.Rng) -> List<Int> {
  plan = strict_plan(rng.next())
  var shares = dealt(rng.between(1, 6), [0.0, 0.05, 1.0][rng.below(3)], edit rng)
  for _ in 0..faults { spoil(edit shares[rng.below(shares.size)], edit rng) }

  var suspects = List<Int>()
  report = deliver(kind, plan, shares, edit rng, (collector, arrived) => {
    expect suspects.all(earlier => collector.suspects().has(earlier))
    suspects = collector.suspects()
    expect suspects == plain_suspects(kind, shares, arrived)
  })

  if report is :passed { expect suspects == [] }
  if report is :failed(_, :counts_differ(_, _) | :sums_differ) { expect suspects != [] }
  suspects
}

test "the suspects are the plain version's, in any order of arrival" (kind: Kind, seed: u64) {
  var rng = random.new(seed)
  expect try_suspects(kind, 0, edit rng) == []
  _ = try_suspects(kind, rng.between(1, 5), edit rng)
}

test "and so they are for spoiled stages with none, one or several" {
  var rng = random.new(1), sizes = Set<Int>()
  for round in 0..600 {
    sizes.add(try_suspects(Kind.all[round % 3], rng.between(1, 4), edit rng).size)
  }

  expect sizes.has_all(Set.of([0, 1, 2, 3]))
}
