// A merge that reads a position of a run twice.
import batchcheck { Collector, Merge }
import random
import ./batches { judged_merge }
import ./helpers { merger, plan, with_keys }

test "shares of a run that overlap fail the merge, and name neither worker" {
  first = merger([(0, 0, [1, 2, 3])], [(0, [1, 2, 3])])
  expect judged_merge([first, merger([(0, 3, [4])], [(3, [4])])]) == ("passed", [])
  expect judged_merge([first, merger([(0, 2, [3, 4])], [(3, [3, 4])])])
    == (`stage "merge" failed: in run 0, position 2 entered twice`, [])
}

fn rereader(leaving: [Int]) -> Merge { merger([(0, 0, [1, 2]), (0, 0, [1, 2])], [(0, leaving)]) }

test "a worker that reads a batch twice is a suspect, in whatever order it leaves" {
  expect judged_merge([rereader(each([1, 2, 1, 2], [1, 1, 2, 2]))])
    == (`stage "merge" failed: in run 0, position 0 entered twice`, [0])
}

test "it's a suspect as soon as its receipt is in" {
  var collector = Collector.new(:merge, "merge", plan(), 2)
  collector.collect(rereader(each([1, 2, 1, 2], [1, 1, 2, 2])).receipt(0, 2))
  expect "{collector.report()}" == `stage "merge" is incomplete: no receipt from worker 1`
  expect collector.suspects() == [0]
}

test "a wrong count or wrong sums come before a reuse" {
  expect judged_merge([rereader([1, 2])])
    == (`stage "merge" failed: 4 records entered, but 2 left`, [0])
  expect judged_merge([rereader([1, 2, 3, 4])])
    == (`stage "merge" failed: what left doesn't match what entered`, [0])
}

test "the lowest run's reuse comes before bad input, but after a reused output position" {
  (last, fault) = each((5, "in run 7, position 5 entered twice"), (4, "position 4 was used twice"))
  merge = merger(
    [(8, 0, [11]), (8, 0, [11]), (7, 5, [10]), (7, 5, [10]), (3, 0, [9, 2])],
    [(0, [9, 2, 10, 10, 11]), (last, [11])],
  )

  expect judged_merge([merge]) == ("stage \"merge\" failed: {fault}", [0])
}

test "an unsorted run with no reuse is bad input" {
  expect judged_merge([merger([(3, 0, [9, 2])], [(0, [9, 2])])])
    == (`stage "merge" got bad input: in run 3, the record at position 1 is out of order`, [])
}

test "nobody is a suspect for disorder in a merge that reused a position of a run" {
  swapper = merger([(0, 0, [1, 2])], [(0, [2, 1])])
  expect judged_merge([swapper, merger([(0, 1, [2])], [(2, [2])])])
    == (`stage "merge" failed: in run 0, position 1 entered twice`, [])
  expect judged_merge([swapper, merger([(-1, 9, [3]), (-1, 9, [3])], [(2, [3, 3])])])
    == (`stage "merge" failed: in run -1, position 9 entered twice`, [1])
}

// Deals out any stretches of three runs, of which the last is unsorted. All that entered leaves,
// usually in order, so the counts and sums are right. Returns the workers, and each run and
// position that each of them read.
fn any_merge(edit rng: random.Rng) -> (List<Merge>, List<List<(Int, Int)>>) {
  var workers = List.filled(rng.between(1, 4), Merge.new("merge", plan()))
  var reads = List.filled(workers.size, List<(Int, Int)>()), output = List<Int>()
  (batches, spread) = [(4, 6), (20, 200), (200, 20_000)][rng.below(3)]
  first = [0, (1 << 56) - spread][rng.below(2)]
  for _ in 0..rng.between(1, batches) {
    (worker, run, start) = (rng.below(workers.size), rng.between(-1, 1), first + rng.below(spread))
    positions = List.filled_by(rng.below(5), at => start + at)
    keys = positions.map(position => if run == 1 { -position } else { position / 2 })
    workers[worker].enter(run, start, with_keys(keys))
    reads[worker].extend(positions.map(position => (run, position)))
    output.extend(keys)
  }

  if rng.chance(0.7) { output.sort() }
  workers[0].leave(0, with_keys(output))
  (workers, reads)
}

fn lowest_reuse(reads: [(Int, Int)]) -> (Int, Int)? {
  reads.filter(place => reads.count(other => other == place) > 1).min()
}

test "a merge is failed for a reuse just if it has one, and its lowest is named" (seed: u64) {
  var rng = random.new(seed)
  (workers, reads) = any_merge(edit rng)
  (report, suspects) = judged_merge(workers)
  if lowest_reuse(reads.flatten()) is some((run, position)) {
    expect report == "stage \"merge\" failed: in run {run}, position {position} entered twice"
    for worker, own in reads {
      expect suspects.has(worker) == (lowest_reuse(own) is not none)
    }
  } else {
    expect not report.contains("twice")
  }
}

test "an overlap excuses disorder, even if a wrong count is reported instead" {
  (position, suspects) = each<(Size, List<Int>)>((2, [0, 1]), (1, [1]))
  expect judged_merge([
    merger([(0, 0, [1, 2])], [(0, [2, 1])]),
    merger([(1, 0, [3, 4])], [(2, [3])]),
    merger([(1, position, [5])], [(4, [5])]),
  ]) == (`stage "merge" failed: 5 records entered, but 4 left`, suspects)
}

test "the position that's named needn't be the one that made a suspect" {
  expect judged_merge([
    merger([(0, 0, [1, 2])], [(0, [1, 2])]),
    merger([(0, 1, [2, 3]), (0, 2, [3])], [(2, [2, 3, 3])]),
  ]) == (`stage "merge" failed: in run 0, position 1 entered twice`, [1])
}

test "an empty batch uses no position, even the last of the lowest run" {
  (run, last) = (Int.min_value(), 1 << 56)
  expect judged_merge([merger([(run, last, [1]), (run, last, [])], [(last, [1])])])
    == ("passed", [])
  expect judged_merge([merger([(run, last, [1]), (run, last, [1])], [(last, [1, 1])])])
    == (
      `stage "merge" failed: in run -9223372036854775808, position 72057594037927936 entered twice`,
      [0],
    )
}
