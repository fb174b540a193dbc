// A merge that reads a position of a run twice.
import batchcheck { Collector, Merge, Plan, Record }

fn plan() -> Plan { Plan.new(1e-9, 1) }

fn with_keys(keys: [Int]) -> List<Record> { keys.map(key => Record { key, value: 1 }) }

// A batch that enters is a run, a position and some keys. One that leaves has no run.
fn merger(entering: [(Int, Size, List<Int>)], leaving: [(Size, List<Int>)]) -> Merge {
  var merge = Merge.new("merge", plan())
  for (run, position, keys) in entering { merge.enter(run, position, with_keys(keys)) }
  for (position, keys) in leaving { merge.leave(position, with_keys(keys)) }
  merge
}

// Returns a collector's report and suspects. Absorbing the watchers has to give the same report.
fn judged(workers: [Merge]) -> (Text, List<Int>) {
  var collector = Collector.new(:merge, "merge", plan(), workers.size)
  var whole = Merge.new("merge", plan())
  for worker, merge in workers {
    collector.collect(merge.receipt(worker, workers.size))
    whole.absorb(merge)
  }

  expect collector.report() == whole.report()
  ("{collector.report()}", collector.suspects())
}

test "shares of a run that overlap fail the merge, and name neither worker" {
  first = merger([(0, 0, [1, 2, 3])], [(0, [1, 2, 3])])
  expect judged([first, merger([(0, 3, [4])], [(3, [4])])]) == ("passed", [])
  expect judged([first, merger([(0, 2, [3, 4])], [(3, [3, 4])])])
    == (`stage "merge" failed: in run 0, position 2 entered twice`, [])
}

fn rereader(leaving: [Int]) -> Merge { merger([(0, 0, [1, 2]), (0, 0, [1, 2])], [(0, leaving)]) }

test "a worker that reads a batch twice is a suspect, in whatever order it leaves" {
  expect judged([rereader(each([1, 2, 1, 2], [1, 1, 2, 2]))])
    == (`stage "merge" failed: in run 0, position 0 entered twice`, [0])
}

test "it's a suspect as soon as its receipt is in" {
  var collector = Collector.new(:merge, "merge", plan(), 2)
  collector.collect(rereader(each([1, 2, 1, 2], [1, 1, 2, 2])).receipt(0, 2))
  expect "{collector.report()}" == `stage "merge" is incomplete: no receipt from worker 1`
  expect collector.suspects() == [0]
}

test "a wrong count or wrong sums come before a repeat" {
  expect judged([rereader([1, 2])]) == (`stage "merge" failed: 4 records entered, but 2 left`, [0])
  expect judged([rereader([1, 2, 3, 4])])
    == (`stage "merge" failed: what left doesn't match what entered`, [0])
}

test "the lowest run's repeat comes before bad input, but after a reused output position" {
  (last, fault) = each((5, "in run 7, position 5 entered twice"), (4, "position 4 was used twice"))
  merge = merger(
    [(8, 0, [11]), (8, 0, [11]), (7, 5, [10]), (7, 5, [10]), (3, 0, [9, 2])],
    [(0, [9, 2, 10, 10, 11]), (last, [11])],
  )

  expect judged([merge]) == ("stage \"merge\" failed: {fault}", [0])
}

test "an unsorted run with no repeat is bad input" {
  expect judged([merger([(3, 0, [9, 2])], [(0, [9, 2])])])
    == (`stage "merge" got bad input: in run 3, the record at position 1 is out of order`, [])
}

test "nobody is a suspect for disorder in a merge that has a repeat" {
  swapper = merger([(0, 0, [1, 2])], [(0, [2, 1])])
  expect judged([swapper, merger([(0, 1, [2])], [(2, [2])])])
    == (`stage "merge" failed: in run 0, position 1 entered twice`, [])
  expect judged([swapper, merger([(-1, 9, [3]), (-1, 9, [3])], [(2, [3, 3])])])
    == (`stage "merge" failed: in run -1, position 9 entered twice`, [1])
}
