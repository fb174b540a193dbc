# batchcheck

A Stet package that checks the results of grouping, sorting and merging huge sets of records,
without doing the job a second time. It watches records enter and leave each stage, folds them into
a few buckets of seeded modular sums, and names the first stage whose two sides disagree.

For a one-in-a-billion chance of missing a fault, each side of a stage has 128 bytes of buckets,
however many records go through it. A watcher also keeps working space, 25 KB or so a side at most.

## Using it

Add it to your project with `stet add PATH/TO/THIS/FOLDER local/batchcheck`.

```stet
import local/batchcheck { Grouping, Plan, Record, Report, Sort, Total }

fn main() {
  // Miss a fault at most once in a billion jobs. Each job needs a fresh seed.
  plan = Plan.new(1e-9, Random.bytes(8).load_le64(0))
  var calls = [Record { key: 7, value: 120 }, Record { key: 3, value: 45 }, Record { key: 7, value: 30 }]

  var sort = Sort.new("sort by caller", plan)
  sort.enter(calls)
  calls.sort_by(call => call.key)
  sort.leave(0, calls)

  var grouping = Grouping.new("total by caller", plan)
  grouping.enter(calls)
  grouping.leave_sorted(0, [Total { key: 3, sum: 45 }, Total { key: 7, sum: 151 }])  // A cent too much.

  Console.print("{Report.first_failure([sort.report(), grouping.report()])}")
}
```
```text
stage "total by caller" failed: what left doesn't match what entered
```

| Watcher | A batch enters | A batch leaves | It checks that |
|-|-|-|-|
| `Grouping` | `enter(records)` | `leave(totals)` | Each key's totals add up to its values. |
| | | `leave_sorted(position, totals)` | Also, the keys rise, so none is repeated. |
| `Sort` | `enter(records)` | `leave(position, records)` | The same records left, in order of key. |
| `Merge` | `enter(run, position, records)` | `leave(position, records)` | The same, and no position of a run entered twice. Disorder is put down to an unsorted run if there was one. |

- **Positions.** `position` is where a batch starts in its output or its run, so batches may be shown
  in any order. A batch may start anywhere from 0 to 2^56, and positions may be skipped. The order
  check's memory grows with the gaps between the batches that a watcher has seen, and not with their
  size. A merge also keeps 200 bytes or more for each run.
- **Repeats.** A merge fails if a position of a run enters twice, at one worker or at two, as in
  `in run 0, position 2 entered twice`. It names the lowest such run, and its lowest such position. A
  wrong count, wrong sums and an output position that's used twice are reported before that, and
  disorder and bad input after.
- **Threads.** Give each thread a new watcher with the same name and plan. When they've finished,
  `absorb` each into one, once, and ask that one for its `report()`. They may be combined in pairs
  first. An `absorb` copies the other watcher's gaps and runs, so give the smaller to the larger.
- **Processes.** Workers that aren't in one process hand in receipts, as the next section shows.
- **Other records.** A key and a value are each an Int. For a sort or a merge of wider records, make
  the value a hash of the other fields. For a falling order, use `~key`.
- **What it can't see.** A grouping may drop or invent a key whose total is 0, and with plain `leave`
  it may split a key's total in two, even if one part goes to `leave_sorted`. Equal keys may leave a
  sort or a merge in any order. An output may have holes. A stage that's shown nothing passes.
  **So does one with a share that nobody shows.** That happens when a worker fails to read its share,
  when a merge skips part of a run, and when two workers total the same share and nobody totals the
  other. To catch those, have the sender show the records entering, and the workers show only what
  leaves, as in "Between two stages" below.

The demo sorts, merges and totals a million call charges on four workers. Name a stage, and one of
its workers goes wrong by a cent.

    stet build demo/main.stet -o tmp/demo
    tmp/demo
    tmp/demo merge

## Workers in separate processes

Each worker writes a receipt: bytes that stand for all that its watcher has seen or absorbed. A
collector takes them, and never passes a stage until it has every worker's. Carrying the bytes is up
to you, since the package touches no files or network. All the processes need the same plan, so draw
the seed once for the job and hand it out.

```stet
import local/batchcheck { Collector, Plan, Record, Sort }

fn main() {
  plan = Plan.new(1e-9, Random.bytes(8).load_le64(0))
  var calls = [Record { key: 7, value: 120 }, Record { key: 3, value: 45 }]

  // The process that sends the calls to be sorted is worker 0 of the sort's 2.
  var sender = Sort.new("sort", plan)
  sender.enter(calls)
  first_receipt = sender.receipt(0, 2)

  // The one that sorts them is worker 1. It doesn't show them entering again.
  var sorter = Sort.new("sort", plan)
  calls.sort_by(call => call.key)
  sorter.leave(0, calls)
  second_receipt = sorter.receipt(1, 2)

  // A third collects the receipts.
  var collector = Collector.new(:sort, "sort", plan, 2)
  collector.collect(first_receipt)
  Console.print("{collector.report()}")
  collector.collect(second_receipt)
  Console.print("{collector.report()}")
}
```
```text
stage "sort" is incomplete: no receipt from worker 1
passed
```

- **Writing.** Every kind of watcher has `receipt(worker, workers)`, which leaves it as it was. A
  stage has 1 to 1,000,000 workers, numbered from 0, and anything else fails with a `WorkerError`.
  A worker that saw nothing still hands one in. At a miss probability of 1e-9, a receipt takes at
  most 512 bytes plus the stage's name, 100 for each run and 40 for each gap in positions.
- **Retries.** A worker that sees the same records at the same positions again writes the same bytes,
  however they were batched, ordered or split among its threads, unless it used a position twice.
  Start each try with a new watcher. A receipt that the collector already has counts once.
- **Reports.** Ask for `missing()`, which lists workers lowest first, or for `report()` at any time.
  While a worker is missing the report is `:incomplete`, whatever else looks wrong. That accuses
  nobody, but it isn't a pass. After that, it's what absorbing the watchers would have given.
- **Waiting.** The quick way to wait is to ask for `report()` after each receipt, until it isn't
  `:incomplete`. A collector judges the stage once, as the last receipt comes in, so asking again for
  its report or for a short list of suspects costs next to nothing. `missing()` may look at every
  worker, so asking for it after each of 100,000 receipts takes over a minute.
- **Between two stages.** Each stage is judged by itself, so a batch that's lost on its way to the
  next would go unseen. To cover that, have the sender show each batch entering the next stage, as
  one of that stage's workers, as worker 0 does above. It keeps a watcher for each of the two stages,
  and writes a receipt for each. The receivers then show only what leaves, and the next stage's
  number of workers counts both senders and receivers.
- **Memory.** A collector keeps each worker's receipt, to tell a copy from a different one. A million
  receipts without gaps or runs take about 550 MB, and two or three seconds to write and collect.
- **Receipts guard against accidents, and not against a worker that cheats.** They aren't signed, and
  anyone can write one that says what they like, in any worker's name.

`collect` fails with the first `Refusal` that applies, and then changes nothing:

| Refusal | The receipt |
|-|-|
| `:damaged` | is damaged, or isn't a receipt |
| `:other_version` | is from a version of this package whose receipts or sums differ |
| `:other_kind` | is for another kind of stage, of `:grouping`, `:sort` and `:merge` |
| `:other_stage` | is for a stage with another name |
| `:other_plan` | is for another configuration or seed |
| `:other_worker_count` | is for another number of workers |
| `:conflicting(worker)` | differs from the one that this worker handed in first, which stands |

demo/processes.stet has real processes, which test/processes.sh runs, and bench/receipts.stet times
a stage of many workers. bench/redelivery.stet times one whose receipts all arrive twice.
core/envelope.stet and core/receipt.stet give the format.

## Which workers to run again

Ask a collector for its `suspects()`: a list of workers, lowest first, each once.

```stet
import local/batchcheck { Collector, Grouping, Plan, Record, Total }

fn main() {
  plan = Plan.new(1e-9, Random.bytes(8).load_le64(0))
  var collector = Collector.new(:grouping, "total", plan, 3)
  for worker, sum in [120, 121, 120] {  // Worker 1 is a cent out.
    var grouping = Grouping.new("total", plan)
    grouping.enter([Record { key: worker, value: 100 }, Record { key: worker, value: 20 }])
    grouping.leave_sorted(worker, [Total { key: worker, sum }])
    collector.collect(grouping.receipt(worker, 3))
  }

  Console.print("{collector.report()}")
  Console.print("run again: {collector.suspects()}")
}
```
```text
stage "total" failed: what left doesn't match what entered
run again: [1]
```

| A worker is a suspect if | From when |
|-|-|
| it used one of its output's positions twice | Its receipt is in. |
| it saw a position of a run enter twice | Its receipt is in. |
| its own output is out of order, in a grouping or a sort | Its receipt is in. |
| its own output is out of order, in a merge whose runs were all sorted and had no repeat | Every receipt is in. |
| what left it doesn't match what entered it, and the stage's count or sums are wrong | Every receipt is in. |

Every such worker is listed, whichever fault the report gives. You can ask at any time and go on
collecting, and later receipts only add to the list.

What the list can't tell you:
- **Who's to blame, if records move between workers.** A receipt can't tell a record that was lost
  from one that rightly left at another worker. So when the stage's count or sums are wrong, every
  worker whose own two sides differ is listed, innocent or not. That includes senders that only show
  what enters, and receivers that only show what leaves, so it may be all of them. **Only take a
  machine out of service on this list's word if each record leaves the worker that saw it enter.**
- **That the stage is right.** Only the report says that. A fault in order or positions that lies only
  between two workers' outputs names neither, and the report gives its position. Nor does an overlap
  between two workers' shares of a run name either. Nobody is listed for an unsorted run, or for
  disorder in a merge that had an unsorted run or a repeat, whichever worker saw it.
- **Everything, while a receipt is missing.** That worker isn't a suspect, and the table's last two
  rows wait for it, since its receipt could clear the others.
- **What the sums miss.** Faults that cancel out look like a record that moved, as when one worker
  loses a record and another adds the same one. And each faulty worker's own sums may agree by chance,
  as often as the miss probability, so check the stage again as the next section says.

## Checking again

**Only the suspects do their work again. But the next check has a fresh seed, and watches every
worker's input and output again.** The other workers just read back what they were given and what they
wrote, and show it to new watchers. All the new receipts go to a new collector.

```stet
import local/batchcheck { Collector, Plan, Record, Sort }

const max_checks = 3

fn check(inputs: [List<Record>], outputs: [List<Record>]) -> Collector {
  // Each check draws its own seed, and has its share of the job's one chance in a billion.
  plan = Plan.new(1e-9 / F64(max_checks), Random.bytes(8).load_le64(0))
  var collector = Collector.new(:sort, "sort", plan, inputs.size)
  for worker, input in inputs {
    var sort = Sort.new("sort", plan)
    sort.enter(input)
    sort.leave(worker * 1000, outputs[worker])
    collector.collect(sort.receipt(worker, inputs.size))
  }

  collector
}

fn work(input: [Record]) -> List<Record> { input.sorted_by(call => call.key) }

fn main() -> u8 {
  inputs = List.filled_by(3, worker => List.filled(2, Record { key: worker, value: 120 }))
  var outputs = inputs.map(input => work(input))
  outputs[1][0].value += 1  // Worker 1 is a cent out.

  for _ in 0..max_checks {
    collector = check(inputs, outputs)
    Console.print("{collector.report()}")
    if collector.report() is :passed { return 0 }

    Console.print("run again: {collector.suspects()}")
    for worker in collector.suspects() { outputs[worker] = work(inputs[worker]) }
  }

  1  // It never passed, so its output mustn't be used.
}
```
```text
stage "sort" failed: what left doesn't match what entered
run again: [1]
passed
```

However many workers were faulty, such a check passes a spoiled stage no more often than its miss
probability. A stage that stays spoiled has that chance at each check, so the example limits the
checks, and divides the job's miss probability among them.

**If you keep the other workers' old receipts, the risk grows with the number of faulty workers.**
You'd have to keep the seed too, so a fault that was missed once is missed every time. Each faulty
worker then adds up to one miss probability, and so does each check. With 100 faulty workers and one
more check, that's up to 102 times the risk, and at 4.3e-3 about a third of such jobs end spoiled and
`passed`. To make up for it, ask at the start for your miss probability divided by the number of
workers plus 2. For 1e-9 and 1,000 workers, that's `1e-9 / 1002.0`, or about 1e-12. If you may run
suspects again several times, divide by that number too.

## How it works

A check has four buckets and a 15-bit prime modulus, which the seed picks. A seeded hash sends each
record to one bucket. A grouping hashes the key and adds the value, so a key's values and its total
meet in the same bucket. A sort or a merge hashes the whole record and adds 1.

Four checks are packed in the 16-bit lanes of each word, so four words make a layer, which misses at
most one fault in 232. A plan has from one layer (32 bytes, 4.3e-3) to eight (256 bytes, 1.17e-19).
core/configuration.stet has the table and the argument for it.

Records don't go to their buckets one by one. They're hashed 64 at a time, and their weights are
added up for each bit of the hash, from which the buckets follow. core/counter.stet and
core/columns.stet do that for a sort or a merge, and core/adder.stet for a grouping. core/feeder.stet
holds a small batch back, and has it checked while the next one is being fetched from memory.

## Speed

bench/nightly.stet watches a night's 20 million calls on four threads, at a miss probability of 1e-9.
A third of the calls come in batches of about 64, a third of 1,000 and a third of 65,000, in no order.

    stet build bench/nightly.stet -o tmp/nightly
    tmp/nightly 20000 50

On four shared cores of a Xeon with AVX-512, those 50 nights take:

| Stage | Time for a billion records, in and out |
|-|-|
| Sort | 2.4 s |
| Merge of 64 runs | 3.0 s |
| Grouping of the merged calls | 1.2 s |
| Grouping, if the calls aren't sorted | 1.8 s |

Much of that is waiting for memory. With batches of 65,000 alone, a sort takes half as long. A
grouping is slower if most of its values need more than 16 bits and few neighbors share a key.
bench/main.stet times that case, on records that are in the cache:

    stet build bench/main.stet -o tmp/bench
    tmp/bench 2000

## What's proved, and what's tested

The proofs cover any batches, in any order, on any number of threads, and receipts that arrive in any
order and any number of times. They're about the fast code that really runs. They say nothing of a
call that panics (see "Checked at run time" below), and they take each worker to have seen fewer than
2^107 records on each side.

Proved of plans and watchers:
- **A correct stage is never accused.** A sort or a merge passes if the records that left are the
  ones that entered, no position of its output or of a run was used twice, and no key that left is
  less than one at an earlier position. A grouping passes if each key's totals add up to its values,
  and those shown to `leave_sorted` have positions of their own and keys that rise.
- **An output that's out of order, or uses a position twice, never passes.** Nor does a sort or a
  merge with more or fewer records than entered. This leaves nothing to chance.
- **A merge in which a run's position entered twice never passes,** at a watcher or at a collector. A
  `Merge` watcher never calls it disorder or bad input, and a repeat that it names is a real one, and
  the lowest in the lowest run. Which failure a collector gives for it is only tested.
- **No check or record is skipped.** A stage passes only if its two sides agree in every check of its
  plan, with each record added once. How seldom they agree on a wrong answer is only tested.
- **No value or total overflows the checker.** Each bucket is the remainder of its exact sum, however
  large that is.
- A `Merge` watcher is failed for disorder only if all its runs were sorted. A run that it blames
  really was out of order. It blames no run if the counts or the checks disagree. Whether a
  collector puts disorder down to a run or to the merge is only tested.
- Every miss probability from 1.17e-19 to 1 gets a plan, and nothing else does. The plan has the
  fewest layers of any configuration whose listed miss probability meets it.
- A failure names its own stage. `Report.first_failure` returns the first of its reports that isn't
  a pass, and passes only if all do.
- `absorb` refuses just the watchers that have another name or plan, and then changes nothing.

Proved of collectors:
- **Once every receipt is in, a stage passes exactly if absorbing its watchers once each would pass.**
  None of those watchers' receipts is refused.
- **A stage never passes while a worker's receipt is missing.** The report is `:incomplete` just then,
  and names the lowest. `missing()` lists just those workers, lowest first.
- **A receipt that's cut short, lengthened or changed in one byte is refused as damaged.** An intact
  receipt of this version is refused only for a reason in the table of refusals, and for the first
  that applies. No refusal changes the collector, and nor does a second copy.
- **A report of a wrong count or wrong sums always comes with a suspect, and a pass with none.** That
  doesn't make the suspect guilty: if records move between workers, the list may name only innocent
  ones, and leave the faulty one out.
- Suspects are listed lowest first, each once, and a missing worker is never one.
- **A grouping's or a sort's suspects are exactly those in the table of suspects.** In its last row,
  a worker's sides "don't match" if their counts differ, or a check sees a difference.
- For a merge, the workers in that last row are all listed, and so is each that saw a position enter
  twice. Any other suspect really did put its own output out of order or use a position twice.
- No bytes make the collector panic while it decodes them, and no receipts overflow its counts.

Only tested:
- The miss probabilities. The proofs stop at "all the checks agree", and don't say how seldom that
  happens to a spoiled answer. It's worked out by hand, supposing that the hash behaves like a random
  function, and measured for one and two layers. For larger plans, the tests check what it rests on:
  that every bit of the seed counts, that each check draws its own modulus from all the 15-bit
  primes, and that no two checks tend to miss together, even if the seed leaves one round of the
  hash weak. The largest plan's 1.17e-19 is just two of the 2^64 seeds, so take it as the rate for a
  typical fault, and not as a limit for every one. The hash isn't cryptographic, and a worker that
  knows the seed can cheat on purpose.
- How seldom a spoiled stage passes when it's checked again, with new receipts or with old ones.
- Which of a stage's faults is reported, at which position, and which of several unsorted runs, apart
  from what's said of repeats above.
- That a collector's report of a failure is the very one that absorbing would give.
- That a merge's worker is listed for its own disorder or for reusing an output position, and that an
  unsorted run or a repeat excuses just the disorder.
- That the list of suspects is the very same in any order of arrival, and that it only grows.
- That a retried worker writes the same bytes, and how many it writes.
- That a receipt of another version is refused as such. tests/version.tests fails if receipts or
  their sums change while the version doesn't.
- That a forged receipt, once it's decoded, can't crash collecting, reporting or listing suspects.
- How much memory a watcher or a collector holds, and how quickly it answers.

Checked at run time: a count of records that would reach 2^127 panics. So do a few tests and lookups
that only a bug in this package could make fail.

To read the claims, start with proved.stet, and then each watcher's `report`. For receipts and
suspects, start with core/laws.stet and core/collector.stet. core/specs/
defines their words, and core/proofs/ has most of the lemmas.

A project that imports the package proves none of this again, unless a claim of its own relies on it.
Then Stet proves the parts that are needed, in that project. That can take a minute or so the first
time: run `stet prove --thorough`, and commit the proofs/found/ that it writes. slow/claims.stet has
such claims for each kind of watcher and for a collector, and slow/claims.sh proves and releases them
in a new project.

slow/importer.sh checks that a project with no claims has nothing to prove, which holds as long as the
package has no `proved require`. test/importer.sh does that in seconds, on a copy without the package's
`must` line, which is what makes `stet add` slow. The scripts in slow/ can take over a minute, so
`stet test --scripts` doesn't run them. Run them from this folder after any change to a proof.
