# batchcheck

This Stet package checks the results of grouping, sorting and merging huge sets of records, without
doing the job a second time. It's for a job that one faulty worker could quietly spoil. It folds the
records into a few seeded sums as they go in and come out, and names the first stage that fails.

These are its words:
- A **record** has a key and a value, which are each an Int.
- A **stage** is one grouping, sort or merge in your job. A grouping adds up each key's values, and a
  merge combines sorted inputs, each of which is a **run**.
- A stage has two **sides**: the records that enter it, and those that leave.
- A **watcher** is the `Grouping`, `Sort` or `Merge` to which you show both sides, a batch at a time.
- A **plan** has a seed, and the size of sums that meets your **miss probability**, which is the
  chance that a wrong answer passes.
- A **worker** is a thread or a process that does its **share** of a stage.

## Checking a job

Add the package to your project with `stet add PATH/TO/THIS/FOLDER local/batchcheck`. Then put this
in src/main.stet, and run it with `stet run src/main.stet`.

```stet
import local/batchcheck { Grouping, Plan, Record, Report, Sort, Total }

fn main() {
  // Miss a fault at most once in a billion jobs. Each job needs a fresh seed.
  plan = Plan.new(1e-9, Random.bytes(8).load_le64(0))
  var calls = [Record { key: 7, value: 120 }, Record { key: 3, value: 45 }, Record { key: 7, value: 30 }]

  var sort = Sort.new("sort by caller", plan)
  sort.enter(calls)
  calls.sort_by(call => call.key)
  sort.leave(0, calls)

  var grouping = Grouping.new("total by caller", plan)
  grouping.enter(calls)
  grouping.leave_sorted(0, [Total { key: 3, sum: 45 }, Total { key: 7, sum: 151 }])  // A cent too much.

  Console.print("{Report.first_failure([sort.report(), grouping.report()])}")
}
```
```text
stage "total by caller" failed: what left doesn't match what entered
```

| Watcher | A batch enters | A batch leaves | It checks that |
|-|-|-|-|
| `Grouping` | `enter(records)` | `leave(totals)` | Each key's totals add up to its values. |
| | | `leave_sorted(position, totals)` | Also, the keys rise, so none is repeated. |
| `Sort` | `enter(records)` | `leave(position, records)` | The same records left, in order of key. |
| `Merge` | `enter(run, position, records)` | `leave(position, records)` | The same, and no position of a run entered twice. |

`position` is where a batch starts in its output or its run, from 0 to 2^56. Batches may be shown in
any order, and positions may be skipped. If a merge's output is out of order and so was a run, the
report says that the merge got bad input.

Give each thread a new watcher with the same name and plan. When they've finished, `absorb` each into
one, once, and ask that one for its `report()`. They may be combined in pairs first, and it's quicker
to give the smaller to the larger.

To sort or merge wider records, make the value a hash of the other fields. For a falling order, use
`~key`.

### What it can't see

- A grouping may drop or invent a key whose total is 0. With plain `leave` it may split a key's total
  in two, even if one part goes to `leave_sorted`.
- Equal keys may leave a sort or a merge in any order, and an output may have holes.
- **A stage passes if it's shown nothing, or if nobody shows one of its shares.** That happens when a
  worker fails to read its share, when a merge skips part of a run, and when two workers total the
  same share and nobody totals the other.
- Each stage is judged by itself, so a batch that's lost between two stages goes unseen.

To catch the last two, have whoever sends the records show them entering the next stage, and have the
receivers show only what leaves. The sender then keeps a watcher for each stage, and counts as a
worker of both, as in the next example.

## Workers in separate processes

Each worker writes a **receipt**: bytes that stand for all that its watcher has seen or absorbed. A
**collector** judges the stage from those. Carrying the bytes is up to you, since the package touches
no files or network. All the processes need the same plan, so draw the seed once for the job and hand
it out.

```stet
import local/batchcheck { Collector, Plan, Record, Sort }

fn main() {
  plan = Plan.new(1e-9, Random.bytes(8).load_le64(0))
  var calls = [Record { key: 7, value: 120 }, Record { key: 3, value: 45 }]

  // The process that sends the calls to be sorted is worker 0 of the sort's 2.
  var sender = Sort.new("sort", plan)
  sender.enter(calls)
  first_receipt = sender.receipt(0, 2)

  // The one that sorts them is worker 1. It doesn't show them entering again.
  var sorter = Sort.new("sort", plan)
  calls.sort_by(call => call.key)
  sorter.leave(0, calls)
  second_receipt = sorter.receipt(1, 2)

  // A third collects the receipts.
  var collector = Collector.new(:sort, "sort", plan, 2)
  collector.collect(first_receipt)
  Console.print("{collector.report()}")
  collector.collect(second_receipt)
  Console.print("{collector.report()}")
}
```
```text
stage "sort" is incomplete: no receipt from worker 1
passed
```

A stage has 1 to 1,000,000 workers, numbered from 0, and anything else fails with a `WorkerError`. A
worker that saw nothing still hands in a receipt, and writing one leaves its watcher as it was.

If a worker tries again, give it a new watcher. The same records at the same positions give the same
bytes, however they're batched, ordered or split among threads, unless a position was used twice. A
receipt that the collector already has counts once.

While a worker is missing, the report is `:incomplete`, whatever else looks wrong. That accuses
nobody, but it isn't a pass. After that, it's what absorbing the watchers would have given. To wait,
ask for `report()` after each receipt, which costs next to nothing. `missing()` lists the missing
workers, but asking for it after each of 100,000 receipts takes over a minute.

**Receipts guard against accidents, and not against a worker that cheats.** They aren't signed, so
anyone can write one that says what they like, in any worker's name. The hash isn't cryptographic
either, so a worker that knows the seed can fool a watcher on purpose.

`collect` fails with the first `Refusal` that applies, and then changes nothing:

| Refusal | The receipt |
|-|-|
| `:damaged` | is damaged, or isn't a receipt |
| `:other_version` | is from a version of this package whose receipts or sums differ |
| `:other_kind` | is for another kind of stage, of `:grouping`, `:sort` and `:merge` |
| `:other_stage` | is for a stage with another name |
| `:other_plan` | is for another configuration or seed |
| `:other_worker_count` | is for another number of workers |
| `:conflicting(worker)` | differs from the one that this worker handed in first, which stands |

## Which workers to run again

Ask a collector for its `suspects()` at any time. It lists workers lowest first, each once, whichever
fault the report gives, and later receipts only add to the list.

```stet
import local/batchcheck { Collector, Grouping, Plan, Record, Total }

fn main() {
  plan = Plan.new(1e-9, Random.bytes(8).load_le64(0))
  var collector = Collector.new(:grouping, "total", plan, 3)
  for worker, sum in [120, 121, 120] {  // Worker 1 is a cent out.
    var grouping = Grouping.new("total", plan)
    grouping.enter([Record { key: worker, value: 100 }, Record { key: worker, value: 20 }])
    grouping.leave_sorted(worker, [Total { key: worker, sum }])
    collector.collect(grouping.receipt(worker, 3))
  }

  Console.print("{collector.report()}")
  Console.print("run again: {collector.suspects()}")
}
```
```text
stage "total" failed: what left doesn't match what entered
run again: [1]
```

| A worker is a suspect if | From when |
|-|-|
| it used one of its output's positions twice | Its receipt is in. |
| it saw a position of a run enter twice | Its receipt is in. |
| its own output is out of order, in a grouping or a sort | Its receipt is in. |
| its own output is out of order, in a merge where every run was sorted and no position entered twice | Every receipt is in. |
| what left it doesn't match what entered it, and the stage's count or sums are wrong | Every receipt is in. |

**A suspect may be innocent.** A receipt can't tell a record that was lost from one that rightly left
at another worker. So if records move between workers, the last row may name every worker, including
mere senders and receivers, or it may name only innocent ones. **Only take a machine out of service
on this list's word if each record leaves the worker that saw it enter.**

**An empty list doesn't mean that the stage is right.** Only the report says that. A missing worker
isn't listed, and nobody is for an unsorted run. A fault in order or positions that lies only between
two workers names neither, as when their shares of a run overlap. Faults that cancel out look like a
record that moved, and a faulty worker's own sums may agree by chance, as often as the miss
probability. So always check the stage again.

## Checking again

**Only the suspects do their work again. But the next check has a fresh seed, and watches every
worker's input and output again.** The other workers just read back what they were given and what they
wrote, and show it to new watchers. All the new receipts go to a new collector.

```stet
import local/batchcheck { Collector, Plan, Record, Sort }

const max_checks = 3

fn check(inputs: [List<Record>], outputs: [List<Record>]) -> Collector {
  // Each check draws its own seed, and has its share of the job's one chance in a billion.
  plan = Plan.new(1e-9 / F64(max_checks), Random.bytes(8).load_le64(0))
  var collector = Collector.new(:sort, "sort", plan, inputs.size)
  for worker, input in inputs {
    var sort = Sort.new("sort", plan)
    sort.enter(input)
    sort.leave(worker * 1000, outputs[worker])
    collector.collect(sort.receipt(worker, inputs.size))
  }

  collector
}

fn work(input: [Record]) -> List<Record> { input.sorted_by(call => call.key) }

fn main() -> u8 {
  inputs = List.filled_by(3, worker => List.filled(2, Record { key: worker, value: 120 }))
  var outputs = inputs.map(input => work(input))
  outputs[1][0].value += 1  // Worker 1 is a cent out.

  for _ in 0..max_checks {
    collector = check(inputs, outputs)
    Console.print("{collector.report()}")
    if collector.report() is :passed { return 0 }

    Console.print("run again: {collector.suspects()}")
    for worker in collector.suspects() { outputs[worker] = work(inputs[worker]) }
  }

  1  // It never passed, so its output mustn't be used.
}
```
```text
stage "sort" failed: what left doesn't match what entered
run again: [1]
passed
```

However many workers were faulty, such a check passes a spoiled stage no more often than its miss
probability. A stage that stays spoiled has that chance at each check, so the example limits the
checks, and divides the job's miss probability among them.

**If you keep the other workers' old receipts, the risk grows with the number of faulty workers.**
You'd have to keep the seed too, so a fault that was missed once is missed every time. Each faulty
worker and each check then adds up to one miss probability, so 100 faulty workers and two checks have
up to 102 times the risk. To make up for it, ask at the start for your miss probability divided by the
number of workers plus 2. If you may run suspects again several times, divide by that number too.

## What it costs

These figures are for a miss probability of 1e-9. On four cores of a Xeon with AVX-512, watching a
billion records enter and leave takes from 1.2 s for a grouping to 3 s for a merge.

Each side of a watcher has 128 bytes of sums and at most 25 KB or so of working space, however many
records go through it. Memory grows only with the gaps between its batches, and by 200 bytes or more
for each run.

A receipt takes at most 512 bytes plus the stage's name, 100 for each run and 40 for each gap. A
collector keeps them all. A million without gaps or runs take about 550 MB, and two or three seconds
to write and collect.

## What's proved

The proofs are about the fast code that really runs. They cover any batches, in any order, on any
number of threads, and receipts that arrive in any order and any number of times. They take each
worker to have seen fewer than 2^107 records on each side, and say nothing of a call that panics. A
count of records that would reach 2^127 does panic, and so do a few checks at run time that only a bug
in this package could make fail.

These are proved of plans and watchers:
- **A correct stage is never accused.** A sort or a merge passes if the records that left are the ones
  that entered, their keys never fall, and no position of its output or of a run was used twice. A
  grouping passes if each key's totals add up to its values, and those shown to `leave_sorted` have
  positions of their own and keys that rise.
- **An output that's out of order, or uses a position twice, never passes.** Nor does a sort or a
  merge with more or fewer records than entered.
- **A merge in which a run's position entered twice never passes.** A watcher never calls that
  disorder or bad input, and if it names such a position, it's the lowest in the lowest such run.
- **No record is skipped.** A stage passes only if its two sides agree in every sum of its plan, with
  each record added once.
- **No value or total overflows the checker,** however large it is.
- A `Merge` watcher is failed for disorder only if all its runs were sorted. It blames a run only if
  that run was out of order, and the counts and sums agree.
- Every miss probability from 1.17e-19 to 1 gets a plan, and nothing else does. It has the smallest
  configuration whose listed miss probability meets the one that was asked for.
- A failure names its own stage. `Report.first_failure` returns the first of its reports that isn't a
  pass, and passes only if all do.
- `absorb` refuses just the watchers that have another name or plan, and then changes nothing.

These are proved of collectors:
- **Once every receipt is in, a stage passes exactly if absorbing its watchers once each would pass.**
  None of those watchers' receipts is refused.
- **A stage never passes while a worker's receipt is missing.** The report is `:incomplete` just then,
  and names the lowest such worker. `missing()` lists just those workers, lowest first.
- **A receipt that's cut short, lengthened or changed in one byte is refused as damaged.** An intact
  receipt of this version is refused only for the first reason in the table that applies. Neither a
  refusal nor a second copy changes the collector.
- **A report of a wrong count or wrong sums always has a suspect, and a pass has none.** Suspects are
  listed lowest first, each once, and a missing worker is never one.
- **A grouping's or a sort's suspects are exactly those in the table,** where two sides "match" if
  their counts and sums agree. A merge's include everyone in its second and last rows, and any other
  really did put its own output out of order or use a position twice.
- No bytes make the collector panic while it decodes them, and no receipts overflow its counts.

Your project proves none of this again, unless a claim of its own relies on it. Then run
`stet prove --thorough`, which can take a minute or so the first time, and commit the proofs/found/
that it writes.

## What's only tested

**The miss probabilities aren't proved,** for one check or for checking again. They're worked out by
hand, supposing that the hash behaves like a random function, and measured for the two smallest plans.
For the larger ones, the tests only check the assumptions. The largest plan's 1.17e-19 is just two of
the 2^64 seeds, so take it as the rate for a typical fault, and not as a limit for every one.

Tests also check these, which no proof covers:
- Of a stage's several faults, the right one is reported, with the right position and unsorted run.
- A collector reports the very failure that absorbing would. That includes how it reports a position
  that entered twice, and whether it puts disorder down to a run or to the merge.
- A merge's worker is a suspect for its own disorder or for using an output position twice, and a
  fault in a run excuses just the disorder.
- The list of suspects is the same in any order of arrival, and only grows.
- A worker that tries again writes the same bytes, and no more of them than is said above.
- A receipt of another version is refused as such, and receipts change only with the version.
- A forged receipt, once it's decoded, can't crash the collector.
- Watchers and collectors stay small and answer quickly.

To read the claims, start with proved.stet. DEVELOPING.md has the rest of the tour, with the demos,
the benchmarks and the scripts.
