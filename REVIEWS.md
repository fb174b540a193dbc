# Reviews

## 2027-01-08, at bb6891a

I found no wrong report, wrong list of suspects or panic, judged by README.md and NOTES.md. I found
one slow case, and some gaps for the owner to decide. Records are written (key, value), and the miss
probability is 1e-9 unless another is given.

### What I tried
All of it ran in optimized builds of a separate project that imports the package.
- 100,000 random groupings, sorts and merges against a plain model, half with AVX-512 and half
  without, on the five largest plans. They had up to 40 workers and 400,000 records, ties, extreme
  keys and values, gaps, positions near 2^56, records that moved between workers, and up to three
  faults. Every report, `missing()` and `suspects()` matched after each of the shuffled and repeated
  arrivals. Absorbing gave the same report, and retries gave the same bytes.
- 3.7 million forged receipts with valid checksums, of which 800,000 were accepted. None crashed it.
- Six small faults, under a million seeds at 4.3e-3 and ten million at 1.85e-5. Each was missed less
  often than promised. I didn't measure the larger plans' rates.
- A million workers, a million runs, and five million one-record batches in four orders. Each took
  under 3 s. A collector of a million receipts took 489 MB.
- The largest and smallest totals, empty and odd stage names, the demo, and an importer's release.

### Bugs
1. **Asking for the report after each redelivered receipt takes minutes.** The answers are right.
   - Input: a sort has 100,000 workers that start far apart. Worker w sees (2w, 1) and (2w + 1, 1)
     enter, and leave from position w * (2^56 / 100,000). The caller collects the receipts in a
     shuffled order and calls `report()` after each. Then the queue delivers them all again, and the
     caller does the same.
   - Right: `passed`, in about a second. README.md allows copies, and asking at any time. A copy
     changes nothing, and the first delivery takes 0.17 s, reports and all.
   - Seen: `passed`, after **139 s**. With no gaps between the workers it takes 33 s, and with 20,000
     workers far apart, 4.4 s. A caller that stops once the report is complete doesn't meet this.

### For the owner to decide
The first three bear on the open questions in NOTES.md.
1. **If records move between workers, the only suspect can be innocent, and the faulty worker be left
   out.** README.md warns of extra suspects, but its warning didn't cover this. In a sort, worker 0
   sees (1, 1) and (9, 1) enter, and worker 1 sees (2, 1) and (10, 1). They should swap 9 and 2.
   Worker 1 rightly writes 9 and 10 from position 2. Worker 0 ignores the swap, and writes 1 and 9
   from position 0. The stage fails, and the suspects are `[1]`. So the good machine goes out of
   service, and running its share again mends nothing.
2. **One cent can still mean running all 1,000 workers again.** In a sort, worker w sees
   ((w + 1) % 1000, 1) enter, and (w, 1) leave at position w, but worker 617's leaves as (617, 2). All
   1,000 are suspects, and nothing in the answer tells that from 1,000 faulty machines.
3. **One dead worker hides every lost or changed record.** Worker 0 of a sort's two sees (1, 1) and
   (2, 1) enter, and only (1, 1) leave. Until worker 1's receipt comes, there are no suspects.
4. **An unsorted run excuses a worker that never read it.** In a merge, worker 0 sees run 0 enter as
   keys 2, 1, and writes 1, 2. Worker 1 sees run 1 enter as 5, 6, and writes 6, 5. The report blames
   run 0, and there are no suspects, though worker 1 spoiled sorted input. The ticket asks for this.
5. **Some wrong answers pass, as NOTES.md says.** A worker that saw nothing, such as one that failed
   to read its share, hands in a receipt that passes. With plain `leave`, a total of 45 may leave as
   1,000,045 and -1,000,000, and a key whose total is 0 may be dropped or invented.
6. **Asking for a long list after every receipt is slow.** For 100,000 workers, `missing()` takes 70 s
   in all, and `suspects()` takes 28 s if every worker's output is out of order. I don't count it as
   a bug, since the lists are that long. But `missing().is_empty()` is a natural way to wait, and
   README.md doesn't say that `report()` is the quick one.

## 2027-01-08, at e05514c (second review)

I looked where the first review didn't, and found two bugs. The code is the same, so its findings
still stand. Records and the miss probability are as above.

### What I tried
- Following README.md's steps for running suspects again to their end, in 24,000 jobs.
- The miss rates of the next two plans: eight small faults, such as a cent or a flipped top bit, under
  20 billion seeds. At 7.95e-8 each was missed 1,141 to 1,271 times, where 1,590 are allowed. At 1e-9
  it was 3 to 6 times, where that plan allows 6.8. I found the candidates with the package's hash, and
  ran each through a watcher. The four largest plans are still unmeasured.
- 400 correct jobs on all eight plans, with values at the edges of 16, 32 and 64 bits, each cut into
  batches in five ways. Plain, `--dev`, `--min` and `--no-avx512` builds all passed them, and wrote
  the same bytes. I tried no other kind of processor.
- Two million batches in 28 regular patterns of positions, and 500,000 runs numbered in 12 patterns.
  Each took under 1 s. Merges of up to 4,000 workers that all read 2,000 runs took under 4 s.
- Memory: 20 KB a side for a grouping, 11 KB for a sort, and no growth over 200 million batches.
- demo/processes.stet with files that were cut, joined, empty, linked, piped or of another seed.
- Importers with claims of their own. Also four planted `proved require`s, of which test/importer.sh
  failed for three. The fourth cost the importer no proof, so it rightly passed.

### Bugs
1. **After running the suspects again as README.md says, a spoiled stage passes more often than the
   miss probability.** README.md says to give a new collector the suspects' new receipts and the
   others' old ones. It also says that a faulty worker may be left out by chance, "so check the stage
   again". That second check never caught one.
   - Input: a sort has two workers, and its plan is `Plan.new(4.3e-3, 35)`. Worker w sees (w, 1) enter,
     and (w, 2) leave at position w. The stage fails, and the suspects are `[1]`. Worker 1 runs again
     correctly, and a new collector gets its new receipt and worker 0's old one.
   - Right: worker 0's record is still wrong. By rule 2 in NOTES.md, at most 0.43% of seeds may end
     in `passed`, however many workers were faulty.
   - Seen: `passed`, and so for 156 of the seeds from 0 to 19,999 (0.78%). The rate grows with the
     number of faulty workers, as after a bad deployment. No record moves between workers here.

     | Miss probability | Faulty workers | Jobs that ended spoiled and `passed` |
     |-|-|-|
     | 4.3e-3 | 100 of 1,000 | 299 of 1,000 (30%) |
     | 1.85e-5 | 1,000 of 1,000 | 26 of 2,000 (1.3%, or 700 times the promise) |

     When every worker was watched again under a new seed, the first row fell to 2 of 1,000. At 1e-9
     it's too rare to see, but in proportion five faulty workers would be over the promise.
2. **An importer can't be released if it has a claim on a function that watches a sort or a merge.**
   - Input: in a new project, `stet add` this package, and call this from `main`:
     ```stet
     fn may_publish(plan: Plan, before: [Record], after: [Record]) -> Bool {
       claim if result { before.size == after.size }

       var sort = Sort.new("sort", plan)
       sort.enter(before)
       sort.leave(0, after)
       sort.report() is :passed
     }
     ```
   - Right: it's proved and released. README.md calls this rule proved, and says that an importer
     "doesn't have to prove any of this again". The same file is proved in a subfolder of the package.
   - Seen: `stet prove`, `stet prove --thorough` and `stet release` try the package's proofs again, and
     fail: `the claim at deps/local.batchcheck/core/ledger.stet:17 isn't proved`, because of the step
     at counter.stet:278. It's the same with a `Merge`, or if the function compares the sizes itself,
     or with proofs/found copied in. `stet prove deps` passes, but doesn't help. Without the claim
     it's released, and a like claim about a `Grouping` is proved. The importer's checks don't notice,
     since README.md's examples have no claims. I can't tell how much of this is the toolchain's doing.

### For the owner to decide
1. **A merge that reads a record twice passes, though its receipts show it.** Run 0 has keys 1, 2, 3
   and 4. Two workers' shares overlap by one, so worker 0 sees 1, 2, 3 enter from position 0, and
   worker 1 sees 3, 4 enter from position 2. They write 1, 2, 3, 3, 4. The report is `passed`, and a
   call is charged twice. It follows from two lines of NOTES.md, but "What it can't see" in README.md
   leaves it out. Skipping a position of a run passes too. If the sender shows the run entering, as
   "Between two stages" says, the extra record is caught.
2. **If that repeat leaves out of order, the sorted run gets the blame.** One worker sees keys 1, 2
   enter twice at position 0 of run 0, and writes 1, 2, 1, 2. The report is `got bad input: in run 0,
   position 0 was used twice`, and there are no suspects.
3. **Two workers that do the same share of a grouping pass,** with plain `leave`. Every total is
   written twice, and the share that one of them should have done is never seen.
4. **A missing receipt hides a later stage's known failure.** `Report.first_failure` of an incomplete
   sort and a failed merge says only that the sort is incomplete.
