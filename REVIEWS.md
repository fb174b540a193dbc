# Reviews

## 2027-01-08, at bb6891a

I found no wrong report, wrong list of suspects or panic, judged by README.md and NOTES.md. I found
one slow case, and some gaps for the owner to decide. Records are written (key, value), and the miss
probability is 1e-9 unless another is given.

### What I tried
All of it ran in optimized builds of a separate project that imports the package.
- 100,000 random groupings, sorts and merges against a plain model, half with AVX-512 and half
  without, on the five largest plans. They had up to 40 workers and 400,000 records, ties, extreme
  keys and values, gaps, positions near 2^56, records that moved between workers, and up to three
  faults. Every report, `missing()` and `suspects()` matched after each of the shuffled and repeated
  arrivals. Absorbing gave the same report, and retries gave the same bytes.
- 3.7 million forged receipts with valid checksums, of which 800,000 were accepted. None crashed it.
- Six small faults, under a million seeds at 4.3e-3 and ten million at 1.85e-5. Each was missed less
  often than promised. I didn't measure the larger plans' rates.
- A million workers, a million runs, and five million one-record batches in four orders. Each took
  under 3 s. A collector of a million receipts took 489 MB.
- The largest and smallest totals, empty and odd stage names, the demo, and an importer's release.

### Bugs
1. **Asking for the report after each redelivered receipt takes minutes.** The answers are right.
   - Input: a sort has 100,000 workers that start far apart. Worker w sees (2w, 1) and (2w + 1, 1)
     enter, and leave from position w * (2^56 / 100,000). The caller collects the receipts in a
     shuffled order and calls `report()` after each. Then the queue delivers them all again, and the
     caller does the same.
   - Right: `passed`, in about a second. README.md allows copies, and asking at any time. A copy
     changes nothing, and the first delivery takes 0.17 s, reports and all.
   - Seen: `passed`, after **139 s**. With no gaps between the workers it takes 33 s, and with 20,000
     workers far apart, 4.4 s. A caller that stops once the report is complete doesn't meet this.

### For the owner to decide
The first three bear on the open questions in NOTES.md.
1. **If records move between workers, the only suspect can be innocent, and the faulty worker be left
   out.** README.md warns of extra suspects, but its warning didn't cover this. In a sort, worker 0
   sees (1, 1) and (9, 1) enter, and worker 1 sees (2, 1) and (10, 1). They should swap 9 and 2.
   Worker 1 rightly writes 9 and 10 from position 2. Worker 0 ignores the swap, and writes 1 and 9
   from position 0. The stage fails, and the suspects are `[1]`. So the good machine goes out of
   service, and running its share again mends nothing.
2. **One cent can still mean running all 1,000 workers again.** In a sort, worker w sees
   ((w + 1) % 1000, 1) enter, and (w, 1) leave at position w, but worker 617's leaves as (617, 2). All
   1,000 are suspects, and nothing in the answer tells that from 1,000 faulty machines.
3. **One dead worker hides every lost or changed record.** Worker 0 of a sort's two sees (1, 1) and
   (2, 1) enter, and only (1, 1) leave. Until worker 1's receipt comes, there are no suspects.
4. **An unsorted run excuses a worker that never read it.** In a merge, worker 0 sees run 0 enter as
   keys 2, 1, and writes 1, 2. Worker 1 sees run 1 enter as 5, 6, and writes 6, 5. The report blames
   run 0, and there are no suspects, though worker 1 spoiled sorted input. The ticket asks for this.
5. **Some wrong answers pass, as NOTES.md says.** A worker that saw nothing, such as one that failed
   to read its share, hands in a receipt that passes. With plain `leave`, a total of 45 may leave as
   1,000,045 and -1,000,000, and a key whose total is 0 may be dropped or invented.
6. **Asking for a long list after every receipt is slow.** For 100,000 workers, `missing()` takes 70 s
   in all, and `suspects()` takes 28 s if every worker's output is out of order. I don't count it as
   a bug, since the lists are that long. But `missing().is_empty()` is a natural way to wait, and
   README.md doesn't say that `report()` is the quick one.
