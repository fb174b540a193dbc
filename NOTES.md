# Notes

## Open questions
None.

## Rules that always hold
1. A correct stage is never accused, whatever order its records arrive in, and however they're
   split among threads or workers. So it has no suspects, even while receipts are missing.
2. A spoiled answer gets through no more often than the miss probability that I asked for. For the
   largest plan, that's the rate for a typical fault, and not a limit for every one.
3. No value or total, however large, overflows the checker.
4. I get the smallest configuration that meets my miss probability, or else a refusal.
5. The report names the first stage that fails.
6. A sort or a merge whose output is out of order is always caught.
7. Once every worker's receipt is in, the report is exactly what absorbing those watchers once each
   would give, in whatever order and however often the receipts arrive.
8. A stage never passes while a worker's receipt is missing.
9. A receipt that's cut short, lengthened or changed in one byte is refused, and no refusal changes
   the collector.
10. No bytes, even ones forged with care, crash the collector or make it take memory out of
    proportion to their size.
11. When a collector reports a wrong count or wrong sums, it has at least one suspect.
12. The suspects are the same in whatever order and however often the receipts arrive, and asking for
    them changes nothing.
13. A merge in which a run's position entered twice never passes.
14. However many workers were faulty, checking again as README.md says passes a spoiled stage no more
    often than the miss probability.

## Other rules
### Judging a stage
These hold for a collector's reports as they do for a watcher's.
- A grouping is always a sum by key. A count is a sum of ones.
- A grouping may leave out a key whose total is 0, or invent one.
- A key may be split over two totals that add up to the right one, unless both are shown to
  `leave_sorted`.
- A sort or a merge needn't be stable: equal keys may leave in any order.
- A hole in an output's positions isn't a fault, so workers can start far apart.
- A stage that has seen no records passes.
- The largest plan is offered, with its warning in README.md.
- A stage with several faults reports one: a wrong count, or else wrong sums, or else the lowest
  output position that was used twice, or else a run's position that entered twice, or else the
  lowest position that's out of order.
- A merge fails if a position of a run enters twice, at one worker or at two, even with different
  records. It names the lowest such run, and that run's lowest such position.
- A merge whose output is right passes even if a run was unsorted. An unsorted run never excuses a
  lost or changed record, or a position that's used or enters twice. Of several unsorted runs, the
  one with the lowest number is named.
- Each stage is judged by itself. To cover the way between two stages, show the second's `enter` the
  same batch as the first's `leave`.
- A refused `absorb` changes nothing.

### Receipts
README.md gives the rules for writing, collecting and reporting. Besides those:
- A new collector refuses a wrong number of workers, as `receipt` does. If a worker's own number is
  wrong too, the refusal is for the number of workers.
- An empty batch leaves no trace in a receipt, even if it's all that a run had.
- A receipt counts as damaged if its count of records, times its number of workers, reaches 2^127,
  since the stage's count could then overflow. It takes forgery to get there, or absorbing one
  watcher over and over.
- Any change to a receipt's bytes, or to the sums in it, needs a new version, and a test notices it.

### Suspects
- A collector lists its suspects at any time, lowest first, each once, whichever fault it reports.
- A worker is a suspect as soon as its receipt shows that it used one of its output's positions twice,
  or that its own output is out of order, even across a gap. A key that a grouping's worker repeats
  in `leave_sorted` counts as disorder.
- A merge's worker is also a suspect as soon as its own receipt shows that a position of a run entered
  twice. An overlap between two workers' shares names neither.
- In a merge, disorder counts only once every receipt is in, and only if no run was unsorted or had a
  position enter twice, whoever saw that run. Such a run excuses nothing else.
- Once every receipt is in, and the stage's count or sums are wrong, each worker whose own count or
  sums differ is a suspect too, even if it only passed records on to another.
- A fault in order or positions that lies only between two workers' outputs names neither.
- A missing worker isn't a suspect, and a refused receipt counts for nothing.
- No later receipt takes a worker off the list.
