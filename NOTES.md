# Notes

## Open questions
None.

## Rules that always hold
1. A correct stage is never accused, whatever order its records arrive in, and however they're
   split among threads or workers. So it has no suspects, even while receipts are missing.
2. A spoiled answer gets through no more often than the miss probability that was asked for. That
   includes checking again as README.md says, however many workers were faulty. For the largest plan,
   it's the rate for a typical fault, and not a limit for every one.
3. No value or total, however large, overflows the checker.
4. A caller gets the smallest configuration that meets their miss probability, or else a refusal.
5. The report names the first stage that fails.
6. A sort or a merge never passes if its output is out of order, or a run's position entered twice.
7. A stage never passes while a worker's receipt is missing. Once they're all in, the report is
   exactly what absorbing those watchers once each would give.
8. The report and the suspects are the same in whatever order and however often the receipts arrive,
   and asking for them changes nothing.
9. When a collector reports a wrong count or wrong sums, it has at least one suspect.
10. A receipt that's cut short, lengthened or changed in one byte is refused, and no refusal changes
    the collector.
11. No bytes, even ones forged with care, crash the collector or make it take memory out of
    proportion to their size.

## Other rules
### Judging a stage
- A grouping is always a sum by key. A count is a sum of ones.
- A stage with several faults reports one: a wrong count, or else wrong sums, or else the lowest
  output position that was used twice, or else the lowest run's lowest position that entered twice, or
  else the lowest position that's out of order.
- A run's position counts as entering twice at one worker or at two, even with different records.
- A merge whose output is right passes even if a run was unsorted.
- Of several unsorted runs, the one with the lowest number is named.
- A fault in a run excuses only disorder, in the report and among the suspects.
- A worker's own output is out of order even if its keys only fall across a gap, or if a grouping
  repeats a key in `leave_sorted`.

### Receipts
- A new collector refuses a wrong number of workers, as `receipt` does. If a worker's own number is
  wrong too, the refusal is for the number of workers.
- An empty batch leaves no trace in a receipt, even if it's all that a run had.
- A receipt counts as damaged if its count of records, times its number of workers, reaches 2^127,
  since the stage's count could then overflow. It takes forgery to get there, or absorbing one
  watcher over and over.
- Any change to a receipt's bytes, or to the sums in it, needs a new version.
