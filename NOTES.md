# Notes

## Open questions
- **Is a grouping always a sum by key?** The spec speaks only of totals, so it's taken to be one.
  A count is a sum of ones. A minimum or a median can't be checked by sums.
- **Is it a fault to leave out a key whose total is 0, or to invent one?** Sums can't tell such a
  key from an absent one, so it passes.
- **Must a key that's split over two totals be caught?** If they add up to the right one, no small
  checker can see it in an unordered output. `leave_sorted` catches it, and `leave` doesn't.
- **Must a sort or a merge be stable?** The spec doesn't say, so equal keys may leave in any order.
- **Is a hole in an output's positions a fault?** It passes, so that workers can start far apart. A
  batch that's written too far along a shared array then goes unnoticed, if the keys still rise.
  Catching that would take a way to say that an output has no gaps.
- **Should a stage that has seen no records pass?** It does, since a job may be empty. So does a
  watcher that was never hooked up. A report of its own for that would be the alternative.
- **Should the largest plan be offered?** Its 1.17e-19 is two seeds of the 2^64, so by chance alone
  some faults are missed under three or more, which bends rule 2. It's kept, with a warning in
  README.md. The alternatives are to stop at 2.72e-17, or to widen the seed and the hash.

## Rules that always hold
1. A correct stage is never accused, whatever order its records arrive in, and however they're
   split among threads.
2. A spoiled answer gets through no more often than the miss probability that I asked for.
3. No value or total, however large, overflows the checker.
4. I get the smallest configuration that meets my miss probability, or else a refusal.
5. The report names the first stage that fails.
6. A sort or a merge whose output is out of order is always caught.

## Other rules
- A stage with several faults reports one: a wrong count, or else wrong sums, or else the lowest
  position that was used twice, or else the lowest that's out of order.
- A merge whose output is right passes even if a run was unsorted. An unsorted run never excuses a
  lost or changed record, or an output position that's used twice. A run that uses a position twice
  counts as unsorted. Of several unsorted runs, the one with the lowest number is named.
- Each stage is judged by itself. To cover the way between two stages, show the second's `enter` the
  same batch as the first's `leave`.
- A refused `absorb` changes nothing.
