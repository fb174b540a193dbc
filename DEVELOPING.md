# Working on batchcheck

README.md says what a user may rely on, and what's proved. NOTES.md has the other rules.

## How it works

A check has four buckets and a 15-bit prime modulus, which the seed picks. A seeded hash sends each
record to one bucket. A grouping hashes the key and adds the value, so a key's values and its total
meet in the same bucket. A sort or a merge hashes the whole record and adds 1.

Four checks are packed in the 16-bit lanes of each word, so four words make a layer, which misses at
most one fault in 232. A plan has from one layer (32 bytes, 4.3e-3) to eight (256 bytes, 1.17e-19).
core/configuration.stet has the table and the argument for it. That supposes that every bit of the
seed counts, that each check draws its own modulus from all the 15-bit primes, and that no two checks
tend to miss together, even if the seed leaves one round of the hash weak.

Records don't go to their buckets one by one. They're hashed 64 at a time, and their weights are
added up for each bit of the hash, from which the buckets follow.

## Where things are

| To find | Read |
|-|-|
| The watchers | core/grouping.stet, core/sort.stet and core/merge.stet |
| The order in which faults are reported | core/judge.stet |
| The collector, and README.md's table of suspects | core/collector.stet and core/suspects.stet |
| Disorder, and a *reuse*, which is a position that's seen twice | core/order.stet for one sequence, and core/runs.stet for a merge's runs |
| A receipt's format | core/envelope.stet and core/receipt.stet |
| The vector code | core/counter.stet and core/columns.stet for a sort or a merge, and core/adder.stet for a grouping. core/feeder.stet gives them blocks |
| The main claims | proved.stet and each watcher's `report`, and for receipts core/laws.stet and core/collector.stet |
| The claims' words, and most of the lemmas | core/specs/ and core/proofs/, where nothing runs |
| What the tests share | tests/helpers.tests and tests/batches.tests |

## Checking a change

    stet prove --thorough
    stet test --thorough --scripts

That runs the scripts in test/, whose helpers are in test/support/. test/readme.sh runs every `stet`
block in README.md, and compares what it prints with its `text` block. tests/version.tests fails if
receipts or their sums change while the version doesn't.

**After any change to a proof, also run both scripts in slow/ from this folder.** They can take over
a minute, so the commands above leave them out.
- slow/claims.sh proves and releases slow/claims.stet in a new project. A proof can pass here and
  still fail there.
- slow/importer.sh checks that a project with no claims has nothing to prove, which holds as long as
  the package has no `proved require`. test/importer.sh is a quick form of it.

## Demos

demo/main.stet sorts, merges and totals a million call charges on four workers. Name a stage, and one
of its workers goes wrong by a cent. demo/processes.stet has real processes, which test/processes.sh
runs.

    stet build demo/main.stet -o tmp/demo
    tmp/demo
    tmp/demo merge

## Benchmarks

bench/nightly.stet watches a night's 20 million calls on four threads, at a miss probability of 1e-9.
A third of the calls come in batches of about 64, a third of 1,000 and a third of 65,000, in no order.

    stet build bench/nightly.stet -o tmp/nightly
    tmp/nightly 20000 50

On four shared cores of a Xeon with AVX-512, those 50 nights take:

| Stage | Time for a billion records, in and out |
|-|-|
| Sort | 2.4 s |
| Merge of 64 runs | 3.0 s |
| Grouping of the merged calls | 1.2 s |
| Grouping, if the calls aren't sorted | 1.8 s |

Much of that is waiting for memory. With batches of 65,000 alone, a sort takes half as long. A
grouping is slower if most of its values need more than 16 bits and few neighbors share a key.
bench/main.stet times that case, on records that are in the cache:

    stet build bench/main.stet -o tmp/bench
    tmp/bench 2000

bench/receipts.stet times a stage of many workers, and bench/redelivery.stet one whose receipts all
arrive twice.
