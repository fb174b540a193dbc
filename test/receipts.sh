#!/bin/sh
# A sort of 100,000 workers passes within ten seconds, and one of the most workers passes too.
# If one worker changes its record, it's the only suspect.
set -e
mkdir -p tmp
stet build bench/receipts.stet -o tmp/receipts
timeout 10 tmp/receipts 100000 > tmp/receipts.txt
tmp/receipts 1000000 >> tmp/receipts.txt
cat tmp/receipts.txt
test "$(grep -c ': passed in ' tmp/receipts.txt)" = 2
test "$(grep -cFx 'suspects: []' tmp/receipts.txt)" = 2

timeout 10 tmp/receipts 100000 617 > tmp/suspects.txt
tmp/receipts 1000000 617 >> tmp/suspects.txt
cat tmp/suspects.txt
test "$(grep -c "failed: what left doesn't match what entered in " tmp/suspects.txt)" = 2
test "$(grep -cFx 'suspects: [617]' tmp/suspects.txt)" = 2
