#!/bin/sh
# A sort of 100,000 workers passes within ten seconds, and one of the most workers passes too.
set -e
mkdir -p tmp
stet build bench/receipts.stet -o tmp/receipts
timeout 10 tmp/receipts 100000 > tmp/receipts.txt
tmp/receipts 1000000 >> tmp/receipts.txt
cat tmp/receipts.txt
test "$(grep -c ': passed in ' tmp/receipts.txt)" = 2
