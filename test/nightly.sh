#!/bin/sh
# A night's 20 million calls go through each stage in optimized code, and none is accused.
set -e
mkdir -p tmp
stet build bench/nightly.stet -o tmp/nightly
tmp/nightly 20000 1 > tmp/nightly.txt
cat tmp/nightly.txt
test "$(grep -c ': passed in ' tmp/nightly.txt)" = 4
