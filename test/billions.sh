#!/bin/sh
# Two billion records go through each kind of stage in optimized code, and none is accused.
set -e
mkdir -p tmp
stet build bench/main.stet -o tmp/billions
tmp/billions 2000 > tmp/billions.txt
cat tmp/billions.txt
test "$(grep -c ': passed in ' tmp/billions.txt)" = 4
