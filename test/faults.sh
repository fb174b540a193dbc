#!/bin/sh
# In optimized code too, a cent that goes wrong among a million calls is put down to its stage.
set -e
mkdir -p tmp
stet build demo/main.stet -o tmp/faults
tmp/faults
for stage in sort merge total; do
  status=0
  said=$(tmp/faults $stage) || status=$?
  echo "$said"
  test $status = 1
  test "$said" = "The check says: stage \"$stage\" failed: what left doesn't match what entered"
done
