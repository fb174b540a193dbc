#!/bin/sh
# Asking for the report and the suspects again is quick when nothing has changed.
set -e
mkdir -p tmp
stet build bench/redelivery.stet -o tmp/redelivery

for kind in sort merge; do
  said=$(timeout 10 tmp/redelivery $kind)
  echo "$said"
  test "$said" = "passed, suspects: []"
done
