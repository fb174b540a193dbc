#!/bin/sh
# Asking for the report and the suspects again is quick when nothing has changed, for every kind
# of stage and every kind of report.
set -e
mkdir -p tmp
stet build bench/redelivery.stet -o tmp/redelivery

# Takes a kind of stage, a slip, and the report and the suspects to expect within ten seconds.
expect() {
  said=$(timeout 10 tmp/redelivery $1 $2)
  echo "$said"
  test "$said" = "$3, suspects: [$4]"
}

for kind in sort merge grouping; do
  expect $kind correct passed
  expect $kind changed "stage \"$kind\" failed: what left doesn't match what entered" 617
  expect $kind overwritten "stage \"$kind\" failed: position 0 was used twice"
done

at='at position 431900000000001'
for kind in sort merge; do
  expect $kind lost "stage \"$kind\" failed: 200000 records entered, but 199999 left" 617
  expect $kind swapped "stage \"$kind\" failed: the record $at is out of order" 617
done

expect grouping swapped "stage \"grouping\" failed: the key $at is repeated or out of order" 617
expect merge reread 'stage "merge" failed: in run 0, position 0 entered twice'
expect merge unsorted \
  'stage "merge" got bad input: in run 0, the record at position 1 is out of order'
