#!/bin/sh
# Two workers and their collector are each a process, and only the receipts pass between them.
set -e
mkdir -p tmp
stet build demo/processes.stet -o tmp/processes
cd tmp
seed=$(od -An -N8 -tu8 /dev/urandom | tr -d ' ')
echo "seed $seed"
./processes $seed enter > in.receipt
./processes $seed leave 92233720368547758070000000 > right.receipt
./processes $seed leave 92233720368547758069999999 > wrong.receipt
for receipt in in right wrong; do
  test $(wc -c < $receipt.receipt) -le 517
done

# Takes the exit status and the report to expect, and then the receipts.
expect() {
  wanted="$1 $2"
  shift 2
  status=0
  said=$(./processes $seed collect "$@") || status=$?
  echo "$said"
  test "$status $said" = "$wanted"
}

expect 0 passed in.receipt right.receipt
expect 1 "stage \"total\" failed: what left doesn't match what entered" in.receipt wrong.receipt
expect 1 'stage "total" is incomplete: no receipt from worker 1' in.receipt in.receipt
