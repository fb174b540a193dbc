#!/bin/sh
# The README's examples print what it says that they do.
set -e
. test/support/examples.sh
mkdir -p tmp/readme
trap 'rm -rf tmp/readme' EXIT
run_examples tmp/readme/main.stet batchcheck
