#!/bin/sh
# A quick form of slow/importer.sh: a project that imports this package needn't prove it again.
# Nearly all of that script's time goes to `stet add` proving guards for the `must` line in
# batchcheck.stet, which `stet prove` covers here. So this runs it on a copy without that line.
set -e
copy=$(mktemp -d)
trap 'rm -rf "$copy"' EXIT
cp -R README.md ./*.stet core slow test "$copy"
grep -vx 'must only panic explicitly' batchcheck.stet > "$copy/batchcheck.stet"
cd "$copy"
sh slow/importer.sh
