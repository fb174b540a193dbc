#!/bin/sh
# A project whose claims rely on this package's is proved and released. An importer's prover takes
# less for granted than the package's own, so `stet prove` here doesn't show that.
set -e
package=$PWD
project=$(mktemp -d)
trap 'rm -rf "$project"' EXIT
cd "$project"
stet new . tool empty > /dev/null
rm -rf .git src/main.tests
stet add "$package" local/batchcheck
sed 's|^import batchcheck|import local/batchcheck|' "$package/demo/claims.stet" > src/main.stet
stet prove --thorough
stet release
