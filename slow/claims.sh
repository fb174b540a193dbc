#!/bin/sh
# A project whose claims rely on this package's is proved and released. An importer's prover takes
# less for granted than the package's own, so `stet prove` here doesn't show that.
set -e
. test/support/project.sh
main=$PWD/slow/claims.stet
enter_new_project
sed 's|^import batchcheck|import local/batchcheck|' "$main" > src/main.stet
stet prove --thorough
stet release
