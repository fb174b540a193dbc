#!/bin/sh
# The README's examples run in a project of their own, whose proof isn't handed any of this
# package's. One `proved require` here would have every importer prove nearly all of them again.
set -e
. test/support/examples.sh
. test/support/project.sh

expect_nothing_to_prove() {
  stet prove -v > proof.txt 2>&1 || { cat proof.txt; exit 1; }
  cat proof.txt

  # `Proved` only counts a project's own claims. The package's show by what their proofs assume of
  # std, and by the long searches that get saved.
  grep -q '^Checked' proof.txt
  test "$(grep -c '^Proved\|^Assumed' proof.txt)" = 0
  test ! -e proofs
}

enter_new_project
run_examples src/main.stet local/batchcheck expect_nothing_to_prove
