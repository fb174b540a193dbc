#!/bin/sh
# The README's examples run in a project of their own, whose proof isn't handed any of this
# package's. One `proved require` here would have every importer prove nearly all of them again.
set -e
package=$PWD
project=$(mktemp -d)
trap 'rm -rf "$project"' EXIT
cd "$project"
stet new . tool empty > /dev/null
rm -f src/main.tests
stet add "$package" local/batchcheck

# Prints one of the README's blocks, given its language and its number among those.
block() {
  awk -v start="\`\`\`$1" -v wanted=$2 '
    $0 == "```" { inside = 0 }
    inside { print }
    $0 == start { inside = ++count == wanted }' "$package/README.md"
}

for example in 1 2 3 4; do
  block stet $example > src/main.stet
  test "$(stet run src/main.stet)" = "$(block text $example)"
  stet prove -v > proof.txt 2>&1 || { cat proof.txt; exit 1; }
  cat proof.txt

  # `Proved` only counts a project's own claims. The package's show by what their proofs assume of
  # std, and by the long searches that get saved.
  grep -q '^Checked' proof.txt
  test "$(grep -c '^Proved\|^Assumed' proof.txt)" = 0
  test ! -e proofs
done
