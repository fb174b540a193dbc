#!/bin/sh
# The README's example runs in a project of its own, whose proof isn't handed any of this package's.
# One `proved require` here would have every importer prove nearly all of them again.
set -e
package=$PWD
project=$(mktemp -d)
trap 'rm -rf "$project"' EXIT
cd "$project"
stet new . tool empty > /dev/null
rm -f src/main.tests
sed -n '/^```stet$/,/^```$/p' "$package/README.md" | grep -v '^```' > src/main.stet
stet add "$package" local/batchcheck
test "$(stet run src/main.stet)" = "$(sed -n '/^```text$/{n;p;}' "$package/README.md")"
stet prove > proof.txt
cat proof.txt
test "$(grep -c '^Proved' proof.txt)" = 0
