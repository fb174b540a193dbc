#!/bin/sh
# The README's examples print what it says that they do.
set -e
mkdir -p tmp/readme
trap 'rm -rf tmp/readme' EXIT

# Prints one of the README's blocks, given its language and its number among those.
block() {
  awk -v start="\`\`\`$1" -v wanted=$2 '
    $0 == "```" { inside = 0 }
    inside { print }
    $0 == start { inside = ++count == wanted }' README.md
}

for example in 1 2 3 4; do
  block stet $example | sed 's|local/batchcheck|batchcheck|' > tmp/readme/main.stet
  said=$(stet run tmp/readme/main.stet)
  echo "$said"
  test "$said" = "$(block text $example)"
done
