# Reads README.md's examples, for a script that starts in the package's folder. Each example is a
# `stet` block, and prints the `text` block that has the same number.
readme=$PWD/README.md

# Prints each example's number. It fails if there are none, or if one has no output to compare.
examples() {
  count=$(grep -cx '```stet' "$readme") &&
    test "$(grep -cx '```text' "$readme")" = "$count" &&
    seq "$count"
}

# Prints one block, given its language and its number among those.
block() {
  awk -v start="\`\`\`$1" -v wanted=$2 '
    $0 == "```" { inside = 0 }
    inside { print }
    $0 == start { inside = ++count == wanted }' "$readme"
}

# Takes a file to write and the name to import the package by. Writes each example there, checks
# what it prints, and then runs any command that follows.
run_examples() {
  file=$1
  import=$2
  shift 2
  numbers=$(examples)
  for example in $numbers; do
    block stet $example | sed "s|local/batchcheck|$import|" > "$file"
    said=$(stet run "$file")
    echo "$said"
    test "$said" = "$(block text $example)"
    "$@"
  done
}
