# Moves from the package's folder into a new project that has added it, and which lasts until the
# script ends. The caller writes its src/main.stet.
enter_new_project() {
  package=$PWD
  project=$(mktemp -d)
  trap 'rm -rf "$project"' EXIT
  cd "$project"
  stet new . tool empty > /dev/null
  rm -rf .git src/main.tests
  stet add "$package" local/batchcheck
}
