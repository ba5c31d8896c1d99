# The scripts in test/ read this with `.`, from the package's folder.

# Adds the package to a new project, as README.md says to, with test/importers/$1.stet as its
# program. It leaves the shell in that project, which is removed when the script ends.
enter_importer() {
  package=$PWD
  folder=$(mktemp -d)
  trap 'rm -rf "$folder"' EXIT
  cd "$folder"
  stet new app tool empty
  cd app
  stet add "$package" local/tilegrid
  echo '  may use Random' >> package.stet
  rm -f src/main.tests
  cp "$package/test/importers/$1.stet" src/main.stet
  mkdir support
  cp "$package/test/support/checks.stet" support/
}
