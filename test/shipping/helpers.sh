# For the scripts that import this package from a new project, as its users do, and ship that.
# The projects are made outside this one, and removed at the end.
set -eu

package=$PWD
scratch=$(mktemp -d)
trap 'rm -rf "$scratch"' EXIT

# new_project NAME KIND...: makes a project with `stet new`, and goes into it.
new_project() {
  cd "$scratch"
  stet new "$@" > /dev/null
  cd "$1"
}

# new_caller NAME KIND...: does the same, and adds this package as README.md says.
new_caller() {
  new_project "$@"
  stet add "$package" local/ranking
}

# expect_output TEXT COMMAND...
expect_output() {
  expected=$1
  shift
  output=$("$@")
  if [ "$output" != "$expected" ]; then
    printf '%s printed\n%s\nand should have printed\n%s\n' "$*" "$output" "$expected" >&2
    exit 1
  fi
}
