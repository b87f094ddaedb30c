# For the scripts that import this package from a new project, as its users do, and ship that.
# The projects are made outside this one, and removed at the end.
set -eu

package=$PWD
scratch=$(mktemp -d)
trap 'rm -rf "$scratch"' EXIT

# new_project NAME KIND...: makes a project with `stet new`, and goes into it.
new_project() {
  cd "$scratch"
  stet new "$@" > /dev/null
  cd "$1"
}

# new_caller NAME KIND...: does the same, and adds this package as README.md says.
new_caller() {
  new_project "$@"
  stet add "$package" local/ranking
}

# expect_output TEXT COMMAND...
expect_output() {
  expected=$1
  shift
  output=$("$@")
  if [ "$output" != "$expected" ]; then
    printf '%s printed\n%s\nand should have printed\n%s\n' "$*" "$output" "$expected" >&2
    exit 1
  fi
}

# add_every_call FOLDER [DECLARATION]: copies in every_call.stet, having checked that it leaves out
# no call. The declaration is that of its Item type.
add_every_call() {
  source=$package/test/shipping/every_call.stet
  modules=$(grep -l '^pub module' "$package"/*.stet)
  for call in $(sed -nE 's/^pub (inline )?fn (\w+\.)?(\w+).*/\3/p' $modules); do
    grep -qE "\b$call\(" "$source" || { echo "every_call.stet doesn't call $call" >&2; exit 1; }
  done

  item=${2:-type Item = Text}
  sed -e 's#^import ranking#import local/ranking#' -e "s#^pub type Item = Text#pub $item#" \
    "$source" > "$1/every_call.stet"
}
