# For the scripts that import this package from a new project, as its users do, and ship that.
# The projects are made outside this one, and removed at the end.
set -eu

package=$PWD
scratch=$(mktemp -d)
trap 'rm -rf "$scratch"' EXIT

# new_project NAME KIND...: makes a project with `stet new`, and goes into it.
new_project() {
  cd "$scratch"
  stet new "$@" > /dev/null
  cd "$1"
}

# new_caller NAME KIND...: does the same, and adds this package as README.md says.
new_caller() {
  new_project "$@"
  stet add "$package" local/ranking
}

# expect_output TEXT COMMAND...
expect_output() {
  expected=$1
  shift
  output=$("$@")
  if [ "$output" != "$expected" ]; then
    printf '%s printed\n%s\nand should have printed\n%s\n' "$*" "$output" "$expected" >&2
    exit 1
  fi
}

# release_command OUTPUT: releases the program on standard input, and checks what it prints.
release_command() {
  cat > src/main.stet
  stet release
  expect_output "$1" out/main
}

# release_with DECLARATION ITEMS: releases src/main.stet on another type of item, and checks that it
# prints true. The declaration is that of Item, and the items have commas between them.
release_with() {
  printf 'pub %s\n\npub const items: List<Item> = [%s]\n' "$1" "$2" > src/items.stet
  stet release
  expect_output true out/main
}

# add_every_call FOLDER: copies in every_call.stet and its items, having checked that it leaves out
# no call.
add_every_call() {
  source=$package/test/shipping/every_call.stet
  modules=$(grep -l '^pub module' "$package"/*.stet)
  for call in $(sed -nE 's/^pub (inline )?fn (\w+\.)?(\w+).*/\3/p' $modules); do
    grep -qE "\b$call\(" "$source" || { echo "every_call.stet doesn't call $call" >&2; exit 1; }
  done

  sed 's#^import ranking#import local/ranking#' "$source" > "$1/every_call.stet"
  cp "$package/test/shipping/items.stet" "$1"
}

# The rest is the code that more than one script ships. Each piece needs `add_every_call`.

# The module of a package or a library. Like Stet's starter, it asks for its own guards to be
# proved. One of its functions lets its users choose the item type.
public_module='pub module

must only panic explicitly

import local/ranking { Ranking }
import ./every_call { make_every_call, print_every_failure }

export fn is_right() -> Bool { make_every_call("A", "B", "C") and print_every_failure() }

pub fn alone<T: Key + Copy + Owned>(item: T) -> Ranking<T> {
  var items = Ranking<T>.new()
  items.insert(item, :last) catch _ { panic("a new ranking has no items") }
  items
}'

# A command that promises not to panic at all.
must_not_panic='must not panic

import ./every_call { make_every_call }

fn main() { Console.print("{make_every_call("A", "B", "C")}") }'

# A function that promises not to panic, for the top of any kind of caller.
promise='import ./every_call { make_every_call }
import ./items { Item, items }

pub fn promise(a: Item, b: Item, c: Item) -> Bool {
  claim never panics

  make_every_call(a, b, c)
}'

# A command that calls that function.
promising_command=$promise'

fn main() { Console.print("{promise(items[0], items[1], items[2])}") }'
