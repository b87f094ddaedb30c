#!/bin/sh
# Every kind of caller can be shipped with a claim that making all of the calls never panics. Each
# then proves the package's claims again, for its own item type, which is what takes the time.
. test/shipping/helpers.sh

promise='import ./every_call { Item, make_every_call }

pub fn promise(a: Item, b: Item, c: Item) -> Bool {
  claim never panics

  make_every_call(a, b, c)
}'

new_caller command tool empty

# release_with DECLARATION A B C: the declaration is that of Item, and the rest are three items.
release_with() {
  add_every_call src "$1"
  cat > src/main.stet <<END
$promise

fn main() { Console.print("{promise($2, $3, $4)}") }
END
  stet release
  expect_output true out/main
}

release_with 'type Item = Text' '"A"' '"B"' '"C"'
release_with 'type Item = Int' 1 2 3
release_with 'type Item = List<Text>' '["Ann", "Bo"]' '["Bo", "Ann"]' '[]'
release_with 'type Item = List<Int>?' none '[]' '[1]'
release_with 'data Item { names: List<Text> }' \
  'Item { names: [] }' 'Item { names: ["Ann"] }' 'Item { names: ["Bo"] }'

new_caller page web
add_every_call site/src
rm site/src/app.tests
cat > site/src/app.stet <<END
$promise

view Page() {
  <p>{if promise("A", "B", "C") { "Right" } else { "Wrong" }}</p>
}
END
stet release

new_caller judging package empty
add_every_call .
cat > judging.stet <<END
pub module

$promise

export fn is_right() -> Bool { promise("A", "B", "C") }
END
stet release judging.stet --lib python -o dist
stet publish "$scratch/published" 1.0.0
