#!/bin/sh
# A command can be released whatever its items are. It makes every call on each shape of Map key.
. test/shipping/helpers.sh

new_caller items tool empty

# release_with DECLARATION A B C: the declaration is that of Item, and the rest are three items.
release_with() {
  add_every_call src "$1"
  cat > src/main.stet <<END
import ./every_call { Item, make_every_call }

fn main() {
  items: List<Item> = [$2, $3, $4]
  Console.print("{make_every_call(items[0], items[1], items[2])}")
}
END
  stet release
  expect_output true out/main
}

release_with 'type Item = Int' 1 2 3
release_with 'type Item = Decimal(2)' 0.01 0.02 0.03
release_with 'type Item = Text where it.size > 0' '"Ann"' '"Bo"' '"Cy"'
release_with 'type Item = Bool?' none false true
release_with 'type Item = [u8; 2]' '[0, 1]' '[1, 0]' '[1, 1]'
release_with 'type Item = List<Text>' '["Ann", "Bo"]' '["Bo", "Ann"]' '[]'
release_with 'type Item = List<List<Int>>' '[]' '[[]]' '[[1]]'
release_with 'type Item = List<Text>?' none '[]' '["Ann"]'
release_with 'type Item = (Text, List<Int>)' '("Ann", [])' '("Ann", [1])' '("Bo", [])'
release_with 'type Item = leaf | branch(List<Item>)' :leaf ':branch([])' ':branch([:leaf])'
release_with 'data Item { names: List<Text> }' \
  'Item { names: [] }' 'Item { names: ["Ann"] }' 'Item { names: ["Bo"] }'
