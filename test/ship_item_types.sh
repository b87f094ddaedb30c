#!/bin/sh
# A command can be released whatever its items are.
. test/shipping/helpers.sh

# This one makes every call, on each shape of Map key.
new_caller every_shape tool empty
add_every_call src
cat > src/main.stet <<'END'
import ./every_call { make_every_call }
import ./items { items }

fn main() { Console.print("{make_every_call(items[0], items[1], items[2])}") }
END
release_with 'type Item = Int' '1, 2, 3'
release_with 'type Item = Decimal(2)' '0.01, 0.02, 0.03'
release_with 'type Item = Text where it.size > 0' '"Ann", "Bo", "Cy"'
release_with 'type Item = Bool?' 'none, false, true'
release_with 'type Item = [u8; 2]' '[0, 1], [1, 0], [1, 1]'
release_with 'type Item = List<Text>' '["Ann", "Bo"], ["Bo", "Ann"], []'
release_with 'type Item = List<List<Int>>' '[], [[]], [[1]]'
release_with 'type Item = List<Text>?' 'none, [], ["Ann"]'
release_with 'type Item = (Text, List<Int>)' '("Ann", []), ("Ann", [1]), ("Bo", [])'
release_with 'type Item = leaf | branch(List<Item>)' ':leaf, :branch([]), :branch([:leaf])'
release_with 'data Item { names: List<Text> }' \
  'Item { names: [] }, Item { names: ["Ann"] }, Item { names: ["Bo"] }'

# This one does little but cut a ranking of lists.
new_caller teams tool empty
cat > src/main.stet <<'END'
import local/ranking { Ranking }
import ./items { Item, items }

fn main() {
  var teams = Ranking<Item>.new()
  teams.insert(items[0], :last)
  teams.insert(items[1], :last)
  reserves = teams.cut(1)
  Console.print("{teams.to_lists() == [[items[0]]] and reserves.to_lists() == [[items[1]]]}")
}
END
release_with 'type Item = List<Text>' '["Ann", "Bo"], ["Cy", "Di"]'
release_with 'type Item = List<Int>' '[1, 2], [3, 4]'
release_with 'type Item = List<Text>?' '["Ann", "Bo"], ["Cy", "Di"]'
