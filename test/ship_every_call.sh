#!/bin/sh
# Every kind of caller can be shipped, whichever of the package's calls it makes.
. test/shipping/helpers.sh

imports='import ./every_call { make_every_call, print_every_failure }'
answer='make_every_call("A", "B", "C") and print_every_failure()'

new_caller command tool empty
add_every_call src
cat > src/main.stet <<END
$imports

fn main() { Console.print("{$answer}") }
END
stet release
expect_output true out/main

new_caller page web
add_every_call site/src
cat > site/src/app.stet <<END
$imports

view Page() {
  <p>{if $answer { "Right" } else { "Wrong" }}</p>
}
END
cat > site/src/app.tests <<'END'
import test_tabs { open_tab }

test "the answers are right" with test_tabs { expect open_tab("/").is_visible("Right") }
END
stet release

# This is both a package and a library. Like Stet's starter, it asks for its own guards to be
# proved. One of its functions lets its users choose the item type.
new_caller judging package empty
add_every_call .
cat > judging.stet <<END
pub module

must only panic explicitly

import local/ranking { Ranking }
$imports

export fn is_right() -> Bool { $answer }

pub fn alone<T: Key + Copy + Owned>(item: T) -> Ranking<T> {
  var items = Ranking<T>.new()
  items.insert(item, :last) catch _ { panic("a new ranking has no items") }
  items
}
END
stet publish "$scratch/published" 1.0.0

for language in python c js wasm rust go; do
  stet release judging.stet --lib $language -o "dist/$language"
done

python3 -m zipfile --extract dist/python/*.whl installed
expect_output True env PYTHONPATH=installed python3 -c '
import stet_judging
print(stet_judging.is_right())'
