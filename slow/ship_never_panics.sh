#!/bin/sh
# Every kind of caller can be shipped with a claim that making all of the calls never panics. Each
# then proves the package's claims again, for its own item type, which is what takes the time.
. test/shipping/helpers.sh

new_caller command tool empty
add_every_call src
echo "$promising_command" > src/main.stet
release_with 'type Item = Text' '"A", "B", "C"'
release_with 'type Item = Int' '1, 2, 3'
release_with 'type Item = List<Text>' '["Ann", "Bo"], ["Bo", "Ann"], []'
release_with 'type Item = List<Int>?' 'none, [], [1]'
release_with 'data Item { names: List<Text> }' \
  'Item { names: [] }, Item { names: ["Ann"] }, Item { names: ["Bo"] }'

new_caller page web
add_every_call site/src
rm site/src/app.tests
cat > site/src/app.stet <<END
$promise

view Page() {
  <p>{if promise(items[0], items[1], items[2]) { "Right" } else { "Wrong" }}</p>
}
END
stet release

new_caller judging package empty
add_every_call .
cat > judging.stet <<END
pub module

$promise

export fn is_right() -> Bool { promise(items[0], items[1], items[2]) }
END
stet release judging.stet --lib python -o dist
stet publish "$scratch/published" 1.0.0
