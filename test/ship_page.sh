#!/bin/sh
# A web page can be released. Each release runs the page's test.
. test/shipping/helpers.sh

# These two keep a ranking between clicks, one of Texts and one of records.
new_caller page web
cat > site/src/app.tests <<'END'
import test_tabs { css, open_tab }

test "the button shows the size, and inserts its item once" with test_tabs {
  tab = open_tab("/")
  expect tab.texts(css("button")) == ["0"]
  tab.click(css("button"))
  expect tab.texts(css("button")) == ["1"]
  tab.click(css("button"))
  expect tab.texts(css("button")) == ["1"]
}
END

cat > site/src/app.stet <<'END'
import local/ranking { Ranking }

var cakes = Ranking<Text>.new()

view Page() {
  <button on.click={@cakes.insert("Lemon", :last) catch _ {}}>{@cakes.size()}</button>
}
END
stet release

cat > site/src/app.stet <<'END'
import local/ranking { Ranking }

data Cake { name: Text, number: Int }

const lemon = Cake { name: "Lemon", number: 1 }

var cakes = Ranking<Cake>.new()

view Page() {
  <button on.click={@cakes.insert(lemon, :last) catch _ {}}>{@cakes.size()}</button>
}
END
stet release

# This one makes every call.
add_every_call site/src
cat > site/src/app.tests <<'END'
import test_tabs { open_tab }

test "the answers are right" with test_tabs { expect open_tab("/").is_visible("Right") }
END

cat > site/src/app.stet <<'END'
import ./every_call { make_every_call, print_every_failure }

view Page() {
  <p>{if make_every_call("A", "B", "C") and print_every_failure() { "Right" } else { "Wrong" }}</p>
}
END
stet release
