#!/bin/sh
# A package that imports this one can be published, and a program can use what was published.
. test/shipping/helpers.sh

# This one only makes an empty ranking.
new_caller blank package empty
cat > blank.stet <<'END'
pub module

import local/ranking { Ranking }

pub fn count() -> Int { Ranking<Text>.new().size() }
END
stet publish "$scratch/published_blank" 1.0.0

# This one changes a ranking, and a program then adds it.
new_caller judging package empty
cat > judging.stet <<'END'
pub module

import local/ranking { Ranking }

pub fn count(name: Text) -> Int {
  var cakes = Ranking<Text>.new()
  cakes.insert(name, :last) catch _ { return 0 }
  cakes.size()
}
END
stet publish "$scratch/published" 1.0.0

new_project program tool empty
stet add "$scratch"/published/*.tar local/judging
release_command 1 <<'END'
import local/judging

fn main() { Console.print("{judging.count("Lemon")}") }
END

# This one makes every call.
new_caller all_calls package empty
add_every_call .
echo "$public_module" > all_calls.stet
stet publish "$scratch/published_all_calls" 1.0.0
