#!/bin/sh
# A command that promises not to panic can be released.
. test/shipping/helpers.sh

new_caller judging tool empty
cat > src/main.stet <<'END'
import local/ranking { Ranking }
import local/ranking/voting { Ballot, combine }

fn field_size(ballots: [Ballot<Text>]) -> Int {
  claim never panics

  combine(ballots, :by_total, :last).ranking.size()
}

fn main() {
  ballot = Ballot { ranking: Ranking<Text>.from_lists([["A"], ["B"]]) }
  Console.print("{field_size([ballot])}")
}
END
stet release
expect_output 2 out/main

# A command can also say it of the whole program, whichever calls it makes.
add_every_call src
cat > src/main.stet <<'END'
must not panic

import ./every_call { make_every_call }

fn main() { Console.print("{make_every_call("A", "B", "C")}") }
END
stet release
expect_output true out/main
