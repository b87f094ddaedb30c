#!/bin/sh
# A command that promises not to panic can be released.
. test/shipping/helpers.sh

new_caller judging tool empty
release_command 2 <<'END'
import local/ranking { Ranking }
import local/ranking/voting { Ballot, combine }

fn field_size(ballots: [Ballot<Text>]) -> Int {
  claim never panics

  combine(ballots, :by_total, :last).ranking.size()
}

fn main() {
  ballot = Ballot { ranking: Ranking<Text>.from_lists([["A"], ["B"]]) }
  Console.print("{field_size([ballot])}")
}
END

# A command can also say it of the whole program, whichever calls it makes.
add_every_call src
echo "$must_not_panic" | release_command true
