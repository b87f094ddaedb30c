#!/bin/sh
# A command can be released with a claim that combining its ballots never panics.
. test/shipping/helpers.sh

new_caller judging tool empty
cat > src/main.stet <<'END'
import local/ranking { Ranking }
import local/ranking/voting { Ballot, combine }

fn field_size(ballots: [Ballot<Text>]) -> Int {
  claim never panics

  combine(ballots, :by_total, :last).ranking.size()
}

fn main() {
  ballot = Ballot { ranking: Ranking<Text>.from_lists([["A"], ["B"]]) }
  Console.print("{field_size([ballot])}")
}
END
stet release
expect_output 2 out/main
