#!/bin/sh
# A library for another language can be released from a public module that imports this package.
. test/shipping/helpers.sh

new_caller judging package empty
cat > judging.stet <<'END'
pub module

import local/ranking { Ranking }
import local/ranking/voting { Ballot, combine }

pub data Vote { names: List<Text>, weight: Int }

// Returns none if the votes or the count are refused.
export fn shortlist(votes: [Vote], count: Int) -> Text? {
  var ballots = List<Ballot<Text>>()
  for vote in votes {
    lists: List<List<Text>> = vote.names.map(name => [name])
    ranking = Ranking<Text>.from_lists(lists) catch _ { return none }
    ballots.push(Ballot { ranking, weight: vote.weight })
  }

  var outcome = combine(ballots, :by_total, :last) catch _ { return none }
  _ = outcome.ranking.cut(count) catch _ { return none }
  outcome.ranking.to_lists().map(tie => tie.join("=")).join(", ")
}
END
stet release judging.stet --lib python -o dist
python3 -m zipfile --extract dist/*.whl installed

expect_output "B, A=C, D" env PYTHONPATH=installed python3 -c '
from stet_judging import Vote, shortlist
print(shortlist([Vote(names=list("ABCDE"), weight=3), Vote(names=list("BCDEA"), weight=2)], 4))'
