#!/bin/sh
# A library for another language can be released from a public module that imports this package.
. test/shipping/helpers.sh

# This one combines and cuts the votes that Python gives it.
new_caller judging package empty
cat > judging.stet <<'END'
pub module

import local/ranking { Ranking }
import local/ranking/voting { Ballot, combine }

pub data Vote { names: List<Text>, weight: Int }

// Returns none if the votes or the count are refused.
export fn shortlist(votes: [Vote], count: Int) -> Text? {
  var ballots = List<Ballot<Text>>()
  for vote in votes {
    lists: List<List<Text>> = vote.names.map(name => [name])
    ranking = Ranking<Text>.from_lists(lists) catch _ { return none }
    ballots.push(Ballot { ranking, weight: vote.weight })
  }

  var outcome = combine(ballots, :by_total, :last) catch _ { return none }
  _ = outcome.ranking.cut(count) catch _ { return none }
  outcome.ranking.to_lists().map(tie => tie.join("=")).join(", ")
}
END
stet release judging.stet --lib python -o dist
python3 -m zipfile --extract dist/*.whl installed

expect_output "B, A=C, D" env PYTHONPATH=installed python3 -c '
from stet_judging import Vote, shortlist
print(shortlist([Vote(names=list("ABCDE"), weight=3), Vote(names=list("BCDEA"), weight=2)], 4))'

# This one makes every call, and is released for six languages.
new_caller all_calls package empty
add_every_call .
echo "$public_module" > all_calls.stet
for language in python c js wasm rust go; do
  stet release all_calls.stet --lib $language -o "dist/$language"
done

python3 -m zipfile --extract dist/python/*.whl installed
expect_output True env PYTHONPATH=installed python3 -c '
import stet_all_calls
print(stet_all_calls.is_right())'
