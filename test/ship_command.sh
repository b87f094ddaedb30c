#!/bin/sh
# A command can be released, with or without a promise not to panic. ship_item_types.sh tries other
# types of item.
. test/shipping/helpers.sh

# This one only combines, in a function that claims never to panic.
new_caller command tool empty
release_command 2 <<'END'
import local/ranking { Ranking }
import local/ranking/voting { Ballot, combine }

fn field_size(ballots: [Ballot<Text>]) -> Int {
  claim never panics

  combine(ballots, :by_total, :last).ranking.size()
}

fn main() {
  ballot = Ballot { ranking: Ranking<Text>.from_lists([["A"], ["B"]]) }
  Console.print("{field_size([ballot])}")
}
END

# These two make every call.
add_every_call src
release_command true <<'END'
import ./every_call { make_every_call, print_every_failure }

fn main() { Console.print("{make_every_call("A", "B", "C") and print_every_failure()}") }
END
echo "$must_not_panic" | release_command true
