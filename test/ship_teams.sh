#!/bin/sh
# A command that cuts a ranking of lists can be released.
. test/shipping/helpers.sh

new_caller teams tool empty

# release_teams TYPE FIRST SECOND
release_teams() {
  cat > src/main.stet <<END
import local/ranking { Ranking }

fn main() {
  first: $1 = $2
  second: $1 = $3
  var teams = Ranking<$1>.new()
  teams.insert(first, :last)
  teams.insert(second, :last)
  reserves = teams.cut(1)
  Console.print("{teams.to_lists() == [[first]]} {reserves.to_lists() == [[second]]}")
}
END
  stet release
  expect_output "true true" out/main
}

release_teams 'List<Text>' '["Ann", "Bo"]' '["Cy", "Di"]'
release_teams 'List<Int>' '[1, 2]' '[3, 4]'
release_teams 'List<Text>?' '["Ann", "Bo"]' '["Cy", "Di"]'
