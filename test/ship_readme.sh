#!/bin/sh
# Each program in README.md can be released, and prints what its comments say.
. test/shipping/helpers.sh

awk -v folder="$scratch" '
  /^```stet/ { file = folder "/example" ++count ".stet"; next }
  /^```/ { file = "" }
  file { print > file }
' README.md

new_caller examples tool empty
for example in "$scratch"/example*.stet; do
  release_command "$(sed -n 's|.*// ||p' "$example")" < "$example"
done
