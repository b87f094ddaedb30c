#!/bin/sh
# This package can be published with no error. A program can use what was published.
. test/shipping/helpers.sh

# Publishing leaves a file in the package's folder, so this works on a copy.
cp -R "$package" "$scratch/ranking"
cd "$scratch/ranking"

report=$scratch/report
stet publish "$scratch/published" ranking 1.0.0 > "$report" 2>&1 || { cat "$report"; exit 1; }
cat "$report"

# It exits with 0 even if it printed one of these.
if grep -qE 'error:|warning:|will have to prove' "$report"; then exit 1; fi

# Any objection to a claim, however it's worded, takes this verdict away.
grep -q 'Programs that trust ranking will assume its claims' "$report"

# release_promises: releases a program that makes every call, with each promise not to panic.
release_promises() {
  echo "$must_not_panic" | release_command true
  echo "$promising_command" | release_command true
}

new_project program tool empty
stet add "$scratch"/published/*.tar local/ranking
add_every_call src
release_promises

# A program that trusts the package assumes some of its claims, and proves the rest another way.
sed -i 's/^package local.ranking .*/& trusted/' package.stet
grep -q ' trusted$' package.stet
release_promises
