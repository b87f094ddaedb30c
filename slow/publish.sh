#!/bin/sh
# This package can be published with no error. That proves its claims for any type of item.
. test/shipping/helpers.sh

report=$scratch/report
stet publish "$scratch/published" ranking 1.0.0 > "$report" 2>&1 || { cat "$report"; exit 1; }
cat "$report"

# It exits with 0 even if it printed one of these.
if grep -qE 'error:|warning:|will have to prove' "$report"; then exit 1; fi
