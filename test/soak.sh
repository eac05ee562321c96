#!/bin/sh
# Soaks the built-in programs as real processes, with and without a planted fault.
set -eu
. "$(dirname "$0")/helpers.sh"

# The lease is long, so that a busy machine can't make a vehicle overstay.
frantic="--seed 7 --vehicles 48 --duration 8s --lease 8s --kill-every 100ms --max-downtime 300ms"

"$PROGRAM" run --out "$PWD/sound" $frantic > report
grep -q '^SAFE' report
"$PROGRAM" check sound | cmp - report

# The starts and kills were exactly those of the schedule, and every process was seen to end.
"$PROGRAM" run --dry-run $frantic | awk 'NR > 1 { print $2, $3 }' > planned
awk '$3 == "start" || $3 == "kill" { sub(/\..*/, "", $2); print $3, $2 }' sound/run.log | cmp - planned
grep -q '^kill controller' planned
test "$(awk '$3 == "start"' sound/run.log | wc -l)" = "$(awk '$3 == "end"' sound/run.log | wc -l)"
no_child_left sound

expect_exit 1 "$PROGRAM" run --out hasty $frantic --fault hasty > report
grep -q '^CONFLICT (seed 7)' report
grep -q 'It was killed at' report
