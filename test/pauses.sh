#!/bin/sh
# Freezes the built-in programs as real processes.
set -eu
. "$(dirname "$0")/helpers.sh"

# Pauses that are short beside the lease are safe.
short="--seed 5 --duration 20s --controller-share 20 --pause-every 200ms"
"$PROGRAM" run --out short $short > report
grep -q '^SAFE' report
grep -q '^Checked .* vehicle pauses, .* controller pauses\.$' report

# The steps were exactly those of the schedule, and then came the resumes at the run's end.
"$PROGRAM" run --dry-run $short | awk 'NR > 1 { print $2, $3 }' > planned
awk '$3 ~ /^(start|kill|pause|resume)$/ { sub(/\..*/, "", $2); print $3, $2 }' short/run.log > taken
head -n "$(wc -l < planned)" taken | cmp - planned
awk '{ last[$2] = $1 } END { for (who in last) if (last[who] == "pause") print "resume", who }' \
  planned | sort > left_paused
tail -n "+$(($(wc -l < planned) + 1))" taken | sort | cmp - left_paused

# Longer ones keep vehicles in their zones past their grants, and each trespass says so.
expect_exit 1 "$PROGRAM" run --out long --seed 5 --duration 20s --lease 1s --pause-every 200ms \
  --max-pause 3s > report
grep -q '^UNSAFE: 0 conflicts, [0-9]* trespasses, 0 doubts$' report
awk '$1 == "TRESPASS" { who = $4; found++ } $1 == who && $3 == "paused" { named++ }
  END { exit !(found > 0 && named == found) }' report
