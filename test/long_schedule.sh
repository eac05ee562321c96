#!/bin/sh
# Prints a schedule whose --duration is at its limit, with ten million each of kills and pauses.
set -eu

"$PROGRAM" run --dry-run --seed 1 --vehicles 1000 --duration 10000s --kill-every 1ms \
  --max-downtime 1ms --pause-every 1ms --max-pause 1ms | tail -n 1 > last
grep -q '^9999.999s ' last
