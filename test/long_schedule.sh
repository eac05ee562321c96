#!/bin/sh
# Prints the longest schedule that's allowed, with as many kills and pauses as it can have.
set -eu

"$PROGRAM" run --dry-run --seed 1 --vehicles 1000 --duration 10000s --kill-every 1ms \
  --max-downtime 1ms --pause-every 1ms --max-pause 1ms | tail -n 1 > last
grep -q '^9999.999s ' last
