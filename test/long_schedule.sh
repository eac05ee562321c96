#!/bin/sh
# Prints the longest schedule that's allowed.
set -eu

"$PROGRAM" run --dry-run --seed 1 --vehicles 1000 --duration 10000s --kill-every 1ms \
  --max-downtime 1ms | tail -n 1 > last
grep -q '^9999.999s ' last
