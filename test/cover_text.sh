#!/bin/sh
# A real run writes no cover text, and its log keeps its report under millions of lines of it.
set -eu

"$PROGRAM" run --out covered --seed 42 --vehicles 3 --duration 2s > plain
test "$(grep -c '^Skipped' plain)" = 0

{
  awk 'BEGIN { for (n = 1; n <= 3000000; n++) print n, "changes are in this build" }'
  cat covered/run.log
  awk 'BEGIN { for (n = 1; n <= 3000000; n++) print "" }'
  # The last line is 50 MB long, and has no ending.
  awk 'BEGIN { for (n = 1; n <= 5000000; n++) printf "Signed off" }'
} > covered.log
mv covered.log covered/run.log

"$PROGRAM" check covered > report
rm -r covered
{ echo 'Skipped 6,000,001 lines of cover text.'; cat plain; } | cmp - report
