#!/bin/sh
# Sees that a pause also freezes a program that the child started.
set -eu
. "$(dirname "$0")/helpers.sh"

needs_python

# Its notes have their own times, since they can be read late.
cat > ticker <<'END'
#!/usr/bin/env python3
import os, time
while True:
    os.write(1, f"{time.monotonic_ns() // 1000} note tick\n".encode())
    time.sleep(0.01)
END
cat > vehicle <<'END'
#!/bin/sh
./ticker &
wait
END
chmod +x ticker vehicle

expect_exit 3 "$PROGRAM" run --out out --seed 5 --vehicles 2 --duration 12s --kill-every 100h \
  --controller-share 0 --pause-every 1s --vehicle ./vehicle > report
grep -q '^INCONCLUSIVE: 0 conflicts, 0 trespasses, 1 doubt$' report

# SIGSTOP takes a moment to reach a program that's running, so one note may be timed just after a
# pause's line. A resume that's soon followed by another pause, or by the run's end, needs no note.
sort -s -n -k 1,1 out/run.log | awk '
  $3 == "note" && $2 in paused { if (++late[$2] > 1) wrong++ }
  $3 == "note" && $2 in resumed { went_on++; delete resumed[$2] }
  ($3 == "pause" || $3 == "end") && $2 in resumed && $1 - resumed[$2] > 1000000 { wrong++ }
  $3 == "pause" { paused[$2]; late[$2] = 0; delete resumed[$2] }
  $3 == "resume" { resumed[$2] = $1; delete paused[$2] }
  END { exit !(wrong == 0 && went_on >= 5) }'
