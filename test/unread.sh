#!/bin/sh
# Suspends the runner for longer than --max-idle, while a vehicle's entries wait in its pipe.
set -eu
. "$(dirname "$0")/helpers.sh"

needs_python

# The last vehicle is the only one that enters a zone, and does so behind 900 KB of notes. Every
# other pipe has something to be read as well.
cat > enterer <<'END'
#!/usr/bin/env python3
import fcntl, os, signal, sys, time

def log(event):
    os.write(1, f"{time.monotonic_ns() // 1000} {event}\n".encode())

def visit():
    log("enter A1")
    log("exit A1")
    time.sleep(0.2)

fcntl.fcntl(1, 1031, 1 << 20)  # This is F_SETPIPE_SZ.
visit()
runner = int(open("runner").read())
os.kill(runner, signal.SIGSTOP)
try:
    for _ in range(900):
        log("note " + "x" * 1000)
    for _ in range(30):
        visit()
finally:
    os.kill(runner, signal.SIGCONT)
while True:
    visit()
END
cat > vehicle <<'END'
#!/bin/sh
if [ "$6" = v20.1 ]; then exec ./enterer; fi
sleep 5
echo hello >&2
exec sleep 120
END
chmod +x enterer vehicle
echo "A1 0 0 4 4" > floor

# Nothing grants the zone, so the entries are trespasses. What matters is that there's no doubt.
expect_exit 1 with_pid_file runner "$PROGRAM" run --out out --floor floor --seed 1 \
  --vehicles 20 --duration 10s --kill-every 100h --max-idle 4s --vehicle ./vehicle > report
test "$(grep -c ' note xx*$' out/run.log)" = 900
grep -q '^UNSAFE: 0 conflicts, [0-9]* trespasses, 0 doubts$' report
