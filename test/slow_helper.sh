#!/bin/sh
# The last SIGTERM kills a vehicle inside a zone. Its helper ignores that, and outlasts the grant.
set -eu
. "$(dirname "$0")/helpers.sh"

needs_python

cat > vehicle <<'END'
#!/usr/bin/env python3
import socket, subprocess, sys, time
subprocess.Popen("trap '' TERM; sleep 120", shell=True)
controller = socket.socket(socket.AF_UNIX)
while controller.connect_ex(sys.argv[4]) != 0:
    time.sleep(0.05)
controller.send(b"request v1.1 1 A1\n")
controller.recv(99)
print(time.monotonic_ns() // 1000, "enter A1", flush=True)
time.sleep(120)
END
chmod +x vehicle

"$PROGRAM" run --out out --seed 1 --vehicles 1 --duration 5s --lease 8s --kill-every 100h \
  --vehicle ./vehicle > report
grep -q '^SAFE' report
grep -q '^Checked 1 grant, 1 entry, 0 vehicle kills, 0 controller kills\.$' report
