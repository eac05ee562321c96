#!/bin/sh
# Soaks the built-in controller as a real process, with vehicles that keep renewing their grants.
set -eu
. "$(dirname "$0")/helpers.sh"

needs_python

# It stays for longer than a lease, and asks for one more renewal just after it logs its release.
cat > renewer <<'END'
#!/usr/bin/env python3
import itertools, os, socket, sys, time

options = dict(zip(sys.argv[1::2], sys.argv[2::2]))
name, lease = options["--id"], int(options["--lease-ms"]) / 1000
zone = "z%d" % (int(name[1:].split(".")[0]) // 2)

def log(event):
    os.write(1, f"{time.monotonic_ns() // 1000} {event}\n".encode())

def send(verb, ticket):
    try:
        with socket.socket(socket.AF_UNIX) as link:
            link.connect(options["--socket"])
            link.sendall(f"{verb} {name} {ticket} {zone}\n".encode())
            return verb == "request" and link.makefile().readline().startswith("granted")
    except OSError:
        return False

for ticket in itertools.count(1):
    time.sleep(0.1)
    if not send("request", ticket):
        continue
    log(f"enter {zone}")
    until = time.monotonic() + lease + 0.5
    while time.monotonic() < until and send("request", ticket):
        time.sleep(0.1)
    log(f"exit {zone}")
    log(f"release {ticket} {zone}")
    send("request", ticket)
    send("release", ticket)
END
chmod +x renewer
awk 'BEGIN { for (z = 0; z <= 6; z++) print "z" z, z * 10, 0, z * 10 + 10, 10 }' > floor

# The lease is long, so that a busy machine can't make a vehicle overstay.
options="--seed 9 --vehicles 12 --duration 14s --lease 5s --kill-every 1s --max-downtime 300ms"
"$PROGRAM" run --out out --floor floor --vehicle ./renewer $options --controller-share 10 > report
grep -q '^SAFE' report
grep -q ' controller.2 grant ' out/run.log
grep -q ' v[0-9]*\.1 kill$' out/run.log

# Some grant came after its release.
awk '$3 == "release" { over[$2 " " $4] } $3 == "grant" && ($4 " " $5) in over { late = 1 }
  END { exit !late }' out/run.log

# With only the first grant of each ticket, the same log shows vehicles overstaying.
awk '$3 != "grant" || !seen[$4 " " $5]++' out/run.log > first_grants
mv first_grants out/run.log
expect_exit 1 "$PROGRAM" check out > report
grep -q '^TRESPASS' report
