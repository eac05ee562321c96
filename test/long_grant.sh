#!/bin/sh
# Runs a real controller whose one grant is at the limit of 100 leases, and then just over it.
set -eu
. "$(dirname "$0")/helpers.sh"

needs_python

cat > granter <<'END'
#!/usr/bin/env python3
import os, time

now = time.monotonic_ns() // 1000
print(now, "grant v1.1 1 A1", now + int(os.environ["LENGTH"]), flush=True)
time.sleep(120)
END
chmod +x granter

# soak LENGTH DURATION. No vehicle is told of the grant, so none enters a zone.
soak() {
  expect_exit 3 env LENGTH=$1 "$PROGRAM" run --out "$1" --duration "$2" --seed 1 --vehicles 2 \
    --lease 1s --kill-every 100h --controller ./granter > report
  grep -q '^Checked 1 grant,' report
  tail -n 1 "$1/run.log" | grep -q ' runner finish$'
}

soak 100000000 5s
test "$(grep -c ' trouble ' 100000000/run.log)" = 0

began=$(date +%s)
soak 100000001 50s
test $(($(date +%s) - began)) -lt 40
test "$(grep -c ' trouble ' 100000001/run.log)" = 1
grep -A 1 ' controller.1 grant ' 100000001/run.log | tail -n 1 \
  | grep -q '^[0-9]* controller.1 trouble granted a zone for more than 100 times --lease$'
