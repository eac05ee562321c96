#!/bin/sh
# Ends runs whose children are frozen, to see that none is left behind.
set -eu
. "$(dirname "$0")/helpers.sh"

has_paused() { grep -qs ' pause$' "$1/run.log"; }

# Each pause has its resume or its kill, each start its end, and no child that was stopped had to be
# killed.
expect_good_order() {
  awk '$3 == "start" { alive[$2] } $3 == "pause" { paused[$2] } $3 == "kill" { killed[$2] }
    $3 == "resume" || $3 == "kill" { delete paused[$2] }
    $3 == "end" { delete alive[$2]; if (!($2 in killed) && $5 == 9) wrong++ }
    END { for (who in paused) wrong++; for (who in alive) wrong++; exit wrong > 0 }' "$1/run.log"
  tail -n 1 "$1/run.log" | grep -q ' runner finish$'
  has_paused "$1"
  no_child_left "$1"
}

frozen="--seed 5 --controller-share 20 --pause-every 20ms --max-pause 1h"

# `timeout` sends the SIGINT, since a shell's background jobs ignore it.
expect_exit 3 timeout --foreground --preserve-status -s INT 3 "$PROGRAM" run \
  --out "$PWD/stopped" $frozen > report
expect_good_order stopped
awk '/ was stopped early by SIGINT$/ { at = $1 } END { exit !(at && $1 - at < 5000000) }' \
  stopped/run.log

# Paused time counts toward --max-idle.
expect_exit 3 "$PROGRAM" run --out "$PWD/idle" $frozen --vehicles 4 --kill-every 100h --lease 60s \
  --max-idle 2s --duration 60s > report
grep -q ' runner trouble saw no vehicle enter a zone for 2s$' idle/run.log
expect_good_order idle

# Even a runner that's killed takes its frozen children with it.
"$PROGRAM" run --out "$PWD/killed" $frozen --duration 60s > report &
runner=$!
wait_for has_paused killed
sleep 1
kill -KILL $runner
wait_for no_child_left killed
