#!/bin/sh
# Runs scripts as the children, to see that none outlives a run and that their last output is kept.
set -eu
. "$(dirname "$0")/helpers.sh"

none_running() {
  for pid in $(cat pids); do
    if kill -0 "$pid" 2> /dev/null; then return 1; fi
  done
}

# It leaves a process in another session. When it's stopped, it writes far more than a pipe holds.
cat > talkative <<'END'
#!/bin/sh
trap 'seq 50000 >&2; printf farewell >&2; exit 0' TERM
setsid sleep 120 > /dev/null 2>&1 &
echo $$ $! >> pids
echo ready >&2
wait
END
cat > stubborn <<'END'
#!/bin/sh
trap '' TERM
echo $$ >> pids
echo ready >&2
exec sleep 120
END
chmod +x talkative stubborn

all_ready() { test "$(grep -cs 'note ready' "$1/run.log")" = 4; }

# start FOLDER: begins a run with no kills, and waits for its four children.
start() {
  : > pids
  "$PROGRAM" run --out "$1" --seed 1 --duration 2m --kill-every 100h --vehicles 3 \
    --vehicle ./talkative --controller ./stubborn > report &
  runner=$!
  wait_for all_ready "$1"
}

start stopped
kill -TERM $runner
expect_exit 3 wait $runner
none_running
test "$(grep -c ' note [0-9]*$' stopped/run.log)" = 150000
test "$(grep -c ' note farewell$' stopped/run.log)" = 3
grep -q 'controller.1 end signal 9' stopped/run.log

# Even a runner that's killed takes its children with it, and its log doesn't pass.
start killed
kill -KILL $runner
wait_for none_running
expect_exit 3 "$PROGRAM" check killed > report
grep -q "the log stops before the run's end" report

# A scheduled kill also ends whatever the child started.
: > pids
expect_exit 3 "$PROGRAM" run --out churned --seed 1 --duration 3s --kill-every 200ms \
  --max-downtime 50ms --vehicles 2 --vehicle ./talkative > report
grep -q '^INCONCLUSIVE: 0 conflicts, 0 trespasses, 1 doubt$' report
grep -q 'no vehicle entered a zone' report
none_running

# A scheduled kill gives no warning, even to a program that `timeout` has put in a group of its own.
cat > polite <<'END'
#!/bin/sh
trap 'echo warned >&2; exit 0' TERM
sleep 120 &
echo $$ $! >> pids
echo ready >&2
wait
END
cat > wrapped <<'END'
#!/bin/sh
timeout 120 ./polite
exit $?
END
chmod +x polite wrapped

# killed_who_wrote NOTE: how many of the killed processes wrote that note.
killed_who_wrote() {
  awk -v note="$1" '$3 == "kill" { killed[$2] } $3 == "note" && $4 == note { wrote[$2] }
    END { for (process in killed) count += process in wrote; print count + 0 }' sudden/run.log
}

: > pids
expect_exit 3 "$PROGRAM" run --out sudden --seed 1 --duration 4s --kill-every 100ms \
  --max-downtime 50ms --vehicles 8 --controller-share 0 --vehicle ./wrapped > report
grep -q '^INCONCLUSIVE: 0 conflicts, 0 trespasses, 1 doubt$' report
test "$(killed_who_wrote ready)" -gt 0
test "$(killed_who_wrote warned)" = 0
none_running
