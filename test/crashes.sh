#!/bin/sh
# Has a real vehicle crash while the runner is behind.
set -eu
. "$(dirname "$0")/helpers.sh"

# expect_crash FOLDER HOW OPTIONS...: v2.1's crash is the run's only finding. The lease is long, so
# that a busy machine can't make a vehicle overstay.
expect_crash() {
  folder=$1 how=$2
  shift 2
  expect_exit 3 with_pid_file runner "$PROGRAM" run --out "$folder" --lease 30s "$@" > report
  test "$(grep -c ' trouble ' "$folder/run.log")" = 1
  grep -q "^DOUBT (seed [0-9]*): v2.1 ended by itself ($how)\$" report
}

cat > stillborn <<'END'
#!/bin/sh
if [ "$6" = v2.1 ]; then exit 1; fi
exec "$PROGRAM" vehicle "$@"
END

# v2.1 suspends the runner, and dies of $SIGNAL. The controller wakes the runner later.
cat > sly <<'END'
#!/bin/sh
if [ "$6" != v2.1 ]; then exec "$PROGRAM" vehicle "$@"; fi
kill -STOP "$(cat runner)"
: > "suspended.$SIGNAL"
echo panic >&2
kill "-$SIGNAL" $$
END
cat > waker <<'END'
#!/bin/sh
(until [ -e "suspended.$SIGNAL" ]; do sleep 0.1; done; sleep 4; kill -CONT "$(cat runner)") &
exec "$PROGRAM" controller "$@"
END
chmod +x stillborn sly waker

expect_crash crowded 'exit code 1' --seed 1 --vehicles 1000 --duration 1s --vehicle ./stillborn

export SIGNAL=SEGV
suspended="--vehicles 100 --duration 3s --vehicle ./sly --controller ./waker"
expect_crash missed_end 'signal 11' $suspended --seed 1 --kill-every 100h

# This seed's first kill is of v2.1, but that isn't what ended it.
export SIGNAL=KILL
expect_crash missed_kill 'signal 9' $suspended --seed 127
