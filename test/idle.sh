#!/bin/sh
# Runs real processes against --max-idle.
set -eu
. "$(dirname "$0")/helpers.sh"

# expect_standstill FOLDER LIMIT OPTIONS...: the run ends early and in good order, for that alone.
expect_standstill() {
  folder=$1 limit=$2 began=$(date +%s)
  shift 2
  expect_exit 3 "$PROGRAM" run --out "$PWD/$folder" --duration 60s --max-idle "$limit" "$@" > report
  test $(($(date +%s) - began)) -lt 40
  test "$(grep -c ' trouble ' "$folder/run.log")" = 1
  grep -q "^[0-9]* runner trouble saw no vehicle enter a zone for $limit\$" "$folder/run.log"
  awk '$3 == "start" { print $2 }' "$folder/run.log" | sort > started
  awk '$3 == "end" { print $2 }' "$folder/run.log" | sort | cmp - started
  tail -n 1 "$folder/run.log" | grep -q ' runner finish$'
  no_child_left "$folder"
}

cat > hanging <<'END'
#!/bin/sh
if [ -e ran ]; then exec sleep 120; fi
: > ran
exec "$PROGRAM" controller "$@"
END
cat > chatterer <<'END'
#!/bin/sh
exec yes "$(printf %01000d 0)" >&2
END
chmod +x hanging chatterer

expect_standstill hung 3s --seed 5 --controller-share 50 --controller ./hanging
grep -q '^INCONCLUSIVE: 0 conflicts, 0 trespasses, 1 doubt$' report

"$PROGRAM" run --out sound --seed 5 --duration 15s --controller-share 50 --max-idle 5s > report
grep -q '^SAFE' report

# A pipe that's never empty doesn't put off the end.
expect_standstill flooded 100ms --seed 5 --vehicles 1 --controller ./chatterer
