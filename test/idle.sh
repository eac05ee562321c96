#!/bin/sh
# Runs real processes against --max-idle.
set -eu

# expect_standstill FOLDER LIMIT OPTIONS...: the run ends early and in good order, for that alone.
expect_standstill() {
  folder=$1 limit=$2 status=0 began=$(date +%s)
  shift 2
  "$PROGRAM" run --out "$PWD/$folder" --duration 60s --max-idle "$limit" "$@" > report || status=$?
  test $status = 3
  test $(($(date +%s) - began)) -lt 40
  test "$(grep -c ' trouble ' "$folder/run.log")" = 1
  grep -q "^[0-9]* runner trouble saw no vehicle enter a zone for $limit\$" "$folder/run.log"
  awk '$3 == "start" { print $2 }' "$folder/run.log" | sort > started
  awk '$3 == "end" { print $2 }' "$folder/run.log" | sort | cmp - started
  tail -n 1 "$folder/run.log" | grep -q ' runner finish$'
  if grep -qs "$PWD/[/]*$folder" /proc/[0-9]*/cmdline; then echo "a child is running"; exit 1; fi
}

cat > hanging <<'END'
#!/bin/sh
if [ -e ran ]; then exec sleep 120; fi
: > ran
exec "$PROGRAM" controller "$@"
END
cat > chatterer <<'END'
#!/bin/sh
exec yes "$(printf %01000d 0)" >&2
END
chmod +x hanging chatterer

expect_standstill hung 3s --seed 5 --controller-share 50 --controller ./hanging
grep -q '^INCONCLUSIVE: 0 conflicts, 0 trespasses, 1 doubt$' report

"$PROGRAM" run --out sound --seed 5 --duration 15s --controller-share 50 --max-idle 5s > report
grep -q '^SAFE' report

# A pipe that's never empty doesn't put off the end.
expect_standstill flooded 100ms --seed 5 --vehicles 1 --controller ./chatterer
