#!/bin/sh
# Checks eight hours of a sound controller that renews each grant four times a second, and once more
# just after its release. One vehicle is parked throughout, and is the only one to be run into.
set -eu
. "$(dirname "$0")/helpers.sh"

mkdir long
awk 'BEGIN { for (z = 0; z <= 130; z++) print "z" z, z * 10, 0, z * 10 + 10, 10 }' > long/floor.txt
awk 'function grant(time, request) {
  printf "%.0f controller.1 grant %s %.0f\n", time, request, time + 5000000
}
BEGIN {
  print "0 runner begin 5 --duration 8h"
  print "0 controller.1 start"
  for (v = 1; v <= 99; v++) print "0 v" v ".1 start"
  for (n = 0; n < 576000; n++) {
    at = n * 50000; vehicle = "v" (n % 36 + 1) ".1"; zone = "z" (n % 40)
    if (n % 5 == 0) grant(at, "v98.1 1 z130")
    grant(at, vehicle " " n " " zone)
    printf "%.0f %s enter %s\n", at + 100, vehicle, zone
    for (r = 1; r <= 6; r++) grant(at + r * 250000, vehicle " " n " " zone)
    printf "%.0f %s exit %s\n", at + 1749000, vehicle, zone
    printf "%.0f %s release %d %s\n", at + 1749999, vehicle, n, zone
    grant(at + 1750000, vehicle " " n " " zone)
  }
  grant(at, "v99.1 1 z130")
  for (v = 1; v <= 99; v++) printf "%.0f v%d.1 end exit code 0\n", at + 1900000, v
  printf "%.0f controller.1 end signal 15\n", at + 2000000
  printf "%.0f runner finish\n", at + 2000000
}' > long/run.log

expect_exit 1 "$PROGRAM" check long > report
rm -r long
grep -q '^Checked 4,723,201 grants' report
grep -q '^UNSAFE: 1 conflict, 0 trespasses, 0 doubts$' report
grep -q '^  v98.1 held z130 from 0.000000s until its grant expired at 28804.750000s.$' report
