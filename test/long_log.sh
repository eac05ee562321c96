#!/bin/sh
# Checks the log of an eight-hour run: six million lines, with one violation of each kind at the end.
set -eu
. "$(dirname "$0")/helpers.sh"

mkdir long
awk 'BEGIN { for (z = 0; z < 130; z++) print "z" z, z * 10, 0, z * 10 + 10, 10 }' > long/floor.txt
awk 'BEGIN {
  print "0 runner begin 5 --duration 8h"
  print "0 controller.1 start"
  for (v = 1; v <= 99; v++) print "0 v" v ".1 start"
  for (n = 0; n < 1500000; n++) {
    at = n * 19200; vehicle = "v" (n % 36 + 1) ".1"; zone = "z" (n % 130)
    printf "%.0f controller.1 grant %s %d %s %.0f\n", at, vehicle, n, zone, at + 5000000
    printf "%.0f %s enter %s\n", at + 100, vehicle, zone
    printf "%.0f %s exit %s\n", at + 600000, vehicle, zone
    printf "%.0f %s release %d %s\n", at + 600100, vehicle, n, zone
  }
  printf "%.0f controller.1 grant v99.1 1 %s %.0f\n", at + 600099, zone, at + 700000
  printf "%.0f v98.1 enter z0\n%.0f v98.1 exit z0\n", at, at + 1
  for (v = 1; v <= 99; v++) printf "%.0f v%d.1 end exit code 0\n", at + 900000, v
  printf "%.0f controller.1 end signal 15\n", at + 1000000
  printf "%.0f runner finish\n", at + 1000000
}' > long/run.log

expect_exit 1 "$PROGRAM" check long > report
rm -r long
grep -q '^Checked 1,500,001 grants' report
grep -q '^UNSAFE: 1 conflict, 1 trespass, 0 doubts$' report
grep -q '^  > 6000102 .* grant v99.1 ' report
