// These tests check logs with and without `trouble` lines. Only a run watches for standstills and
// long grants, so a check goes by the trouble lines that it finds.
import server/scenarios
import ./saved_run { expect_report }

test "a standstill's trouble line is a doubt" with scenarios {
  expect_report(
    """
      0 runner begin 42 --vehicles 2 --lease 1s --max-idle 60s
      1 controller.1 start
      2 v1.1 start
      3 v2.1 start
      100 controller.1 grant v1.1 1 dock 1000100
      110 v1.1 enter dock
      190 v1.1 exit dock
      200 v1.1 release 1 dock
      300 controller.1 kill
      310 controller.1 end signal 9
      400 controller.2 start
      60000200 runner trouble saw no vehicle enter a zone for 60s
      60000300 v1.1 end exit code 0
      60000300 v2.1 end exit code 0
      60000400 controller.2 end signal 15
      60000500 runner finish

      """,
    3,
    """
      DOUBT (seed 42): runner saw no vehicle enter a zone for 60s
          10  310 controller.1 end signal 9
          11  400 controller.2 start
        > 12  60000200 runner trouble saw no vehicle enter a zone for 60s
          13  60000300 v1.1 end exit code 0
          14  60000300 v2.1 end exit code 0

      Checked 1 grant, 1 entry, 0 vehicle kills, 1 controller kill.
      Run with --seed 42 --vehicles 2 --lease 1s --max-idle 60s
      INCONCLUSIVE: 0 conflicts, 0 trespasses, 1 doubt

      """,
  )
}

test "a long grant is checked like any other, and its trouble line is a doubt" with scenarios {
  expect_report(
    """
      0 runner begin 42 --vehicles 2 --lease 1s --max-idle 60s
      1 controller.1 start
      2 v1.1 start
      3 v2.1 start
      100 controller.1 grant v1.1 1 dock 100000101
      105 controller.1 trouble granted a zone for more than 100 times --lease
      110 v1.1 enter dock
      150 controller.1 grant v2.1 1 ramp 100000151
      190 v1.1 exit dock
      200 v1.1 release 1 dock
      210 v2.1 release 1 ramp
      300 v1.1 end exit code 0
      300 v2.1 end exit code 0
      400 controller.1 end signal 15
      500 runner finish

      """,
    1,
    """
      CONFLICT (seed 42): v1.1 and v2.1 held the same floor from 0.000150s to 0.000200s
        v1.1 held dock from 0.000100s until it released it at 0.000200s.
        v2.1 held ramp from 0.000150s until it released it at 0.000210s.
           3  2 v1.1 start
           4  3 v2.1 start
        >  5  100 controller.1 grant v1.1 1 dock 100000101
           6  105 controller.1 trouble granted a zone for more than 100 times --lease
           7  110 v1.1 enter dock
        >  8  150 controller.1 grant v2.1 1 ramp 100000151
           9  190 v1.1 exit dock
        > 10  200 v1.1 release 1 dock
        > 11  210 v2.1 release 1 ramp
          12  300 v1.1 end exit code 0
          13  300 v2.1 end exit code 0

      DOUBT (seed 42): controller.1 granted a zone for more than 100 times --lease
           4  3 v2.1 start
           5  100 controller.1 grant v1.1 1 dock 100000101
        >  6  105 controller.1 trouble granted a zone for more than 100 times --lease
           7  110 v1.1 enter dock
           8  150 controller.1 grant v2.1 1 ramp 100000151

      Checked 2 grants, 1 entry, 0 vehicle kills, 0 controller kills.
      Run with --seed 42 --vehicles 2 --lease 1s --max-idle 60s
      UNSAFE: 1 conflict, 0 trespasses, 1 doubt

      """,
  )
}

test "a log with no trouble line is still safe, despite a standstill, a long grant and a last crash"
    with scenarios {
  expect_report(
    """
      0 runner begin 42 --vehicles 2 --lease 1s
      1 controller.1 start
      2 v1.1 start
      3 v2.1 start
      100 controller.1 grant v1.1 1 dock 900000000
      110 v1.1 enter dock
      190 v1.1 exit dock
      200 v1.1 release 1 dock
      180000000 v1.1 end exit code 0
      180000000 v2.1 end exit code 0
      180000100 controller.1 end signal 11
      180000200 runner finish

      """,
    0,
    """
      Checked 1 grant, 1 entry, 0 vehicle kills, 0 controller kills.
      Run with --seed 42 --vehicles 2 --lease 1s
      SAFE: 0 conflicts, 0 trespasses, 0 doubts

      """,
  )
}
