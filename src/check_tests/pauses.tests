// These tests check saved logs that have pauses in them.
import server/scenarios
import ./saved_run { expect_report }

test "a safe log's pauses are counted" with scenarios {
  expect_report(
    """
      0 runner begin 42 --vehicles 2 --lease 1s --max-idle 60s --pause-every 1s --max-pause 2s
      1 controller.1 start
      2 v1.1 start
      3 v2.1 start
      100 controller.1 grant v1.1 1 dock 1000100
      120 v1.1 pause
      110 v1.1 enter dock
      150 controller.1 pause
      400000 v1.1 resume
      400100 v1.1 exit dock
      400200 v1.1 release 1 dock
      500000 v2.1 pause
      600000 v2.1 kill
      600100 v2.1 end signal 9
      1900000 controller.1 resume
      2000000 v1.1 end exit code 0
      2000100 controller.1 end signal 15
      2000200 runner finish

      """,
    0,
    """
      Checked 1 grant, 1 entry, 1 vehicle kill, 0 controller kills, 2 vehicle pauses, 1 controller pause.
      Run with --seed 42 --vehicles 2 --lease 1s --max-idle 60s --pause-every 1s --max-pause 2s
      SAFE: 0 conflicts, 0 trespasses, 0 doubts

      """,
  )
}

test "a second pause, and a resume after a kill, are doubts" with scenarios {
  expect_report(
    """
      0 runner begin 42 --vehicles 2 --lease 1s --max-idle 60s --pause-every 1s --max-pause 2s
      1 controller.1 start
      2 v1.1 start
      3 v2.1 start
      100 controller.1 grant v1.1 1 dock 1000100
      110 v1.1 enter dock
      190 v1.1 exit dock
      200 v1.1 release 1 dock
      300 v2.1 pause
      400 v2.1 pause
      500 v2.1 kill
      600 v2.1 resume
      700 v2.1 end signal 9
      2000 v1.1 end exit code 0
      2100 controller.1 end signal 15
      2200 runner finish

      """,
    3,
    """
      DOUBT (seed 42): v2.1 was paused when it wasn't running
           8  200 v1.1 release 1 dock
           9  300 v2.1 pause
        > 10  400 v2.1 pause
          11  500 v2.1 kill
          12  600 v2.1 resume

      DOUBT (seed 42): v2.1 was resumed when it wasn't paused
          10  400 v2.1 pause
          11  500 v2.1 kill
        > 12  600 v2.1 resume
          13  700 v2.1 end signal 9
          14  2000 v1.1 end exit code 0

      Checked 1 grant, 1 entry, 1 vehicle kill, 0 controller kills, 2 vehicle pauses, 0 controller pauses.
      Run with --seed 42 --vehicles 2 --lease 1s --max-idle 60s --pause-every 1s --max-pause 2s
      INCONCLUSIVE: 0 conflicts, 0 trespasses, 2 doubts

      """,
  )
}

test "a trespass names the pause that led up to it, and no other" with scenarios {
  expect_report(
    """
      0 runner begin 42 --vehicles 2 --lease 1s --max-idle 60s --pause-every 1s --max-pause 2s
      1 controller.1 start
      2 v1.1 start
      3 v2.1 start
      10 controller.1 pause
      100 controller.1 resume
      100 controller.1 grant v1.1 1 dock 1000100
      110 v1.1 enter dock
      200 v1.1 pause
      300 v1.1 resume
      400 v2.1 pause
      500 v2.1 resume
      90000 v1.1 pause
      1500000 v1.1 resume
      1500100 v1.1 exit dock
      1500200 v1.1 release 1 dock
      1600000 v1.1 pause
      1700000 v1.1 resume
      2000000 v1.1 end exit code 0
      2000000 v2.1 end exit code 0
      2000100 controller.1 end signal 15
      2000200 runner finish

      """,
    1,
    """
      TRESPASS (seed 42): v1.1 was inside dock without a grant at 1.000100s
        It was inside from 0.000110s to 1.500100s.
        v1.1 held dock from 0.000100s until its grant expired at 1.000100s.
        v1.1 was paused from 0.090000s to 1.500000s.
           5  10 controller.1 pause
           6  100 controller.1 resume
        >  7  100 controller.1 grant v1.1 1 dock 1000100
        >  8  110 v1.1 enter dock
           9  200 v1.1 pause
          10  300 v1.1 resume
          11  400 v2.1 pause
          12  500 v2.1 resume
        > 13  90000 v1.1 pause
        > 14  1500000 v1.1 resume
        > 15  1500100 v1.1 exit dock
          16  1500200 v1.1 release 1 dock
          17  1600000 v1.1 pause

      Checked 1 grant, 1 entry, 0 vehicle kills, 0 controller kills, 4 vehicle pauses, 1 controller pause.
      Run with --seed 42 --vehicles 2 --lease 1s --max-idle 60s --pause-every 1s --max-pause 2s
      UNSAFE: 0 conflicts, 1 trespass, 0 doubts

      """,
  )
}

test "a conflict names pauses that ended in kills" with scenarios {
  expect_report(
    """
      0 runner begin 42 --vehicles 2 --lease 1s --max-idle 60s --pause-every 1s --max-pause 2s
      1 controller.1 start
      2 v1.1 start
      3 v2.1 start
      100 controller.1 grant v1.1 1 dock 1000100
      110 v1.1 enter dock
      200 controller.1 pause
      300 v1.1 pause
      400000 controller.1 kill
      400100 controller.1 end signal 9
      500000 controller.2 start
      600000 controller.2 grant v2.1 1 ramp 1600000
      600100 v2.1 release 1 ramp
      700000 v1.1 kill
      700100 v1.1 end signal 9
      2000000 v2.1 end exit code 0
      2000100 controller.2 end signal 15
      2000200 runner finish

      """,
    1,
    """
      CONFLICT (seed 42): v1.1 and v2.1 held the same floor from 0.600000s to 0.600100s
        v1.1 held dock from 0.000100s until its grant expired at 1.000100s. It was killed at 0.700000s.
        v2.1 held ramp from 0.600000s until it released it at 0.600100s.
        The controller restarted between the two grants, at 0.500000s.
        controller.1 was paused from 0.000200s to 0.400000s.
        v1.1 was paused from 0.000300s to 0.700000s.
           3  2 v1.1 start
           4  3 v2.1 start
        >  5  100 controller.1 grant v1.1 1 dock 1000100
           6  110 v1.1 enter dock
        >  7  200 controller.1 pause
        >  8  300 v1.1 pause
        >  9  400000 controller.1 kill
          10  400100 controller.1 end signal 9
        > 11  500000 controller.2 start
        > 12  600000 controller.2 grant v2.1 1 ramp 1600000
        > 13  600100 v2.1 release 1 ramp
        > 14  700000 v1.1 kill
          15  700100 v1.1 end signal 9
          16  2000000 v2.1 end exit code 0

      Checked 2 grants, 1 entry, 1 vehicle kill, 1 controller kill, 1 vehicle pause, 1 controller pause.
      Run with --seed 42 --vehicles 2 --lease 1s --max-idle 60s --pause-every 1s --max-pause 2s
      UNSAFE: 1 conflict, 0 trespasses, 0 doubts

      """,
  )
}

test "a pause that the log never ends is named too" with scenarios {
  expect_report(
    """
      0 runner begin 42 --vehicles 2 --lease 1s --max-idle 60s --pause-every 1s --max-pause 2s
      1 controller.1 start
      2 v1.1 start
      3 v2.1 start
      100 controller.1 grant v1.1 1 dock 1000100
      105 v1.1 pause
      900000 controller.1 pause
      1200000 v1.1 resume
      1200100 v1.1 enter dock
      1200200 v1.1 exit dock

      """,
    1,
    """
      TRESPASS (seed 42): v1.1 was inside dock without a grant at 1.200100s
        It was inside from 1.200100s to 1.200200s.
        v1.1 held dock from 0.000100s until its grant expired at 1.000100s.
        v1.1 was paused from 0.000105s to 1.200000s.
        controller.1 was paused from 0.900000s on.
           3  2 v1.1 start
           4  3 v2.1 start
        >  5  100 controller.1 grant v1.1 1 dock 1000100
        >  6  105 v1.1 pause
        >  7  900000 controller.1 pause
        >  8  1200000 v1.1 resume
        >  9  1200100 v1.1 enter dock
        > 10  1200200 v1.1 exit dock

      DOUBT (seed 42): the log stops before the run's end
           8  1200000 v1.1 resume
           9  1200100 v1.1 enter dock
        > 10  1200200 v1.1 exit dock

      Checked 1 grant, 1 entry, 0 vehicle kills, 0 controller kills, 1 vehicle pause, 1 controller pause.
      Run with --seed 42 --vehicles 2 --lease 1s --max-idle 60s --pause-every 1s --max-pause 2s
      UNSAFE: 0 conflicts, 1 trespass, 1 doubt

      """,
  )
}
