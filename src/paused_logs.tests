// These tests check saved logs that have pauses in them.
import server/scenarios
import ./saved_logs { expect_report }

test "a safe log's pauses are counted" with scenarios {
  expect_report(
    """
      0 runner begin 42 --vehicles 2 --lease 1s --max-idle 60s --pause-every 1s --max-pause 2s
      1 controller.1 start
      2 v1.1 start
      3 v2.1 start
      100 controller.1 grant v1.1 1 dock 1000100
      120 v1.1 pause
      110 v1.1 enter dock
      150 controller.1 pause
      400000 v1.1 resume
      400100 v1.1 exit dock
      400200 v1.1 release 1 dock
      500000 v2.1 pause
      600000 v2.1 kill
      600100 v2.1 end signal 9
      1900000 controller.1 resume
      2000000 v1.1 end exit code 0
      2000100 controller.1 end signal 15
      2000200 runner finish

      """,
    0,
    """
      Checked 1 grant, 1 entry, 1 vehicle kill, 0 controller kills, 2 vehicle pauses, 1 controller pause.
      Run with --seed 42 --vehicles 2 --lease 1s --max-idle 60s --pause-every 1s --max-pause 2s
      SAFE: 0 conflicts, 0 trespasses, 0 doubts

      """,
  )
}

test "a second pause, and a resume after a kill, are doubts" with scenarios {
  expect_report(
    """
      0 runner begin 42 --vehicles 2 --lease 1s --max-idle 60s --pause-every 1s --max-pause 2s
      1 controller.1 start
      2 v1.1 start
      3 v2.1 start
      100 controller.1 grant v1.1 1 dock 1000100
      110 v1.1 enter dock
      190 v1.1 exit dock
      200 v1.1 release 1 dock
      300 v2.1 pause
      400 v2.1 pause
      500 v2.1 kill
      600 v2.1 resume
      700 v2.1 end signal 9
      2000 v1.1 end exit code 0
      2100 controller.1 end signal 15
      2200 runner finish

      """,
    3,
    """
      DOUBT (seed 42): v2.1 was paused when it wasn't running
           8  200 v1.1 release 1 dock
           9  300 v2.1 pause
        > 10  400 v2.1 pause
          11  500 v2.1 kill
          12  600 v2.1 resume

      DOUBT (seed 42): v2.1 was resumed when it wasn't paused
          10  400 v2.1 pause
          11  500 v2.1 kill
        > 12  600 v2.1 resume
          13  700 v2.1 end signal 9
          14  2000 v1.1 end exit code 0

      Checked 1 grant, 1 entry, 1 vehicle kill, 0 controller kills, 2 vehicle pauses, 0 controller pauses.
      Run with --seed 42 --vehicles 2 --lease 1s --max-idle 60s --pause-every 1s --max-pause 2s
      INCONCLUSIVE: 0 conflicts, 0 trespasses, 2 doubts

      """,
  )
}
