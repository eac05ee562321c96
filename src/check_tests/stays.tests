// These tests check how long a stay lasts, and how it's reported if it's a trespass.
import server/scenarios
import ./saved_run { expect_report }

test "a stay with no exit ends at the stop, however late the end is" with scenarios {
  expect_report(
    """
      0 runner begin 42 --vehicles 2
      1 controller.1 start
      2 v1.1 start
      3 v2.1 start
      100 controller.1 grant v1.1 1 dock 600
      110 v1.1 enter dock
      600 v1.1 stop
      600 v2.1 stop
      700 controller.1 grant v2.1 1 ramp 900
      710 v2.1 enter ramp
      2000 v1.1 end signal 15
      2000 v2.1 end signal 9
      2005 controller.1 stop
      2010 controller.1 end signal 15
      2010 runner finish

      """,
    0,
    """
      Checked 2 grants, 2 entries, 0 vehicle kills, 0 controller kills.
      Run with --seed 42 --vehicles 2
      SAFE: 0 conflicts, 0 trespasses, 0 doubts

      """,
  )
}

test "a stop excuses no trespass before it, nor one that lasts until an exit" with scenarios {
  expect_report(
    """
      0 runner begin 42 --vehicles 2
      1 controller.1 start
      2 v1.1 start
      3 v2.1 start
      100 controller.1 grant v1.1 1 dock 300
      110 v1.1 enter dock
      300 controller.1 grant v2.1 1 ramp 800
      310 v2.1 enter ramp
      400 v1.1 stop
      401 v2.1 stop
      900 v2.1 exit ramp
      2000 v1.1 end signal 15
      2000 v2.1 end exit code 0
      2005 controller.1 stop
      2010 controller.1 end signal 15
      2020 runner finish

      """,
    1,
    """
      TRESPASS (seed 42): v1.1 was inside dock without a grant at 0.000300s
        It was inside from 0.000110s to 0.000400s.
        v1.1 held dock from 0.000100s until its grant expired at 0.000300s.
           3  2 v1.1 start
           4  3 v2.1 start
        >  5  100 controller.1 grant v1.1 1 dock 300
        >  6  110 v1.1 enter dock
           7  300 controller.1 grant v2.1 1 ramp 800
           8  310 v2.1 enter ramp
        >  9  400 v1.1 stop
          10  401 v2.1 stop
          11  900 v2.1 exit ramp

      TRESPASS (seed 42): v2.1 was inside ramp without a grant at 0.000800s
        It was inside from 0.000310s to 0.000900s.
        v2.1 held ramp from 0.000300s until its grant expired at 0.000800s.
           5  100 controller.1 grant v1.1 1 dock 300
           6  110 v1.1 enter dock
        >  7  300 controller.1 grant v2.1 1 ramp 800
        >  8  310 v2.1 enter ramp
           9  400 v1.1 stop
          10  401 v2.1 stop
        > 11  900 v2.1 exit ramp
          12  2000 v1.1 end signal 15
          13  2000 v2.1 end exit code 0

      Checked 2 grants, 2 entries, 0 vehicle kills, 0 controller kills.
      Run with --seed 42 --vehicles 2
      UNSAFE: 0 conflicts, 2 trespasses, 0 doubts

      """,
  )
}

test "a restarted vehicle may enter the zone that it was killed in, and then leave it"
    with scenarios {
  expect_report(
    """
      0 runner begin 42 --vehicles 2 --lease 1s --max-idle 60s
      1 controller.1 start
      2 v1.1 start
      3 v2.1 start
      100 controller.1 grant v1.1 1 dock 1000100
      110 v1.1 enter dock
      200 v1.1 kill
      210 v1.1 end signal 9
      300 v1.2 start
      310 v1.2 enter dock
      400 v1.2 exit dock
      2000 v1.2 end exit code 0
      2000 v2.1 end exit code 0
      2010 controller.1 end signal 15
      2020 runner finish

      """,
    0,
    """
      Checked 1 grant, 2 entries, 1 vehicle kill, 0 controller kills.
      Run with --seed 42 --vehicles 2 --lease 1s --max-idle 60s
      SAFE: 0 conflicts, 0 trespasses, 0 doubts

      """,
  )
}

test "a trespass shows the real hold, and not a later grant that had already expired"
    with scenarios {
  expect_report(
    """
      0 runner begin 42 --vehicles 2
      1 controller.1 start
      2 v1.1 start
      3 v2.1 start
      100 controller.1 grant v1.1 1 dock 600
      110 v1.1 enter dock
      500 controller.1 grant v1.1 2 dock 400
      700 v1.1 exit dock
      2000 v1.1 end exit code 0
      2000 v2.1 end exit code 0
      2010 controller.1 end signal 15
      2020 runner finish

      """,
    1,
    """
      TRESPASS (seed 42): v1.1 was inside dock without a grant at 0.000600s
        It was inside from 0.000110s to 0.000700s.
        v1.1 held dock from 0.000100s until its grant expired at 0.000600s.
           3  2 v1.1 start
           4  3 v2.1 start
        >  5  100 controller.1 grant v1.1 1 dock 600
        >  6  110 v1.1 enter dock
           7  500 controller.1 grant v1.1 2 dock 400
        >  8  700 v1.1 exit dock
           9  2000 v1.1 end exit code 0
          10  2000 v2.1 end exit code 0

      Checked 2 grants, 1 entry, 0 vehicle kills, 0 controller kills.
      Run with --seed 42 --vehicles 2
      UNSAFE: 0 conflicts, 1 trespass, 0 doubts

      """,
  )
}

test "a stay ends at the stop if its exit may have been cut short" with scenarios {
  expect_report(
    """
      0 runner begin 42 --vehicles 2
      1 controller.1 start
      2 v1.1 start
      3 v2.1 start
      100 controller.1 grant v1.1 1 dock 600
      110 v1.1 enter dock
      700 v1.1 stop
      900 v1.1 exit dock
      """,
    1,
    """
      TRESPASS (seed 42): v1.1 was inside dock without a grant at 0.000600s
        It was inside from 0.000110s to 0.000700s.
        v1.1 held dock from 0.000100s until its grant expired at 0.000600s.
          3  2 v1.1 start
          4  3 v2.1 start
        > 5  100 controller.1 grant v1.1 1 dock 600
        > 6  110 v1.1 enter dock
        > 7  700 v1.1 stop
          8  900 v1.1 exit dock

      DOUBT (seed 42): the last line may have been cut short
          6  110 v1.1 enter dock
          7  700 v1.1 stop
        > 8  900 v1.1 exit dock

      DOUBT (seed 42): the log stops before the run's end
          6  110 v1.1 enter dock
          7  700 v1.1 stop
        > 8  900 v1.1 exit dock

      Checked 1 grant, 1 entry, 0 vehicle kills, 0 controller kills.
      Run with --seed 42 --vehicles 2
      UNSAFE: 0 conflicts, 1 trespass, 2 doubts

      """,
  )
}

test "a grant covers no zone inside its own, and no stay at all if it had already expired"
    with scenarios {
  expect_report(
    """
      0 runner begin 42 --vehicles 2
      1 controller.1 start
      2 v1.1 start
      3 v2.1 start
      100 controller.1 grant v1.1 1 dock 600
      110 v1.1 enter bay
      120 v1.1 exit bay
      500 controller.1 grant v2.1 1 ramp 400
      510 v2.1 enter ramp
      520 v2.1 exit ramp
      2000 v1.1 end exit code 0
      2000 v2.1 end exit code 0
      2010 controller.1 end signal 15
      2020 runner finish

      """,
    1,
    """
      TRESPASS (seed 42): v1.1 was inside bay without a grant at 0.000110s
        It was inside from 0.000110s to 0.000120s.
           4  3 v2.1 start
           5  100 controller.1 grant v1.1 1 dock 600
        >  6  110 v1.1 enter bay
        >  7  120 v1.1 exit bay
           8  500 controller.1 grant v2.1 1 ramp 400
           9  510 v2.1 enter ramp

      TRESPASS (seed 42): v2.1 was inside ramp without a grant at 0.000510s
        It was inside from 0.000510s to 0.000520s.
        v2.1 held ramp from 0.000500s until its grant expired at 0.000400s.
           6  110 v1.1 enter bay
           7  120 v1.1 exit bay
        >  8  500 controller.1 grant v2.1 1 ramp 400
        >  9  510 v2.1 enter ramp
        > 10  520 v2.1 exit ramp
          11  2000 v1.1 end exit code 0
          12  2000 v2.1 end exit code 0

      Checked 2 grants, 2 entries, 0 vehicle kills, 0 controller kills.
      Run with --seed 42 --vehicles 2
      UNSAFE: 0 conflicts, 2 trespasses, 0 doubts

      """,
    floor: "dock 0 0 4 4\nramp 3 0 9 4\nbay 1 1 2 2\n",
  )
}
