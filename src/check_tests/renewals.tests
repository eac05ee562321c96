// These tests check the logs of a controller that renews its grants.
import server/scenarios
import ./saved_run { expect_report }

// `events` come between the start of v1.1 and v2.1, on lines 3 and 4, and the controller's end.
fn log_with(events: Str) -> Text {
  """
    0 runner begin 42 --vehicles 2
    1 controller.1 start
    2 v1.1 start
    3 v2.1 start
    {events}
    2010 controller.1 end signal 15
    2020 runner finish

    """
}

test "a renewal that crosses the release doesn't bring the zone back" with scenarios {
  events = """
    100 controller.1 grant v1.1 1 dock 600
    110 v1.1 enter dock
    190 v1.1 exit dock
    200 v1.1 release 1 dock
    201 controller.1 grant v1.1 1 dock 701
    300 controller.1 grant v2.1 1 ramp 800
    310 v2.1 enter ramp
    390 v2.1 exit ramp
    400 v2.1 release 1 ramp
    2000 v1.1 end exit code 0
    2000 v2.1 end exit code 0
    """
  report = """
    Checked 3 grants, 2 entries, 0 vehicle kills, 0 controller kills.
    Run with --seed 42 --vehicles 2
    SAFE: 0 conflicts, 0 trespasses, 0 doubts

    """
  expect_report(log_with(events), 0, report)
}

test "a renewal after the release covers no stay" with scenarios {
  events = """
    100 controller.1 grant v1.1 1 dock 600
    200 v1.1 release 1 dock
    201 controller.1 grant v1.1 1 dock 701
    300 v1.1 enter dock
    400 v1.1 exit dock
    2000 v1.1 end exit code 0
    2000 v2.1 end exit code 0
    """
  report = """
    TRESPASS (seed 42): v1.1 was inside dock without a grant at 0.000300s
      It was inside from 0.000300s to 0.000400s.
      v1.1 held dock from 0.000100s until it released it at 0.000200s.
         3  2 v1.1 start
         4  3 v2.1 start
      >  5  100 controller.1 grant v1.1 1 dock 600
      >  6  200 v1.1 release 1 dock
         7  201 controller.1 grant v1.1 1 dock 701
      >  8  300 v1.1 enter dock
      >  9  400 v1.1 exit dock
        10  2000 v1.1 end exit code 0
        11  2000 v2.1 end exit code 0

    Checked 2 grants, 1 entry, 0 vehicle kills, 0 controller kills.
    Run with --seed 42 --vehicles 2
    UNSAFE: 0 conflicts, 1 trespass, 0 doubts

    """
  expect_report(log_with(events), 1, report)
}

test "a first grant holds nothing if the vehicle has given up waiting for it" with scenarios {
  events = """
    100 v1.1 release 1 dock
    150 controller.1 grant v1.1 1 dock 650
    200 controller.1 grant v2.1 1 dock 700
    210 v2.1 enter dock
    290 v2.1 exit dock
    300 v2.1 release 1 dock
    2000 v1.1 end exit code 0
    2000 v2.1 end exit code 0
    """
  report = """
    Checked 2 grants, 1 entry, 0 vehicle kills, 0 controller kills.
    Run with --seed 42 --vehicles 2
    SAFE: 0 conflicts, 0 trespasses, 0 doubts

    """
  expect_report(log_with(events), 0, report)
}

test "a restarted vehicle can use a ticket number that its earlier process released"
    with scenarios {
  events = """
    100 controller.1 grant v1.1 1 dock 600
    110 v1.1 enter dock
    190 v1.1 exit dock
    200 v1.1 release 1 dock
    210 v1.1 kill
    220 v1.1 end signal 9
    230 v1.2 start
    300 controller.1 grant v1.2 1 dock 800
    400 controller.1 grant v2.1 1 ramp 900
    450 v2.1 release 1 ramp
    500 v1.2 release 1 dock
    2000 v1.2 end exit code 0
    2000 v2.1 end exit code 0
    """
  report = """
    CONFLICT (seed 42): v1.2 and v2.1 held the same floor from 0.000400s to 0.000450s
      v1.2 held dock from 0.000300s until it released it at 0.000500s.
      v2.1 held ramp from 0.000400s until it released it at 0.000450s.
        10  220 v1.1 end signal 9
        11  230 v1.2 start
      > 12  300 controller.1 grant v1.2 1 dock 800
      > 13  400 controller.1 grant v2.1 1 ramp 900
      > 14  450 v2.1 release 1 ramp
      > 15  500 v1.2 release 1 dock
        16  2000 v1.2 end exit code 0
        17  2000 v2.1 end exit code 0

    Checked 3 grants, 1 entry, 1 vehicle kill, 0 controller kills.
    Run with --seed 42 --vehicles 2
    UNSAFE: 1 conflict, 0 trespasses, 0 doubts

    """
  expect_report(log_with(events), 1, report)
}

test "one overlap is one conflict, however often the grants were renewed" with scenarios {
  events = """
    100 controller.1 grant v1.1 1 dock 600
    110 v1.1 enter dock
    200 controller.1 grant v1.1 1 dock 700
    300 controller.1 grant v1.1 1 dock 800
    350 controller.1 grant v2.1 1 ramp 850
    400 controller.1 grant v2.1 1 ramp 900
    450 controller.1 grant v2.1 1 ramp 950
    740 v1.1 exit dock
    750 v1.1 release 1 dock
    920 v2.1 release 1 ramp
    2000 v1.1 end exit code 0
    2000 v2.1 end exit code 0
    """
  report = """
    CONFLICT (seed 42): v1.1 and v2.1 held the same floor from 0.000350s to 0.000750s
      v1.1 held dock from 0.000100s until it released it at 0.000750s.
      v2.1 held ramp from 0.000350s until it released it at 0.000920s.
         3  2 v1.1 start
         4  3 v2.1 start
      >  5  100 controller.1 grant v1.1 1 dock 600
         6  110 v1.1 enter dock
         7  200 controller.1 grant v1.1 1 dock 700
         8  300 controller.1 grant v1.1 1 dock 800
      >  9  350 controller.1 grant v2.1 1 ramp 850
        10  400 controller.1 grant v2.1 1 ramp 900
        11  450 controller.1 grant v2.1 1 ramp 950
        12  740 v1.1 exit dock
      > 13  750 v1.1 release 1 dock
      > 14  920 v2.1 release 1 ramp
        15  2000 v1.1 end exit code 0
        16  2000 v2.1 end exit code 0

    Checked 6 grants, 1 entry, 0 vehicle kills, 0 controller kills.
    Run with --seed 42 --vehicles 2
    UNSAFE: 1 conflict, 0 trespasses, 0 doubts

    """
  expect_report(log_with(events), 1, report)
}

test "a renewal lengthens a hold even after a kill, and never shortens it" with scenarios {
  events = """
    100 controller.1 grant v1.1 1 dock 600
    110 v1.1 enter dock
    200 controller.1 grant v1.1 1 dock 700
    250 v1.1 kill
    260 v1.1 end signal 9
    270 controller.1 grant v1.1 1 dock 770
    280 controller.1 grant v1.1 1 dock 500
    769 controller.1 grant v2.1 1 ramp 1269
    900 v2.1 release 1 ramp
    2000 v2.1 end exit code 0
    """
  report = """
    CONFLICT (seed 42): v1.1 and v2.1 held the same floor from 0.000769s to 0.000770s
      v1.1 held dock from 0.000100s until its grant expired at 0.000770s. It was killed at 0.000250s.
      v2.1 held ramp from 0.000769s until it released it at 0.000900s.
         3  2 v1.1 start
         4  3 v2.1 start
      >  5  100 controller.1 grant v1.1 1 dock 600
         6  110 v1.1 enter dock
         7  200 controller.1 grant v1.1 1 dock 700
      >  8  250 v1.1 kill
         9  260 v1.1 end signal 9
      > 10  270 controller.1 grant v1.1 1 dock 770
        11  280 controller.1 grant v1.1 1 dock 500
      > 12  769 controller.1 grant v2.1 1 ramp 1269
      > 13  900 v2.1 release 1 ramp
        14  2000 v2.1 end exit code 0
        15  2010 controller.1 end signal 15

    Checked 5 grants, 1 entry, 1 vehicle kill, 0 controller kills.
    Run with --seed 42 --vehicles 2
    UNSAFE: 1 conflict, 0 trespasses, 0 doubts

    """
  expect_report(log_with(events), 1, report)
}

test "a renewal at the expiry continues the hold, and a later one begins another" with scenarios {
  events = """
    100 controller.1 grant v1.1 1 dock 200
    110 v1.1 enter dock
    150 controller.1 grant v2.1 1 ramp 650
    200 controller.1 grant v1.1 1 dock 300
    290 v1.1 exit dock
    301 controller.1 grant v1.1 1 dock 401
    350 v1.1 release 1 dock
    500 v2.1 release 1 ramp
    2000 v1.1 end exit code 0
    2000 v2.1 end exit code 0
    """
  report = """
    CONFLICT (seed 42): v1.1 and v2.1 held the same floor from 0.000150s to 0.000300s
      v1.1 held dock from 0.000100s until its grant expired at 0.000300s.
      v2.1 held ramp from 0.000150s until it released it at 0.000500s.
         3  2 v1.1 start
         4  3 v2.1 start
      >  5  100 controller.1 grant v1.1 1 dock 200
         6  110 v1.1 enter dock
      >  7  150 controller.1 grant v2.1 1 ramp 650
      >  8  200 controller.1 grant v1.1 1 dock 300
         9  290 v1.1 exit dock
        10  301 controller.1 grant v1.1 1 dock 401
        11  350 v1.1 release 1 dock
      > 12  500 v2.1 release 1 ramp
        13  2000 v1.1 end exit code 0
        14  2000 v2.1 end exit code 0

    CONFLICT (seed 42): v2.1 and v1.1 held the same floor from 0.000301s to 0.000350s
      v2.1 held ramp from 0.000150s until it released it at 0.000500s.
      v1.1 held dock from 0.000301s until it released it at 0.000350s.
         5  100 controller.1 grant v1.1 1 dock 200
         6  110 v1.1 enter dock
      >  7  150 controller.1 grant v2.1 1 ramp 650
         8  200 controller.1 grant v1.1 1 dock 300
         9  290 v1.1 exit dock
      > 10  301 controller.1 grant v1.1 1 dock 401
      > 11  350 v1.1 release 1 dock
      > 12  500 v2.1 release 1 ramp
        13  2000 v1.1 end exit code 0
        14  2000 v2.1 end exit code 0

    Checked 4 grants, 1 entry, 0 vehicle kills, 0 controller kills.
    Run with --seed 42 --vehicles 2
    UNSAFE: 2 conflicts, 0 trespasses, 0 doubts

    """
  expect_report(log_with(events), 1, report)
}
