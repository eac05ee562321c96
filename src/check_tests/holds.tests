// These tests check what ends the hold of a process that's killed or stopped.
import server/scenarios
import ./saved_run { check, expect_report }

// v1.1 is killed in the dock. v2.1 gets the ramp at 300, which is safe only if the dock was
// released.
fn killed_in_dock(ending: Str) -> Text {
  """
    0 runner begin 42 --vehicles 2
    1 controller.1 start
    2 v1.1 start
    3 v2.1 start
    100 controller.1 grant v1.1 1 dock 600
    110 v1.1 enter dock
    150 v1.1 kill
    {ending}
    300 controller.1 grant v2.1 1 ramp 800
    400 v2.1 release 1 ramp
    2000 v2.1 end exit code 0
    2010 controller.1 end signal 15
    2020 runner finish

    """
}

test "a release after the process's end is a doubt, and hides no conflict" with scenarios {
  expect_report(killed_in_dock("160 v1.1 end signal 9\n200 v1.1 release 1 dock"), 1, """
    CONFLICT (seed 42): v1.1 and v2.1 held the same floor from 0.000300s to 0.000400s
      v1.1 held dock from 0.000100s until its grant expired at 0.000600s. It was killed at 0.000150s.
      v2.1 held ramp from 0.000300s until it released it at 0.000400s.
         3  2 v1.1 start
         4  3 v2.1 start
      >  5  100 controller.1 grant v1.1 1 dock 600
         6  110 v1.1 enter dock
      >  7  150 v1.1 kill
         8  160 v1.1 end signal 9
         9  200 v1.1 release 1 dock
      > 10  300 controller.1 grant v2.1 1 ramp 800
      > 11  400 v2.1 release 1 ramp
        12  2000 v2.1 end exit code 0
        13  2010 controller.1 end signal 15

    DOUBT (seed 42): v1.1 has a line after its end
         7  150 v1.1 kill
         8  160 v1.1 end signal 9
      >  9  200 v1.1 release 1 dock
        10  300 controller.1 grant v2.1 1 ramp 800
        11  400 v2.1 release 1 ramp

    Checked 2 grants, 1 entry, 1 vehicle kill, 0 controller kills.
    Run with --seed 42 --vehicles 2
    UNSAFE: 1 conflict, 0 trespasses, 1 doubt

    """)
}

test "a second start doesn't bring a process back" with scenarios {
  ending = "160 v1.1 end signal 9\n170 v1.1 start\n200 v1.1 release 1 dock\n210 v1.1 end signal 9"
  expect check(killed_in_dock(ending)).stdout
    .ends_with("UNSAFE: 1 conflict, 0 trespasses, 3 doubts\n")
}

test "a release that's above its process's end, but timed after it, is a doubt" with scenarios {
  result = check(killed_in_dock("200 v1.1 release 1 dock\n160 v1.1 end signal 9"))
  expect result.exit_code == 3
  expect result.stdout.starts_with("DOUBT (seed 42): v1.1 has a line that's timed after its end\n")
}

// The runner logs a kill before it sends the signal, so the process may get a last word in.
test "a release between the kill and the end counts" with scenarios {
  time = each(150, 155, 160)
  expect check(killed_in_dock("{time} v1.1 release 1 dock\n160 v1.1 end signal 9")).exit_code == 0
}

test "a stop frees nothing, and isn't counted or described as a kill" with scenarios {
  expect_report(
    """
      0 runner begin 42 --vehicles 2
      1 controller.1 start
      2 v1.1 start
      3 v2.1 start
      100 controller.1 grant v1.1 1 dock 600
      110 v1.1 enter dock
      200 v1.1 stop
      201 v2.1 stop
      210 v1.1 end signal 15
      300 controller.1 grant v2.1 1 ramp 800
      400 v2.1 release 1 ramp
      2000 v2.1 end exit code 0
      2005 controller.1 stop
      2010 controller.1 end signal 15
      2020 runner finish

      """,
    1,
    """
      CONFLICT (seed 42): v1.1 and v2.1 held the same floor from 0.000300s to 0.000400s
        v1.1 held dock from 0.000100s until its grant expired at 0.000600s.
        v2.1 held ramp from 0.000300s until it released it at 0.000400s.
           3  2 v1.1 start
           4  3 v2.1 start
        >  5  100 controller.1 grant v1.1 1 dock 600
           6  110 v1.1 enter dock
           7  200 v1.1 stop
           8  201 v2.1 stop
           9  210 v1.1 end signal 15
        > 10  300 controller.1 grant v2.1 1 ramp 800
        > 11  400 v2.1 release 1 ramp
          12  2000 v2.1 end exit code 0
          13  2005 controller.1 stop

      Checked 2 grants, 1 entry, 0 vehicle kills, 0 controller kills.
      Run with --seed 42 --vehicles 2
      UNSAFE: 1 conflict, 0 trespasses, 0 doubts

      """,
  )
}

test "a stop after a killed process's end is two doubts, and the hold still shows the kill"
    with scenarios {
  expect_report(
    """
      0 runner begin 42 --vehicles 2
      1 controller.1 start
      2 v1.1 start
      3 v2.1 start
      100 controller.1 grant v1.1 1 dock 600
      110 v1.1 enter dock
      150 v1.1 kill
      160 v1.1 end signal 9
      200 v1.1 release 1 dock
      210 v1.1 stop
      300 controller.1 grant v2.1 1 ramp 800
      2000 v2.1 end exit code 0
      2010 controller.1 end signal 15
      2020 runner finish

      """,
    1,
    """
      CONFLICT (seed 42): v1.1 and v2.1 held the same floor from 0.000300s to 0.000600s
        v1.1 held dock from 0.000100s until its grant expired at 0.000600s. It was killed at 0.000150s.
        v2.1 held ramp from 0.000300s until its grant expired at 0.000800s.
           3  2 v1.1 start
           4  3 v2.1 start
        >  5  100 controller.1 grant v1.1 1 dock 600
           6  110 v1.1 enter dock
        >  7  150 v1.1 kill
           8  160 v1.1 end signal 9
           9  200 v1.1 release 1 dock
          10  210 v1.1 stop
        > 11  300 controller.1 grant v2.1 1 ramp 800
          12  2000 v2.1 end exit code 0
          13  2010 controller.1 end signal 15

      DOUBT (seed 42): v1.1 has a line after its end
           7  150 v1.1 kill
           8  160 v1.1 end signal 9
        >  9  200 v1.1 release 1 dock
          10  210 v1.1 stop
          11  300 controller.1 grant v2.1 1 ramp 800

      DOUBT (seed 42): v1.1 has a line after its end
           8  160 v1.1 end signal 9
           9  200 v1.1 release 1 dock
        > 10  210 v1.1 stop
          11  300 controller.1 grant v2.1 1 ramp 800
          12  2000 v2.1 end exit code 0

      DOUBT (seed 42): v1.1 was killed or stopped twice
           8  160 v1.1 end signal 9
           9  200 v1.1 release 1 dock
        > 10  210 v1.1 stop
          11  300 controller.1 grant v2.1 1 ramp 800
          12  2000 v2.1 end exit code 0

      Checked 2 grants, 1 entry, 1 vehicle kill, 0 controller kills.
      Run with --seed 42 --vehicles 2
      UNSAFE: 1 conflict, 0 trespasses, 3 doubts

      """,
  )
}

test "of several kill lines, a hold shows only the last, and only if it's before the expiry"
    with scenarios {
  (time, shown) =
    each((140, " It was killed at 0.000140s."), (599, " It was killed at 0.000599s."), (600, ""))
  report = check(killed_in_dock("{time} v1.1 kill\n700 v1.1 end signal 9")).stdout
  expect report.contains(" until its grant expired at 0.000600s.{shown}\n")
  expect report.contains(", 1 vehicle kill, ")
}
