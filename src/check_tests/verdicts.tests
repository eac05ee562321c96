// These tests show each answer that `soak check` can give: the three verdicts, and none at all.
import server/scenarios { CommandResult }
import ./saved_run { check, check_files, dock_and_ramp, expect_report }

// A run in which v1.1 is killed in the dock, and v2.1 is granted the ramp beside it at `time`.
fn ramp_granted_at(time: Int) -> Text {
  """
    0 runner begin 42 --vehicles 2
    1 controller.1 start
    2 v1.1 start
    3 v2.1 start
    100 controller.1 grant v1.1 1 dock 500
    110 v1.1 enter dock
    120 v1.1 kill
    130 v1.1 end killed by signal 9
    {time} controller.1 grant v2.1 1 ramp 900
    600 v2.1 release 1 ramp
    700 v2.1 end exit code 0
    710 controller.1 end exit code 0
    720 runner finish

    """
}

test "a safe log gets a summary" with scenarios {
  expect_report(ramp_granted_at(500), 0, """
    Checked 2 grants, 1 entry, 1 vehicle kill, 0 controller kills.
    Run with --seed 42 --vehicles 2
    SAFE: 0 conflicts, 0 trespasses, 0 doubts

    """)
}

test "a violation is reported with its seed and the lines around it" with scenarios {
  expect_report(ramp_granted_at(499), 1, """
    CONFLICT (seed 42): v1.1 and v2.1 held the same floor from 0.000499s to 0.000500s
      v1.1 held dock from 0.000100s until its grant expired at 0.000500s. It was killed at 0.000120s.
      v2.1 held ramp from 0.000499s until it released it at 0.000600s.
         3  2 v1.1 start
         4  3 v2.1 start
      >  5  100 controller.1 grant v1.1 1 dock 500
         6  110 v1.1 enter dock
      >  7  120 v1.1 kill
         8  130 v1.1 end killed by signal 9
      >  9  499 controller.1 grant v2.1 1 ramp 900
      > 10  600 v2.1 release 1 ramp
        11  700 v2.1 end exit code 0
        12  710 controller.1 end exit code 0

    Checked 2 grants, 1 entry, 1 vehicle kill, 0 controller kills.
    Run with --seed 42 --vehicles 2
    UNSAFE: 1 conflict, 0 trespasses, 0 doubts

    """)
}

test "a damaged or empty log is inconclusive" with scenarios {
  log = ramp_granted_at(500)
  result =
    check(each("", log.replace("grant v2.1", "gran v2.1"), log.replace("720 runner finish", "")))
  expect result.exit_code == 3 and result.stdout.contains("\nINCONCLUSIVE: 0 conflicts")
}

test "a folder that's missing gets no verdict" with scenarios {
  expect check_files([])
    == CommandResult { exit_code: 2, stderr: "soak: \"night/floor.txt\": no such file or folder\n" }
}

test "a floor with no zones gets no verdict" with scenarios {
  expect check(ramp_granted_at(500), floor: "")
    == CommandResult { exit_code: 2, stderr: "soak: \"night/floor.txt\": it has no zones\n" }
}

test "zones that only touch, and holds that only touch in time, are safe" with scenarios {
  expect_report(
    """
      0 runner begin 42 --vehicles 2
      1 controller.1 start
      2 v1.1 start
      3 v2.1 start
      100 controller.1 grant v1.1 1 dock 600
      100 controller.1 grant v2.1 1 yard 600
      110 v1.1 enter dock
      200 v1.1 exit dock
      200 controller.1 grant v2.1 2 dock 700
      200 v2.1 enter dock
      200 v1.1 release 1 dock
      700 v2.1 exit dock
      2000 v1.1 end exit code 0
      2000 v2.1 end exit code 0
      2010 controller.1 end signal 15
      2020 runner finish

      """,
    0,
    """
      Checked 3 grants, 2 entries, 0 vehicle kills, 0 controller kills.
      Run with --seed 42 --vehicles 2
      SAFE: 0 conflicts, 0 trespasses, 0 doubts

      """,
    floor: "dock 0 0 4 4\nyard 4 0 9 4  # It only touches the dock.\n",
  )
}

test "a floor that names a zone twice gets no verdict" with scenarios {
  expect check(ramp_granted_at(500), floor: "{dock_and_ramp}dock 20 0 24 4\n") == CommandResult {
    exit_code: 2,
    stderr: "soak: \"night/floor.txt\": line 3: another zone has that name\n",
  }
}
