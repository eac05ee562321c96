// These tests run `soak check` on logs that the runner couldn't have written.
import server/scenarios { CommandResult }
import ./saved_run { check, dock_and_ramp, expect_report }

// v1.1 is killed in the dock. v2.1 gets the ramp at 300, which is safe only if the dock was
// released.
fn killed_in_dock(ending: Str) -> Text {
  """
    0 runner begin 42 --vehicles 2
    1 controller.1 start
    2 v1.1 start
    3 v2.1 start
    100 controller.1 grant v1.1 1 dock 600
    110 v1.1 enter dock
    150 v1.1 kill
    {ending}
    300 controller.1 grant v2.1 1 ramp 800
    400 v2.1 release 1 ramp
    2000 v2.1 end exit code 0
    2010 controller.1 end signal 15
    2020 runner finish

    """
}

test "a release after the process's end is a doubt, and hides no conflict" with scenarios {
  expect check(killed_in_dock("160 v1.1 end signal 9\n200 v1.1 release 1 dock")) == CommandResult {
    exit_code: 1,
    stdout: """
      CONFLICT (seed 42): v1.1 and v2.1 held the same floor from 0.000300s to 0.000400s
        v1.1 held dock from 0.000100s until its grant expired at 0.000600s. It was killed at 0.000150s.
        v2.1 held ramp from 0.000300s until it released it at 0.000400s.
           3  2 v1.1 start
           4  3 v2.1 start
        >  5  100 controller.1 grant v1.1 1 dock 600
           6  110 v1.1 enter dock
        >  7  150 v1.1 kill
           8  160 v1.1 end signal 9
           9  200 v1.1 release 1 dock
        > 10  300 controller.1 grant v2.1 1 ramp 800
        > 11  400 v2.1 release 1 ramp
          12  2000 v2.1 end exit code 0
          13  2010 controller.1 end signal 15

      DOUBT (seed 42): v1.1 has a line after its end
           7  150 v1.1 kill
           8  160 v1.1 end signal 9
        >  9  200 v1.1 release 1 dock
          10  300 controller.1 grant v2.1 1 ramp 800
          11  400 v2.1 release 1 ramp

      Checked 2 grants, 1 entry, 1 vehicle kill, 0 controller kills.
      Run with --seed 42 --vehicles 2
      UNSAFE: 1 conflict, 0 trespasses, 1 doubt

      """,
  }
}

test "a second start doesn't bring a process back" with scenarios {
  ending = "160 v1.1 end signal 9\n170 v1.1 start\n200 v1.1 release 1 dock\n210 v1.1 end signal 9"
  expect check(killed_in_dock(ending)).stdout
    .ends_with("UNSAFE: 1 conflict, 0 trespasses, 3 doubts\n")
}

test "that release is a doubt too if only its time is after the end" with scenarios {
  result = check(killed_in_dock("200 v1.1 release 1 dock\n160 v1.1 end signal 9"))
  expect result.exit_code == 3
  expect result.stdout.starts_with("DOUBT (seed 42): v1.1 has a line that's timed after its end\n")
}

// The runner logs a kill before it sends the signal, so the process may get a last word in.
test "a release between the kill and the end counts" with scenarios {
  time = each(150, 155, 160)
  expect check(killed_in_dock("{time} v1.1 release 1 dock\n160 v1.1 end signal 9")).exit_code == 0
}

// If a cut takes the last byte of "dock2", what's left names another zone.
const two_docks = "{dock_and_ramp}dock2 20 0 24 4\n"

test "a last line that's cut short isn't taken for an entry into another zone" with scenarios {
  log = """
    0 runner begin 42 --vehicles 1
    1 controller.1 start
    2 v1.1 start
    100 controller.1 grant v1.1 1 dock2 600
    110 v1.1 enter dock
    """
  result = check(log, two_docks)
  expect result.exit_code == 3 and not result.stdout.contains("TRESPASS")
}

// What a report says was checked, and how many violations it found.
fn totals(result: CommandResult) -> List<Text> {
  [.., verdict] = result.stdout.lines() else panic("there's no report")
  checked = result.stdout.lines().first_where(line => line.starts_with("Checked "))
  [checked else panic("there's no summary"), verdict.cut_last(',').0]
}

// A grant, an entry, an exit and a release here each read as another if their last byte is lost.
const easily_misread = """
  0 runner begin 42 --vehicles 1
  1 controller.1 start
  2 v1.1 start
  100 controller.1 grant v1.1 1 dock2 600
  110 v1.1 enter dock2
  120 controller.1 grant v1.1 1 dock 600
  130 v1.1 enter dock
  140 v1.1 exit dock2
  150 v1.1 release 1 dock2
  160 v1.1 exit dock
  170 v1.1 end exit code 0
  180 controller.1 end signal 15
  190 runner finish
  """

test "a log that's cut at any byte says no more than its whole lines do" with scenarios {
  log = easily_misread[..each(0..easily_misread.size)]
  whole_lines = log[..(log.find_last('\n') else -1) + 1]
  result = check(log, two_docks)
  expect result.exit_code == 3 and totals(result) == totals(check(whole_lines, two_docks))
}

test "the runner's last line needs no ending" with scenarios {
  expect check(easily_misread, two_docks).exit_code == 0
}

test "an editor's line endings and byte-order mark aren't damage" with scenarios {
  edited = "\u{feff}" + easily_misread.replace("\n", "\r\n")
  expect check(edited, two_docks) == check(easily_misread, two_docks)
}

test "a restart whose kill line is lost is a doubt" with scenarios {
  expect_report(
    """
      0 runner begin 42 --vehicles 2
      1 controller.1 start
      2 v1.1 start
      3 v2.1 start
      100 controller.1 grant v1.1 1 dock 600
      110 v1.1 enter dock
      190 v1.1 exit dock
      200 v1.1 release 1 dock
      310 v1.1 end signal 9
      400 v1.2 start
      2000 v1.2 end exit code 0
      2000 v2.1 end exit code 0
      2010 controller.1 end signal 15
      2020 runner finish

      """,
    3,
    """
      DOUBT (seed 42): v1.2 started out of turn
           8  200 v1.1 release 1 dock
           9  310 v1.1 end signal 9
        > 10  400 v1.2 start
          11  2000 v1.2 end exit code 0
          12  2000 v2.1 end exit code 0

      Checked 1 grant, 1 entry, 0 vehicle kills, 0 controller kills.
      Run with --seed 42 --vehicles 2
      INCONCLUSIVE: 0 conflicts, 0 trespasses, 1 doubt

      """,
  )
}

test "two controllers at once are a doubt" with scenarios {
  expect_report(
    """
      0 runner begin 42 --vehicles 2
      1 controller.1 start
      2 v1.1 start
      3 v2.1 start
      100 controller.1 grant v1.1 1 dock 600
      110 v1.1 enter dock
      190 v1.1 exit dock
      200 v1.1 release 1 dock
      300 controller.1 kill
      400 controller.2 start
      410 controller.1 end signal 9
      2000 v1.1 end exit code 0
      2000 v2.1 end exit code 0
      2010 controller.2 end signal 15
      2020 runner finish

      """,
    3,
    """
      DOUBT (seed 42): controller.2 started out of turn
           8  200 v1.1 release 1 dock
           9  300 controller.1 kill
        > 10  400 controller.2 start
          11  410 controller.1 end signal 9
          12  2000 v1.1 end exit code 0

      Checked 1 grant, 1 entry, 0 vehicle kills, 1 controller kill.
      Run with --seed 42 --vehicles 2
      INCONCLUSIVE: 0 conflicts, 0 trespasses, 1 doubt

      """,
  )
}

test "a second kill is a doubt, and lengthens no stay" with scenarios {
  expect_report(
    """
      0 runner begin 42 --vehicles 2
      1 controller.1 start
      2 v1.1 start
      3 v2.1 start
      100 controller.1 grant v1.1 1 dock 600
      110 v1.1 enter dock
      200 v1.1 kill
      700 v1.1 kill
      710 v1.1 end signal 9
      2000 v2.1 end exit code 0
      2010 controller.1 end signal 15
      2020 runner finish

      """,
    3,
    """
      DOUBT (seed 42): v1.1 was killed or stopped twice
           6  110 v1.1 enter dock
           7  200 v1.1 kill
        >  8  700 v1.1 kill
           9  710 v1.1 end signal 9
          10  2000 v2.1 end exit code 0

      Checked 1 grant, 1 entry, 1 vehicle kill, 0 controller kills.
      Run with --seed 42 --vehicles 2
      INCONCLUSIVE: 0 conflicts, 0 trespasses, 1 doubt

      """,
  )
}

test "a late beginning and an early finish are a doubt each" with scenarios {
  expect_report(
    """
      2 runner begin 42 --vehicles 2
      1 controller.1 start
      2 v1.1 start
      3 v2.1 start
      100 controller.1 grant v1.1 1 dock 600
      110 v1.1 enter dock
      190 v1.1 exit dock
      200 v1.1 release 1 dock
      2000 v1.1 end exit code 0
      2000 v2.1 end exit code 0
      2010 controller.1 end signal 15
      2009 runner finish

      """,
    3,
    """
      DOUBT (seed 42): the run begins too late
        >  1  2 runner begin 42 --vehicles 2
           2  1 controller.1 start
           3  2 v1.1 start

      DOUBT (seed 42): the run finishes too early
          10  2000 v2.1 end exit code 0
          11  2010 controller.1 end signal 15
        > 12  2009 runner finish

      Checked 1 grant, 1 entry, 0 vehicle kills, 0 controller kills.
      Run with --seed 42 --vehicles 2
      INCONCLUSIVE: 0 conflicts, 0 trespasses, 2 doubts

      """,
  )
}
