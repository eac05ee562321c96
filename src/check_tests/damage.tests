// These tests check logs that are cut short, or that the runner couldn't have written.
import server/scenarios { CommandResult }
import ./saved_run { check, dock_and_ramp, expect_report }

// If a cut takes the last byte of "dock2", what's left names another zone.
const two_docks = "{dock_and_ramp}dock2 20 0 24 4\n"

test "a last line that's cut short isn't taken for an entry into another zone" with scenarios {
  log = """
    0 runner begin 42 --vehicles 1
    1 controller.1 start
    2 v1.1 start
    100 controller.1 grant v1.1 1 dock2 600
    110 v1.1 enter dock
    """
  result = check(log, two_docks)
  expect result.exit_code == 3 and not result.stdout.contains("TRESPASS")
}

// What a report says was checked, and how many violations it found.
fn totals(result: CommandResult) -> List<Text> {
  [.., verdict] = result.stdout.lines() else panic("there's no report")
  checked = result.stdout.lines().first_where(line => line.starts_with("Checked "))
  [checked else panic("there's no summary"), verdict.cut_last(',').0]
}

// A grant, an entry, an exit and a release here each read as another if their last byte is lost.
const easily_misread = """
  0 runner begin 42 --vehicles 1
  1 controller.1 start
  2 v1.1 start
  100 controller.1 grant v1.1 1 dock2 600
  110 v1.1 enter dock2
  120 controller.1 grant v1.1 1 dock 600
  130 v1.1 enter dock
  140 v1.1 exit dock2
  150 v1.1 release 1 dock2
  160 v1.1 exit dock
  170 v1.1 end exit code 0
  180 controller.1 end signal 15
  190 runner finish
  """

test "a log that's cut at any byte says no more than its whole lines do" with scenarios {
  log = easily_misread[..each(0..easily_misread.size)]
  whole_lines = log[..(log.find_last('\n') else -1) + 1]
  result = check(log, two_docks)
  expect result.exit_code == 3 and totals(result) == totals(check(whole_lines, two_docks))
}

test "the runner's last line needs no ending" with scenarios {
  expect check(easily_misread, two_docks).exit_code == 0
}

test "an editor's line endings and byte-order mark aren't damage" with scenarios {
  edited = "\u{feff}" + easily_misread.replace("\n", "\r\n")
  expect check(edited, two_docks) == check(easily_misread, two_docks)
}

test "a restart whose kill line is lost is a doubt" with scenarios {
  expect_report(
    """
      0 runner begin 42 --vehicles 2
      1 controller.1 start
      2 v1.1 start
      3 v2.1 start
      100 controller.1 grant v1.1 1 dock 600
      110 v1.1 enter dock
      190 v1.1 exit dock
      200 v1.1 release 1 dock
      310 v1.1 end signal 9
      400 v1.2 start
      2000 v1.2 end exit code 0
      2000 v2.1 end exit code 0
      2010 controller.1 end signal 15
      2020 runner finish

      """,
    3,
    """
      DOUBT (seed 42): v1.2 started out of turn
           8  200 v1.1 release 1 dock
           9  310 v1.1 end signal 9
        > 10  400 v1.2 start
          11  2000 v1.2 end exit code 0
          12  2000 v2.1 end exit code 0

      Checked 1 grant, 1 entry, 0 vehicle kills, 0 controller kills.
      Run with --seed 42 --vehicles 2
      INCONCLUSIVE: 0 conflicts, 0 trespasses, 1 doubt

      """,
  )
}

test "two controllers at once are a doubt" with scenarios {
  expect_report(
    """
      0 runner begin 42 --vehicles 2
      1 controller.1 start
      2 v1.1 start
      3 v2.1 start
      100 controller.1 grant v1.1 1 dock 600
      110 v1.1 enter dock
      190 v1.1 exit dock
      200 v1.1 release 1 dock
      300 controller.1 kill
      400 controller.2 start
      410 controller.1 end signal 9
      2000 v1.1 end exit code 0
      2000 v2.1 end exit code 0
      2010 controller.2 end signal 15
      2020 runner finish

      """,
    3,
    """
      DOUBT (seed 42): controller.2 started out of turn
           8  200 v1.1 release 1 dock
           9  300 controller.1 kill
        > 10  400 controller.2 start
          11  410 controller.1 end signal 9
          12  2000 v1.1 end exit code 0

      Checked 1 grant, 1 entry, 0 vehicle kills, 1 controller kill.
      Run with --seed 42 --vehicles 2
      INCONCLUSIVE: 0 conflicts, 0 trespasses, 1 doubt

      """,
  )
}

test "a second kill is a doubt, and lengthens no stay" with scenarios {
  expect_report(
    """
      0 runner begin 42 --vehicles 2
      1 controller.1 start
      2 v1.1 start
      3 v2.1 start
      100 controller.1 grant v1.1 1 dock 600
      110 v1.1 enter dock
      200 v1.1 kill
      700 v1.1 kill
      710 v1.1 end signal 9
      2000 v2.1 end exit code 0
      2010 controller.1 end signal 15
      2020 runner finish

      """,
    3,
    """
      DOUBT (seed 42): v1.1 was killed or stopped twice
           6  110 v1.1 enter dock
           7  200 v1.1 kill
        >  8  700 v1.1 kill
           9  710 v1.1 end signal 9
          10  2000 v2.1 end exit code 0

      Checked 1 grant, 1 entry, 1 vehicle kill, 0 controller kills.
      Run with --seed 42 --vehicles 2
      INCONCLUSIVE: 0 conflicts, 0 trespasses, 1 doubt

      """,
  )
}

test "a late beginning and an early finish are a doubt each" with scenarios {
  expect_report(
    """
      2 runner begin 42 --vehicles 2
      1 controller.1 start
      2 v1.1 start
      3 v2.1 start
      100 controller.1 grant v1.1 1 dock 600
      110 v1.1 enter dock
      190 v1.1 exit dock
      200 v1.1 release 1 dock
      2000 v1.1 end exit code 0
      2000 v2.1 end exit code 0
      2010 controller.1 end signal 15
      2009 runner finish

      """,
    3,
    """
      DOUBT (seed 42): the run begins too late
        >  1  2 runner begin 42 --vehicles 2
           2  1 controller.1 start
           3  2 v1.1 start

      DOUBT (seed 42): the run finishes too early
          10  2000 v2.1 end exit code 0
          11  2010 controller.1 end signal 15
        > 12  2009 runner finish

      Checked 1 grant, 1 entry, 0 vehicle kills, 0 controller kills.
      Run with --seed 42 --vehicles 2
      INCONCLUSIVE: 0 conflicts, 0 trespasses, 2 doubts

      """,
  )
}

test "a stop isn't a kill: a pause may follow it, and a restart may not" with scenarios {
  expect_report(
    """
      0 runner begin 42 --vehicles 2
      1 controller.1 start
      2 v1.1 start
      3 v2.1 start
      100 controller.1 grant v1.1 1 dock 600
      110 v1.1 enter dock
      200 v1.1 stop
      210 v1.1 pause
      220 v1.1 end signal 15
      230 v1.2 start
      300 v2.1 kill
      310 v2.1 pause
      320 v2.1 end signal 9
      330 v2.2 start
      2000 v1.2 end exit code 0
      2000 v2.2 end exit code 0
      2010 controller.1 end signal 15
      2020 runner finish

      """,
    3,
    """
      DOUBT (seed 42): v1.2 started out of turn
           8  210 v1.1 pause
           9  220 v1.1 end signal 15
        > 10  230 v1.2 start
          11  300 v2.1 kill
          12  310 v2.1 pause

      DOUBT (seed 42): v2.1 was paused when it wasn't running
          10  230 v1.2 start
          11  300 v2.1 kill
        > 12  310 v2.1 pause
          13  320 v2.1 end signal 9
          14  330 v2.2 start

      Checked 1 grant, 1 entry, 1 vehicle kill, 0 controller kills, 2 vehicle pauses, 0 controller pauses.
      Run with --seed 42 --vehicles 2
      INCONCLUSIVE: 0 conflicts, 0 trespasses, 2 doubts

      """,
  )
}
