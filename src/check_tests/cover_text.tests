// These tests check saved logs that have text typed above or below them.
import server/scenarios
import ./saved_run { expect_report }

const sound_log = """
  0 runner begin 42 --vehicles 2
  0 controller.1 start
  0 v1.1 start
  0 v2.1 start
  100 controller.1 grant v1.1 1 dock 1100
  200 v1.1 enter dock
  300 v1.1 exit dock
  400 v1.1 release 1 dock
  2000 v1.1 end exit code 0
  2000 v2.1 end exit code 0
  2010 controller.1 end signal 15
  2020 runner finish

  """

fn expect_safe(log: Str, skipped: Str) {
  expect_report(log, 0, """
    Skipped {skipped} of cover text.
    Checked 1 grant, 1 entry, 0 vehicle kills, 0 controller kills.
    Run with --seed 42 --vehicles 2
    SAFE: 0 conflicts, 0 trespasses, 0 doubts

    """)
}

test "a line below the log is skipped, even if it's blank or has no ending" with scenarios {
  expect_safe(sound_log + each("Signed off", "Signed off\r\n", "\n"), "1 line")
}

test "the lines above and below are counted together" with scenarios {
  expect_safe("Controller build 4.2.1\n\n{sound_log}Signed off 2027-01-07\n", "3 lines")
  expect_safe("Build\n".repeat(700) + sound_log + "\n".repeat(500), "1,200 lines")
}

test "cover text may be in any language, begin with a number and use the log's words"
    with scenarios {
  top = "2027 winter soak, Zürich warehouse\n# It should begin and finish in one night.\n"
  bottom = "\n12 zones were closed, and the runner saw no trouble.\n   承認済み\n"
  expect_safe(top + sound_log + bottom, "5 lines")
}

test "a line's number in a report is its number in the file" with scenarios {
  var log = ""
  for change in 1..=90 { log.add("Change {change} is in this build.\n") }
  log.add(
    sound_log.replace(
      "400 v1.1 release 1 dock",
      "350 controller.1 grant v2.1 1 ramp 1350\n400 v1.1 release 1 dock\n500 v2.1 release 1 ramp",
    )
  )
  expect_report(log + "Not signed off\n", 1, """
    CONFLICT (seed 42): v1.1 and v2.1 held the same floor from 0.000350s to 0.000400s
      v1.1 held dock from 0.000100s until it released it at 0.000400s.
      v2.1 held ramp from 0.000350s until it released it at 0.000500s.
         93  0 v1.1 start
         94  0 v2.1 start
      >  95  100 controller.1 grant v1.1 1 dock 1100
         96  200 v1.1 enter dock
         97  300 v1.1 exit dock
      >  98  350 controller.1 grant v2.1 1 ramp 1350
      >  99  400 v1.1 release 1 dock
      > 100  500 v2.1 release 1 ramp
        101  2000 v1.1 end exit code 0
        102  2000 v2.1 end exit code 0

    Skipped 91 lines of cover text.
    Checked 2 grants, 1 entry, 0 vehicle kills, 0 controller kills.
    Run with --seed 42 --vehicles 2
    UNSAFE: 1 conflict, 0 trespasses, 0 doubts

    """)
}

test "text inside the log is a doubt, and its excerpt may show cover text" with scenarios {
  log = sound_log.replace("--vehicles 2\n", "--vehicles 2\nLooks fine from here on\n")
  expect_report("Controller build 4.2.1\n{log}", 3, """
    DOUBT (seed 42): a line can't be read
         1  Controller build 4.2.1
         2  0 runner begin 42 --vehicles 2
      >  3  Looks fine from here on
         4  0 controller.1 start
         5  0 v1.1 start

    Skipped 1 line of cover text.
    Checked 1 grant, 1 entry, 0 vehicle kills, 0 controller kills.
    Run with --seed 42 --vehicles 2
    INCONCLUSIVE: 0 conflicts, 0 trespasses, 1 doubt

    """)
}

test "a log with no finish has no cover text at its bottom" with scenarios {
  (cut_log, _) = sound_log.cut_text("2000 v1.1 end")
  expect_report("Controller build 4.2.1\n{cut_log}Signed off 2027-01-07\n", 3, """
    DOUBT (seed 42): a line can't be read
         8  300 v1.1 exit dock
         9  400 v1.1 release 1 dock
      > 10  Signed off 2027-01-07

    DOUBT (seed 42): the log stops before the run's end
         8  300 v1.1 exit dock
         9  400 v1.1 release 1 dock
      > 10  Signed off 2027-01-07

    Skipped 1 line of cover text.
    Checked 1 grant, 1 entry, 0 vehicle kills, 0 controller kills.
    Run with --seed 42 --vehicles 2
    INCONCLUSIVE: 0 conflicts, 0 trespasses, 2 doubts

    """)
}

test "a log with no begin and no finish has no cover text" with scenarios {
  expect_report("Controller build 4.2.1\nSigned off 2027-01-07\n", 3, """
    DOUBT (seed unknown): a line can't be read
      > 1  Controller build 4.2.1
        2  Signed off 2027-01-07

    DOUBT (seed unknown): a line can't be read
        1  Controller build 4.2.1
      > 2  Signed off 2027-01-07

    DOUBT (seed unknown): the log has no beginning

    DOUBT (seed unknown): the log stops before the run's end
        1  Controller build 4.2.1
      > 2  Signed off 2027-01-07

    DOUBT (seed unknown): no vehicle entered a zone, so nothing was tried

    Checked 0 grants, 0 entries, 0 vehicle kills, 0 controller kills.
    INCONCLUSIVE: 0 conflicts, 0 trespasses, 5 doubts

    """)
}

test "a grant below the log isn't cover text, and hides no conflict" with scenarios {
  expect_report("{sound_log}Signed off\n350 controller.1 grant v2.1 1 ramp 1350\n", 1, """
    CONFLICT (seed 42): v1.1 and v2.1 held the same floor from 0.000350s to 0.000400s
      v1.1 held dock from 0.000100s until it released it at 0.000400s.
      v2.1 held ramp from 0.000350s until its grant expired at 0.001350s.
         3  0 v1.1 start
         4  0 v2.1 start
      >  5  100 controller.1 grant v1.1 1 dock 1100
         6  200 v1.1 enter dock
         7  300 v1.1 exit dock
      >  8  400 v1.1 release 1 dock
         9  2000 v1.1 end exit code 0
        10  2000 v2.1 end exit code 0
        ...
        12  2020 runner finish
        13  Signed off
      > 14  350 controller.1 grant v2.1 1 ramp 1350

    DOUBT (seed 42): controller.1 has a line after its end
        12  2020 runner finish
        13  Signed off
      > 14  350 controller.1 grant v2.1 1 ramp 1350

    DOUBT (seed 42): the log goes on after the run's end
        12  2020 runner finish
        13  Signed off
      > 14  350 controller.1 grant v2.1 1 ramp 1350

    Skipped 1 line of cover text.
    Checked 2 grants, 1 entry, 0 vehicle kills, 0 controller kills.
    Run with --seed 42 --vehicles 2
    UNSAFE: 1 conflict, 0 trespasses, 2 doubts

    """)
}

test "a grant below the log isn't cover text, even if it has no line ending" with scenarios {
  expect_report("{sound_log}350 controller.1 grant v2.1 1 ramp 1350", 3, """
    DOUBT (seed 42): the last line may have been cut short
        11  2010 controller.1 end signal 15
        12  2020 runner finish
      > 13  350 controller.1 grant v2.1 1 ramp 1350

    DOUBT (seed 42): the log goes on after the run's end
        11  2010 controller.1 end signal 15
        12  2020 runner finish
      > 13  350 controller.1 grant v2.1 1 ramp 1350

    Checked 1 grant, 1 entry, 0 vehicle kills, 0 controller kills.
    Run with --seed 42 --vehicles 2
    INCONCLUSIVE: 0 conflicts, 0 trespasses, 2 doubts

    """)
}

test "a log line that's quoted, with something in front of it, is cover text" with scenarios {
  expect_safe("{sound_log}{each("> ", " ")}350 controller.1 grant v2.1 1 ramp 1350\n", "1 line")
}

test "the runner's lines among the cover text are doubts, and the rest is skipped" with scenarios {
  expect_report(
    """
      Controller build 4.2.1
      0 runner note early
      0 runner begin 42 --vehicles 2
      1 controller.1 start
      2 v1.1 start
      3 v2.1 start
      100 controller.1 grant v1.1 1 dock 600
      110 v1.1 enter dock
      190 v1.1 exit dock
      2000 v1.1 end exit code 0
      2000 v2.1 end exit code 0
      2010 controller.1 end signal 15
      2020 runner finish
      Signed off
      2027 runner note late
      > 350 v2.1 enter dock

      """,
    3,
    """
      DOUBT (seed 42): the log has lines before the run's beginning
           1  Controller build 4.2.1
           2  0 runner note early
        >  3  0 runner begin 42 --vehicles 2
           4  1 controller.1 start
           5  2 v1.1 start

      DOUBT (seed 42): the log goes on after the run's end
          13  2020 runner finish
          14  Signed off
        > 15  2027 runner note late
          16  > 350 v2.1 enter dock

      Skipped 3 lines of cover text.
      Checked 1 grant, 1 entry, 0 vehicle kills, 0 controller kills.
      Run with --seed 42 --vehicles 2
      INCONCLUSIVE: 0 conflicts, 0 trespasses, 2 doubts

      """,
  )
}
