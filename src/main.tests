// These tests run the real main on a simulated machine.
import server/scenarios { CommandResult, read_file, run_command, write_file }

fn with_soak(scene: fn()) { scenarios.run(main, autostart: false, scene) }

// A run in which v1.1 is killed in the dock, and v2.1 is granted the ramp beside it at `time`.
fn write_run(time: Int) {
  write_file("old/floor.txt", "dock 0 0 4 4\nramp 3 0 9 4\n")
  write_file(
    "old/run.log",
    """
      0 runner begin 42 --vehicles 2
      1 controller.1 start
      2 v1.1 start
      3 v2.1 start
      100 controller.1 grant v1.1 1 dock 500
      110 v1.1 enter dock
      120 v1.1 kill
      130 v1.1 end killed by signal 9
      {time} controller.1 grant v2.1 1 ramp 900
      600 v2.1 release 1 ramp
      700 v2.1 end exit code 0
      710 controller.1 end exit code 0
      720 runner finish

      """,
  )
}

test "a safe log gets a summary" with scenarios {
  with_soak(() => {
    write_run(500)
    expect run_command("check old") == CommandResult {
      stdout: """
        Checked 2 grants, 1 entry, 1 vehicle kill, 0 controller kills.
        Run with --seed 42 --vehicles 2
        SAFE: 0 conflicts, 0 trespasses, 0 doubts

        """,
    }
  })
}

test "a violation is reported with its seed and the lines around it" with scenarios {
  with_soak(() => {
    write_run(499)
    expect run_command("check old") == CommandResult {
      exit_code: 1,
      stdout: """
        CONFLICT (seed 42): v1.1 and v2.1 held the same floor from 0.000499s to 0.000500s
          v1.1 held dock from 0.000100s until its grant expired at 0.000500s. It was killed at 0.000120s.
          v2.1 held ramp from 0.000499s until it released it at 0.000600s.
             3  2 v1.1 start
             4  3 v2.1 start
          >  5  100 controller.1 grant v1.1 1 dock 500
             6  110 v1.1 enter dock
          >  7  120 v1.1 kill
             8  130 v1.1 end killed by signal 9
          >  9  499 controller.1 grant v2.1 1 ramp 900
          > 10  600 v2.1 release 1 ramp
            11  700 v2.1 end exit code 0
            12  710 controller.1 end exit code 0

        Checked 2 grants, 1 entry, 1 vehicle kill, 0 controller kills.
        Run with --seed 42 --vehicles 2
        UNSAFE: 1 conflict, 0 trespasses, 0 doubts

        """,
    }
  })
}

test "a damaged or empty log is inconclusive" with scenarios {
  with_soak(() => {
    write_run(500)
    log = read_file("old/run.log") else panic("it was just written")
    write_file(
      "old/run.log",
      each("", log.replace("grant v2.1", "gran v2.1"), log.replace("720 runner finish", "")),
    )
    result = run_command("check old")
    expect result.exit_code == 3 and result.stdout.contains("\nINCONCLUSIVE: 0 conflicts")
  })
}

test "a folder that can't be checked gets no verdict" with scenarios {
  with_soak(() => {
    expect run_command("check old")
      == CommandResult { exit_code: 2, stderr: "soak: \"old/floor.txt\": no such file or folder\n" }
    write_file("old/floor.txt", "")
    expect run_command("check old")
      == CommandResult { exit_code: 2, stderr: "soak: \"old/floor.txt\": it has no zones\n" }
  })
}
