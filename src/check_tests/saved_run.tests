// The tests in this folder run `soak check` on a simulated machine. These helpers set that up.
import server/scenarios { CommandResult, run_command }
import /src/main

// The two zones intersect.
pub const dock_and_ramp = "dock 0 0 4 4\nramp 3 0 9 4\n"

// Runs `soak check night` on a machine that has just these files.
pub fn check_files(files: [(Str, [u8])]) -> CommandResult {
  var result = CommandResult {}
  scenarios.run(main.main, autostart: false, files: files, () => {
    result = run_command("check night")
  })

  result
}

pub fn check(log: Str, floor: Str = dock_and_ramp) -> CommandResult {
  check_files([("night/floor.txt", floor), ("night/run.log", log)])
}

pub fn expect_report(log: Str, exit_code: Int, report: Str, floor: Str = dock_and_ramp) {
  expect check(log, floor) == CommandResult { exit_code, stdout: report }
}
