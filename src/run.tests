// These tests run whole soaks on a simulated machine, with the built-in programs as children.
import server/scenarios { CommandResult, read_file, run_command }
import ./main

const floor = "dock 0 0 4 4\nramp 3 0 9 4\nyard 8 0 12 9\ngate 20 0 24 4"

const small =
  "--floor floor --vehicles 4 --duration 20s --lease 2s --max-downtime 500ms --controller-share 25"

fn with_soak(scene: fn()) {
  scenarios.run(
    main.main,
    autostart: false,
    files: [("floor", floor)],
    other_programs: _ => main.main(),
    scene,
  )
}

fn log() -> Text { read_file("out/run.log") else panic("there's no log") }

fn verdict(result: CommandResult) -> Str { result.stdout.lines().last() else "" }

test "the built-in controller stays safe, and a later check says the same" with scenarios {
  with_soak(() => {
    result = run_command("run --out out --seed 1 {small}")
    expect result.exit_code == 0 and verdict(result) == "SAFE: 0 conflicts, 0 trespasses, 0 doubts"
    expect log().contains(" controller.1 kill\n") and log().contains(" controller.2 grant ")
    expect log().contains(" v1.1 kill\n") and log().contains(" v1.2 enter ")
    expect run_command("check out") == CommandResult { stdout: result.stdout }
  })
}
