// These tests run whole soaks in which the vehicles may stop entering zones.
import io
import tasks
import records/floor as floors
import server/scenarios { run_command }
import simulator/controller
import ./main
import ./outcome { expect_all_collected, log, troubles, verdict }

const floor = "z1 0 0 4 4\nz2 10 0 14 4\nz3 20 0 24 4"

// This is the built-in controller until it's restarted, and then it only sleeps.
fn sleeper() {
  if io.exists("out/controller.state") {
    _ = tasks.sleep(1h)
    return
  }

  controller.serve(floors.parse(floor), controller.Settings {
    socket: "out/controller.sock",
    state: "out/controller.state",
    lease: 5s,
    fault: none,
  })
}

fn child(name: Str) -> u8 {
  match name {
    "sleeper" => sleeper() catch e { panic("the controller failed: {e}") }
    else => return main.main()
  }

  0
}

fn with_soak(scene: fn()) {
  scenarios.run(
    main.main,
    autostart: false,
    files: [("floor", floor)],
    other_programs: child,
    scene,
  )
}

test "a controller that hangs after a restart isn't called safe" with scenarios {
  with_soak(() => {
    result = run_command(
      "run --out out --floor floor --vehicles 3 --seed 5 --duration 180s --controller sleeper"
    )
    expect log().contains(" enter ") and log().contains(" controller.2 start\n")
    expect verdict(result) == "INCONCLUSIVE: 0 conflicts, 0 trespasses, 1 doubt"
    expect result.exit_code == 3
    expect troubles() == ["runner trouble saw no vehicle enter a zone for 60s"]
    expect_all_collected(log())
  })
}
