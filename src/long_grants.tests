// These tests run whole soaks in which the controller's grants may last far longer than --lease.
import tasks
import server/scenarios { start_command }
import ./main
import ./outcome { expect_all_collected, log, troubles }

const too_long = "trouble granted a zone for more than 100 times --lease"

// It logs each expiry in nanoseconds.
fn nanosecond_controller() {
  for ticket in 1..=3 {
    now = Clock.monotonic_micros()
    Console.print("{now} grant v{ticket}.1 1 dock {(now + 5_000_000) * 1000}")
  }

  _ = tasks.sleep(1h)
}

fn child(name: Str) -> u8 {
  match name {
    "nanoseconds" => nanosecond_controller()
    else => return main.main()
  }

  0
}

fn with_soak(scene: fn()) {
  scenarios.run(
    main.main,
    autostart: false,
    files: [("floor", "dock 0 0 4 4")],
    other_programs: child,
    scene,
  )
}

test "an expiry in nanoseconds ends the run at once, and the report says why" with scenarios {
  with_soak(() => {
    runner = start_command(
      "run --out out --floor floor --vehicles 3 --seed 1 --duration 30s --controller nanoseconds"
    )
    expect runner.wait_for_exit(1s) == 1
    expect runner.stdout().contains("\nUNSAFE: 3 conflicts, 0 trespasses, ")
    expect runner.stdout()
      .contains("DOUBT (seed 1): controller.1 granted a zone for more than 100 ")
    expect troubles() == ["controller.1 {too_long}"]
    expect_all_collected(log())
  })
}
