// These tests run whole soaks in which a child ends by itself while the runner isn't looking.
import exec { Script }
import tasks
import server/scenarios { run_command, start_command, wait }
import ./main
import ./outcome { expect_all_collected, log, troubles }

const theirs = "--controller boss --vehicle cart"

fn sleeper() -> u8 {
  _ = tasks.sleep(1h)
  0
}

// The children only sleep, unless a test gives one a script.
fn with_soak(scene: fn()) {
  scenarios.run(main.main, autostart: false, other_programs: _ => sleeper(), scene)
}

// Starting a child takes 2 ms here.
test "a crash is noticed though starting the vehicles takes the whole run" with scenarios {
  with_soak(() => {
    Exec.register("cart", Script { code: 1 }, ["v2.1"])
    _ = run_command("run --out out --seed 1 --vehicles 20 --duration 10ms {theirs}")
    expect troubles() == ["v2.1 trouble ended by itself (exit code 1)"]
    expect_all_collected(log())
  })
}

test "so is one while the runner is suspended across the run's end" with scenarios {
  with_soak(() => {
    Exec.register("cart", Script { steps: [:sleep(2s), :stderr("panic\n")], code: 1 }, ["v2.1"])
    runner = start_command("run --out out --seed 1 --duration 3s --kill-every 100h {theirs}")
    wait(1s)
    runner.signal(:stop)
    wait(3s)
    runner.signal(:cont)
    expect runner.wait_for_exit(1s) == 3
    expect troubles() == ["v2.1 trouble ended by itself (exit code 1)"]
    expect_all_collected(log())
  })
}
