// These tests run whole soaks in which a child ends by itself while the runner isn't looking.
import exec { Script }
import tasks
import server/scenarios { run_command, start_command, wait }
import ./machine { with_soak }
import ./outcome { expect_all_collected, log, troubles }

const theirs = "--controller boss --vehicle cart"

// The children only sleep, unless a test gives one a script.
fn sleeper(_name: Str) -> u8 {
  _ = tasks.sleep(1h)
  0
}

// Starting a child takes 2 ms here.
test "a crash is noticed though starting the vehicles takes the whole run" with scenarios {
  with_soak(child: sleeper, () => {
    Exec.register("cart", Script { code: 1 }, ["v2.1"])
    _ = run_command("run --out out --seed 1 --vehicles 20 --duration 10ms {theirs}")
    expect troubles() == ["v2.1 trouble ended by itself (exit code 1)"]
    expect_all_collected(log())
  })
}

test "a crash is noticed though the runner is suspended across the run's end" with scenarios {
  with_soak(child: sleeper, () => {
    Exec.register("cart", Script { steps: [:sleep(2s), :stderr("panic\n")], code: 1 }, ["v2.1"])
    runner = start_command("run --out out --seed 1 --duration 3s --kill-every 100h {theirs}")
    wait(1s)
    runner.signal(:stop)
    wait(3s)
    runner.signal(:cont)
    expect runner.wait_for_exit(1s) == 3
    expect troubles() == ["v2.1 trouble ended by itself (exit code 1)"]
    expect_all_collected(log())
  })
}

const tick = 10ms

type Ticks = Int where 0 <= it <= 30
type Seed = Int where 0 <= it <= 99

table Victim | process: Str   | program: Str | argument: Str {
  controller | "controller.1" | "boss"       | "--state"
  first      | "v1.1"         | "cart"       | "v1.1"
  last       | "v6.1"         | "cart"       | "v6.1"
  restarted  | "v2.2"         | "cart"       | "v2.2"
}

// The schedule is too busy for the runner to keep up with, and the runner is suspended once too.
// The victim only gets to its last words if the runner hasn't killed or stopped it by then.
test "a run has trouble exactly when a child ended by itself, however far behind the runner is" (
  seed: Seed,
  victim: Victim,
  code: u8,
  lifetime: Ticks,
  suspended_at: Ticks,
  suspended_for: Ticks,
) with scenarios {
  with_soak(child: sleeper, () => {
    script = Script { steps: [:sleep(tick * lifetime), :stderr("last words\n")], code }
    Exec.register_once(victim.program, script, [victim.argument])
    runner = start_command(
      "run --out out --seed {seed} --vehicles 6 --duration 100ms {theirs}"
        + " --kill-every 20ms --max-downtime 5ms --pause-every 20ms --max-pause 10ms"
    )

    wait(tick * suspended_at)
    if runner.exit_code() is none {
      runner.signal(:stop)
      wait(tick * suspended_for)
      runner.signal(:cont)
    }

    expect runner.wait_for_exit(10s) == 3
    if log().contains(" note last words\n") {
      expect troubles() == ["{victim.process} trouble ended by itself (exit code {code})"]
    } else {
      expect troubles().is_empty()
    }

    // The only other doubt is that no vehicle entered a zone.
    expect runner.stdout().count("DOUBT") == troubles().size + 1
    expect log().count(" stop\n") == Exec.signals.count(kind => kind == :term)
    expect_all_collected(log())
  })
}
