// These tests run whole soaks on a simulated machine, with the built-in programs as children.
import exec { Script }
import unix
import server/scenarios {
  CommandResult, read_file, run_command, set_disk_fault, start_command, wait,
}
import ./machine { with_soak }
import ./outcome { expect_all_collected, log, verdict }

const small =
  "--floor floor --vehicles 4 --duration 20s --lease 2s --max-downtime 500ms --controller-share 25"

test "the built-in controller stays safe, and a later check says the same" with scenarios {
  with_soak(() => {
    result = run_command("run --out out --seed 1 {small}")
    expect result.exit_code == 0 and verdict(result) == "SAFE: 0 conflicts, 0 trespasses, 0 doubts"
    expect log().contains(" controller.1 kill\n") and log().contains(" controller.2 grant ")
    expect log().contains(" v1.1 kill\n") and log().contains(" v1.2 enter ")
    expect run_command("check out") == CommandResult { stdout: result.stdout }
  })
}

test "each planted fault is caught" with scenarios {
  (fault, heading, clue) = each(
    ("forgetful", "CONFLICT", "The controller restarted between the two grants"),
    ("hasty", "CONFLICT", "It was killed at"),
    ("shortsighted", "CONFLICT", "held ramp"),
    ("reckless", "TRESPASS", "without a grant"),
  )
  with_soak(() => {
    result = run_command("run --out out --seed 1 {small} --fault {fault}")
    expect result.exit_code == 1 and verdict(result).starts_with("UNSAFE")
    expect result.stdout.starts_with("{heading} (seed 1): ") and result.stdout.contains(clue)
  })
}

test "a signal ends the run in good order, and what was logged is checked" with scenarios {
  (signal, name) = each((unix.SignalKind.int, "SIGINT"), (:term, "SIGTERM"), (:hup, "SIGHUP"))
  with_soak(() => {
    runner = start_command("run --out out --seed 1 {small}")
    wait(3s)
    runner.signal(signal)
    expect runner.wait_for_exit(1s) == 3
    expect runner.stdout().starts_with("DOUBT (seed 1): runner was stopped early by {name}\n")
    expect runner.stdout().ends_with("INCONCLUSIVE: 0 conflicts, 0 trespasses, 1 doubt\n")
    expect_all_collected(log())
  })
}

test "each SIGTERM is logged as it's sent, and the controller's comes last" with scenarios {
  with_soak(() => {
    Exec.register("stubborn", Script { steps: [:sleep(1h)], ignores_signals: true })
    _ = run_command(
      "run --out out --vehicles 2 --duration 1s --kill-every 1h --seed 1 --vehicle stubborn"
    )
    times = log().lines().map(line => line.cut(' ').0.to_int() else panic("not a time"))
    var stops = List<Text>()
    for index, line in log().lines() {
      [_, process, "stop"] = line.words().list() else continue
      stops.push("{process} at {(times[index] - times[0]) / 1_000_000}s")
    }

    expect stops == ["v1.1 at 1s", "v2.1 at 1s", "controller.1 at 6s"]
  })
}

test "a child that ignores SIGTERM is killed, and its last words are kept" with scenarios {
  with_soak(() => {
    Exec.register("stubborn", Script {
      steps: [:sleep(3s), :stderr("still here"), :sleep(1h)],
      ignores_signals: true,
    })

    _ = run_command(
      "run --out out --vehicles 1 --duration 1s --kill-every 1h --seed 1 --vehicle stubborn"
    )
    expect log().contains(" v1.1 note still here\n") and log().contains(" v1.1 end signal 9\n")
    expect_all_collected(log())
  })
}

test "a child that misbehaves ends the run at once, and makes it inconclusive" with scenarios {
  (script, doubt) = each(
    (Script { steps: [:sleep(50ms)], code: 7 }, "ended by itself (exit code 7)"),
    (Script { steps: [:sleep(50ms)] }, "ended by itself (exit code 0)"),
    (Script { runnable: false }, "couldn't be started (it isn't a program)"),
    (Script { steps: [:stdout("hi\n"), :sleep(1h)] }, "wrote a line that isn't an event: hi"),
  )
  with_soak(() => {
    Exec.register("theirs", script)
    runner = start_command("run --out out --seed 1 {small} --controller theirs")
    expect runner.wait_for_exit(1s) == 3
    expect runner.stdout().starts_with("DOUBT (seed 1): controller.1 {doubt}\n")
    expect_all_collected(log())
  })
}

test "a full disk ends the run, and its log never passes" with scenarios {
  with_soak(() => {
    runner = start_command("run --out out --seed 1 {small}")
    wait(3s)
    set_disk_fault(:full)
    expect runner.wait_for_exit(2s) == 2
    expect runner.stdout() == "" and runner.stderr().contains("out/run.log")
    set_disk_fault(:ok)
    expect run_command("check out").exit_code == 3
  })
}

// Starting a child takes 2 ms here, so the first five starts can make a step 10 ms late.
fn expect_log_follows(schedule: Str) {
  lines = log().lines().map(line => line.words().list())
  began = lines[0][0].to_int() else panic("a line begins with its time")
  taken = lines.filter(words => words[2] is "start" | "kill")
  planned = schedule.lines()[1..].map(line => line.words().list())
  expect taken.size == planned.size > 5

  for index, step in planned {
    [time, process, action] = taken[index] else panic("a step has three words")
    expect action == step[1] and process.cut('.').0 == step[2]

    planned_ms = step[0].replace(".", "").trim_suffix("s").to_int() else panic("not a time")
    taken_ms = ((time.to_int() else panic("not a time")) - began) / 1000
    expect 0 <= taken_ms - planned_ms <= 10
  }
}

test "a run follows the schedule that a dry run prints" with scenarios {
  with_soak(() => {
    planned = run_command("run --dry-run --seed 9 {small}").stdout
    expect planned.starts_with("seed 9\n0.000s start controller\n") and Exec.calls.is_empty()
    expect run_command("run --out out --seed 9 {small}").exit_code == 0
    expect_log_follows(planned)
  })
}

test "a run with no seed reports the options that repeat its schedule" with scenarios {
  with_soak(() => {
    report = run_command("run --out out {small} --kill-every 700ms --fault hasty").stdout
    options = report.cut_text("Run with ").1?.cut('\n').0 else panic("no options")
    expect options.ends_with(" --lease 2s --max-idle 60s --floor floor --fault hasty")
    expect_log_follows(run_command("run --dry-run {options}").stdout)
  })
}

test "programs of the user's own get the arguments that the README lists" with scenarios {
  with_soak(() => {
    for name in ["boss", "cart"] { Exec.register(name, Script { steps: [:sleep(1h)] }) }
    _ = run_command(
      "run --out out --seed 1 --vehicles 1 --duration 1s --kill-every 1h --controller boss --vehicle cart"
    )
    shared = "--floor out/floor.txt --socket out/controller.sock"
    expect Exec.calls.map(words => words.join(" ")) == [
      "boss {shared} --state out/controller.state --lease-ms 5000",
      "cart {shared} --id v1.1 --seed 1 --lease-ms 5000",
    ]
  })
}

test "whatever fails, a log that passes is a whole one" with scenarios {
  set_time_limit(120s)
  with_soak(() => {
    options = "--floor floor --seed 1 --vehicles 1 --duration 300ms --lease 1s --kill-every 1h"
    result = simulate(() => run_command("run --out out {options}"))

    // The power may fail after the next command, so this is the time to see what it will check.
    checked = read_file("out/run.log")
    is_safe = run_command("check out").exit_code == 0
    if result.exit_code == 0 { expect is_safe }
    if is_safe {
      expect_all_collected(checked else panic("a missing log passed"))
    }
  })
}
